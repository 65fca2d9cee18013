// How the page puts a verdict on payroll.
import ../rules/payroll { Outlook, Verdict }
import ./money

pub fn text(verdict: Verdict) -> Text {
  match verdict {
    :covered(spare) => "covered, with {money.exact(spare)} to spare"
    :short(lacking) => "{money.exact(lacking)} short"
  }
}

// The words that lead up to the verdict under a plan.
pub fn lead_in(outlook: Outlook) -> Text {
  collected = "another {money.exact(outlook.collected)}"
  put_off = "{money.exact(outlook.put_off)} of bills put off"
  match (outlook.collected > 0, outlook.put_off > 0) {
    (false, false) => "Payroll is"
    (true, false) => "With {collected}, payroll would be"
    (false, true) => "With {put_off}, payroll would be"
    (true, true) => "With {collected}, and {put_off}, payroll would be"
  }
}

// The class that gives it its color.
pub fn tone(verdict: Verdict) -> Literal {
  if verdict is :short(_) { "is-absorbed" } else { "is-freed" }
}

test "exactly enough cash is covered, and a cent less is short" {
  (enough, less) = (payroll.verdict(100_00, 100_00), payroll.verdict(99_99, 100_00))
  expect text(enough) == "covered, with $0.00 to spare" and tone(enough) == "is-freed"
  expect text(less) == "$0.01 short" and tone(less) == "is-absorbed"
}
