// How the page puts a verdict on payroll.
import ../rules/payroll { Verdict }
import ./money

pub fn text(verdict: Verdict) -> Text {
  match verdict {
    :covered(spare) => "covered, with {money.exact(spare)} to spare"
    :short(lacking) => "{money.exact(lacking)} short"
  }
}

// The class that gives it its color.
pub fn tone(verdict: Verdict) -> Literal {
  if verdict is :short(_) { "is-absorbed" } else { "is-freed" }
}

test "exactly enough cash is covered, and a cent less is short" {
  (enough, less) = (payroll.verdict(100_00, 100_00), payroll.verdict(99_99, 100_00))
  expect text(enough) == "covered, with $0.00 to spare" and tone(enough) == "is-freed"
  expect text(less) == "$0.01 short" and tone(less) == "is-absorbed"
}
