// Whether the cash in hand meets a payroll, and what chasing some debts would do.
import ./debts { Debt }
import ./records { Cents }

pub type Verdict = covered(spare: Cents) | short(lacking: Cents)

// `collected` is what the ticked debts would bring in.
pub data Outlook { collected: Cents, verdict: Verdict }

pub fn verdict(cash: Cents, wages: Cents) -> Verdict {
  // The shop is never told that it can pay when it can't, nor that it's short of nothing.
  claim (result is :covered(_)) == (cash >= wages)
  claim match result {
    :covered(spare) => cash - spare == wages and spare >= 0
    :short(lacking) => cash + lacking == wages and lacking > 0
  }

  if cash < wages { :short(wages - cash) } else { :covered(cash - wages) }
}

// How payroll would stand if the debts whose references are `ticked` were paid in full.
pub fn outlook(cash: Cents, wages: Cents, late: [Debt], ticked: Set<Text>) -> Outlook {
  claim result.collected == late.filter(debt => ticked.has(debt.reference)).sum(debt => debt.unpaid)
  claim match result.verdict {
    :covered(spare) => spare == cash + result.collected - wages and spare >= 0
    :short(lacking) => lacking == wages - cash - result.collected and lacking > 0
  }

  // Chasing never makes things worse, and never counts on more than is owed.
  claim 0 <= result.collected <= late.sum(debt => debt.unpaid)

  collected = late.sum(debt => if ticked.has(debt.reference) { debt.unpaid } else { 0 })
  Outlook { collected, verdict: verdict(cash + collected, wages) }
}

test verdict {
  99_99, 100_00  => :short(1)
  100_00, 100_00 => :covered(0)
  100_01, 100_00 => :covered(1)
  -5_00, 100_00  => :short(105_00)
}

test "only the ticked debts are collected, and a tick for one that isn't late does nothing" {
  inn = Debt { reference: "inn", customer: "Inn", unpaid: 30_00, days_overdue: 1 }
  late = [inn, Debt { ..inn, reference: "cafe", unpaid: 7_00 }]
  expect outlook(70_00, 100_00, late, Set.of(["inn", "hotel"]))
    == Outlook { collected: 30_00, verdict: :covered(0) }
  expect outlook(70_00, 100_00, late, Set()) == Outlook { collected: 0, verdict: :short(30_00) }
}
