// Why a record has a share in a figure, in a few words.
import ../rules/bridge { Figure, steps }
import ../rules/causes
import ../rules/debts { Debt }
import ../rules/period { Period }
import ../rules/records { Record }

pub fn who(record: Record) -> Str {
  match record.kind {
    :sale(sale) => sale.customer
    :purchase(purchase) => purchase.supplier
    :wages(_) => "Staff"
    :withdrawal(_) => "The owner"
    :transfer(_, _) => "The shop"
  }
}

pub fn why(record: Record, figure: Figure, period: Period) -> Text {
  own = bridge.bridge_of(record, period)
  match figure {
    :profit => in_profit(record)
    :gap =>
      steps.filter(step => own.amount(step) != 0).map(step => why(record, step, period)).join(" · ")
    :invoices if own.invoices < 0 and debts.debt_on(record, period) is some(debt) =>
      lateness(debt, record)
    else => in_step(figure, own.amount(figure) > 0)
  }
}

fn in_profit(record: Record) -> Str {
  match record.kind {
    :sale(_) => "A sale"
    :purchase(purchase) if purchase.bought is :stock(_, _) => "Cost of the goods sold"
    :purchase(purchase) if purchase.bought is :equipment(_) => "Wear"
    else => "A running cost"
  }
}

fn lateness(debt: Debt, record: Record) -> Text {
  state = if debt.unpaid < record.total { "Part paid" } else { "Unpaid" }
  if debt.days_overdue > 0 {
    "{state}, {debt.days_overdue.with_noun("day", "days")} overdue"
  } else {
    "{state}, not yet overdue"
  }
}

table in_step(figure: Figure, is_positive: Bool) -> Str {
  :invoices    | true  => "Earlier invoice collected"
  :stock       | true  => "Earlier stock sold"
  :stock       | false => "Still on the shelf"
  :bills       | true  => "Bill not yet paid"
  :bills       | false => "Earlier bill paid"
  :equipment   | true  => "Wear, which costs no cash"
  :equipment   | false => "Bought, less its wear"
  :withdrawals | _     => "Taken out, but not a cost"
  _            | true  => "Money received"
  _            | false => "Money paid out"
}
