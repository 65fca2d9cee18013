// What each figure of the bridge means, in a shopkeeper's words.
import ../rules/bridge { Figure }
import ../rules/records { Cents }
import ./money

// A few words to go under a bar.
pub fn caption(figure: Figure, amount: Cents) -> Str {
  if amount == 0 { "no change" } else { short_meaning(figure, amount > 0) }
}

table short_meaning(figure: Figure, is_positive: Bool) -> Str {
  :profit      | true  => "on paper"
  :profit      | false => "a loss, on paper"
  :invoices    | true  => "customers caught up"
  :invoices    | false => "customers owe more"
  :stock       | true  => "shelves ran down"
  :stock       | false => "more on the shelves"
  :bills       | true  => "the shop owes more"
  :bills       | false => "bills were paid down"
  :equipment   | true  => "wear costs no cash"
  :equipment   | false => "bought, less wear"
  :withdrawals | _     => "taken by the owner"
  :cash        | _     => "in the bank"
  :gap         | _     => "from profit to cash"
}

// Profit is a plain amount, and every other figure is a change.
pub fn amount(figure: Figure, cents: Cents) -> Text {
  if figure == :profit { money.exact(cents) } else { money.signed(cents) }
}

// The class that gives an amount its color.
pub fn tone(figure: Figure, cents: Cents) -> Literal {
  match figure {
    :profit => "is-profit"
    :cash => "is-cash"
    else => direction(cents)
  }
}

// The class for an amount that's colored only by which way it went.
pub fn direction(cents: Cents) -> Literal {
  if cents < 0 { "is-absorbed" } else if cents > 0 { "is-freed" } else { "is-level" }
}

pub table explanation(figure: Figure) -> Str {
  :gap         => "Everything between profit and cash. Bars to the left absorbed money, and bars to the right freed it."
  :profit      => "Sales less costs and wages, paid or not. Customers show the sales, suppliers the costs, and products the margin."
  :invoices    => "A sale is profit on the day it’s invoiced, but isn’t cash until the customer pays."
  :stock       => "Stock isn’t a cost until it’s sold, so profit doesn’t see the money that sits on the shelves."
  :bills       => "Until a bill is paid, its money stays in the bank. Paying off older bills takes it out again."
  :equipment   => "Equipment is paid for at once, but profit only feels it as five years of wear."
  :withdrawals => "What the owner takes out leaves the bank, but isn’t a cost, so profit never shows it."
  :cash        => "What was really received and paid, with wages and withdrawals, across all of the shop’s accounts."
}
