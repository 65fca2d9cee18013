// The words that sum up a bridge.
import ../rules/absorbers
import ../rules/bridge { Bridge, Figure }
import ./money

// A piece of a sentence. One that has a `figure` is about it, and can be colored or pressed.
pub data Phrase { text: Text, figure: Figure? = none }

pub fn headline(bridge: Bridge) -> List<Phrase> {
  (profit, cash) = (bridge.profit, bridge.landing())
  earned = if profit > 0 {
    "made {money.rounded(profit)} in profit"
  } else if profit < 0 {
    "lost {money.rounded(-profit)}"
  } else {
    "broke even"
  }

  moved = if cash > 0 {
    "cash rose by {money.rounded(cash)}"
  } else if cash < 0 {
    "cash fell by {money.rounded(-cash)}"
  } else {
    "cash didn’t move"
  }

  is_surprising = (profit > 0 and cash < 0) or (profit < 0 and cash > 0)
  [
    Phrase { text: "The shop " },
    Phrase { text: earned, figure: :profit },
    Phrase { text: if is_surprising { ", yet " } else { ", and " } },
    Phrase { text: moved, figure: :cash },
    Phrase { text: "." },
  ]
}

// The sentence that names the three things that absorbed the most money.
pub fn culprits(bridge: Bridge) -> List<Phrase> {
  // Its links are to just those three, in their order.
  claim result.filter_map(phrase => phrase.figure) == absorbers.top_three(bridge)

  named = absorbers.top_three(bridge)
  var phrases: List<Phrase> = [Phrase { text: opening(named.size) }]
  for i, figure in named {
    invariant phrases.filter_map(phrase => phrase.figure) == named[..i]

    if i > 0 {
      phrases.push(Phrase { text: if i == named.size - 1 { " and " } else { ", " } })
    }

    phrases.push(Phrase { text: culprit(figure), figure })
    phrases.push(Phrase { text: " ({money.rounded(-bridge.amount(figure))})" })
  }

  phrases + [Phrase { text: "." }]
}

table opening(count: Int) -> Str {
  0    => "Nothing absorbed any money"
  1    => "Only one thing absorbed money: "
  2    => "Only two things absorbed money: "
  else => "The three things that absorbed the most money were "
}

table culprit(figure: Figure) -> Str {
  :profit       => "the loss itself"
  :invoices     => "unpaid invoices"
  :stock        => "extra stock"
  :bills        => "paying off supplier bills"
  :equipment    => "new equipment less wear"
  :withdrawals  => "the owner’s withdrawals"
  :cash or :gap => "everything together"
}
