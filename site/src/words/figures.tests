// A figure's caption when it's a cent down, level, and a cent up.
fn captions(figure: Figure) -> Text {
  [-1, 0, 1].map(cents => Text(caption(figure, cents))).join(" / ")
}

test captions {
  :profit    => "a loss, on paper / no change / on paper"
  :invoices  => "customers owe more / no change / customers caught up"
  :stock     => "more on the shelves / no change / shelves ran down"
  :bills     => "bills were paid down / no change / the shop owes more"
  :equipment => "bought, less wear / no change / wear costs no cash"
}

test direction {
  -1 => "is-absorbed"
  0  => "is-level"
  1  => "is-freed"
}
