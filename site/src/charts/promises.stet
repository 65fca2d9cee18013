// The promises that run from the books to a chart's rows. Each makes the same calls as the page,
// and is proved to answer true. The page never calls them.
import ../rules/bank { Books }
import ../rules/bridge { Figure, build }
import ../rules/causes { Cause, Facet, Pick, behind, chart, largest_first, name_of, narrowed }
import ../rules/period { Period }
import ./rows { lay_out }

// The rows, the folded row and what has no such name come to the step that was clicked.
pub fn a_chart_adds_up_to_its_step(
  books: Books,
  figure: Figure,
  period: Period,
  facet: Facet,
  is_unfolded: Bool,
) -> Bool {
  claim result

  split = chart(largest_first(behind(books.records, figure, period)), facet, none)
  drawn = lay_out(split.ranked(), none, is_unfolded)
  drawn.shown.sum(part => part.amount) + drawn.rest + split.untied
    == build(books, period).amount(figure)
}

// With a name followed, its own chart still comes to the step, and the other two come to its bar.
pub fn a_chart_adds_up_when_a_name_is_followed(
  books: Books,
  figure: Figure,
  period: Period,
  facet: Facet,
  pick: Pick,
  is_unfolded: Bool,
) -> Bool {
  claim result

  found = largest_first(behind(books.records, figure, period))
  split = chart(found, facet, pick)
  drawn = lay_out(split.ranked(), if pick.facet == facet { pick.name } else { none }, is_unfolded)
  readable = drawn.shown.sum(part => part.amount) + drawn.rest + split.untied
  if pick.facet == facet { return readable == build(books, period).amount(figure) }

  // The other charts are drawn from just the name's records.
  prove readable == causes.caused_by(found, pick.facet, pick.name)
  readable == (chart(found, pick.facet, pick).amounts.get(pick.name) else 0)
}

// Following a name lists records that come to its bar.
pub fn a_bar_is_its_records(found: [Cause], pick: Pick) -> Bool {
  claim result

  listed = narrowed(found, pick).sum(cause => cause.amount)
  chart(found, pick.facet, pick)
    .ranked()
    .all(part => part.name != pick.name or part.amount == listed)
}

// A chart says that nobody has a part just when none of its records names anybody.
pub fn a_chart_denies_nobody(found: [Cause], facet: Facet, pick: Pick?) -> Bool {
  claim result

  charted = if pick?.facet == facet { narrowed(found, none) } else { narrowed(found, pick) }
  chart(found, facet, pick).names_nobody()
    == charted.all(cause => name_of(cause.record, facet) is none)
}

// Every cent of unpaid invoices is put down to a customer, and of stock, bills and equipment to a
// supplier. Invoices and stock all have a product too.
pub fn nothing_is_nameless(books: Books, figure: Figure, period: Period, facet: Facet) -> Bool {
  require (figure, facet) is (:invoices, :customer | :product)
    | (:stock, :supplier | :product)
    | (:bills | :equipment, :supplier)
  claim result

  behind(books.records, figure, period).all(cause => name_of(cause.record, facet) is not none)
}
