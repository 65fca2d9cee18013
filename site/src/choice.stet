// What the person has chosen to look at, and how that's written in the page's address.
import time { Date }
import ./rules/bridge { Figure }
import ./rules/causes { Facet, Pick }
import ./rules/period { Month, Period, month_of }
import ./rules/records { Record }
import ./shop/story { span }

pub data Choice { period: Period, figure: Figure, pick: Pick? }

pub fn Choice.address(self) -> Href {
  (from, to) = (write_month(@period.start), write_month(@period.last()))
  match @pick {
    some(pick) => "?from={from}&to={to}&step={@figure.name}&by={pick.facet.name}&name={pick.name}"
    none => "?from={from}&to={to}&step={@figure.name}"
  }
}

// Anyone can edit an address, so each part that makes no sense is left as the page first has it.
pub fn read(records: [Record], query: fn(Str) -> Text?) -> Choice {
  // The brush relies on this.
  claim span.contains(result.period)

  // Only a customer, supplier or product that's in the books is ever followed.
  claim result.pick is none or any record in records { causes.is_followed(record, result.pick) }

  Choice {
    period: read_period(query("from"), query("to")) else story.best_quarter,
    figure: Figure.from_name(query("step") else "") else :gap,
    pick: read_pick(records, query("by"), query("name")),
  }
}

fn read_period(from: Text?, to: Text?) -> Period? {
  (first, last) = (try read_month(try from), try read_month(try to))
  if span.start <= first <= last < span.end { Period.through(first, last) } else { none }
}

fn read_pick(records: [Record], facet: Text?, name: Text?) -> Pick? {
  pick = Pick { facet: try Facet.from_name(try facet), name: try name }
  if records.any(record => causes.follows(record, pick)) { pick } else { none }
}

fn write_month(month: Month) -> Text { "{month / 12}-{(month % 12 + 1).zero_pad(2)}" }

fn read_month(text: Str) -> Month? { month_of(try Date.parse("{text}-01")) }
