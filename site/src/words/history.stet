// What happened to one record, told as a list of events.
import time { Date }
import ../rules/period { Month, Period, month_of }
import ../rules/records { Cents, Payment, Record, Use, used_during }
import ./dates

pub data Event { date: Date, when: Text, what: Text, amount: Cents }

// What happened during a period, in order. All of a purchase's use is told as one event.
pub fn events(record: Record, period: Period) -> List<Event> {
  var found = List<Event>()
  match record.kind {
    :sale(sale) => {
      found.push(on_day(record.date, "Sold, to be paid by {dates.day(sale.due)}", record.total))
      found += payment_events(sale.payments, "Received into")
    }
    :purchase(purchase) => {
      found.push(
        on_day(record.date, "Billed, to be paid by {dates.day(purchase.due)}", record.total)
      )
      found += payment_events(purchase.payments, "Paid from")
      match purchase.bought {
        :stock(_, uses) => found += use_events(uses, "Cost of the goods sold", period)
        :equipment(uses) => found += use_events(uses, "Counted as wear", period)
        :running_cost => {}
      }
    }
    :wages(from) | :withdrawal(from) =>
      found.push(on_day(record.date, "Paid from {from.title}", record.total))
    :transfer(from, to) =>
      found.push(on_day(record.date, "Moved from {from.title} to {to.title}", record.total))
  }

  found.filter(event => period.has(event.date)).sorted_by(event => event.date)
}

// The months of `span` from a record's date, or a deposit that came before it, to its last event.
pub fn lifetime(record: Record, span: Period) -> Period? {
  told = events(record, span)
  (first, last) = (try told.first(), try told.last())
  Period.through(max(month_of(min(record.date, first.date)), span.start), month_of(last.date))
}

fn on_day(date: Date, what: Str, amount: Cents) -> Event {
  Event { date, when: dates.day(date), what, amount }
}

fn payment_events(payments: [Payment], verb: Str) -> List<Event> {
  payments.map(payment => on_day(payment.date, "{verb} {payment.account.title}", payment.amount))
}

fn use_events(uses: [Use], what: Str, period: Period) -> List<Event> {
  days = uses.map(use => use.date).filter(date => period.has(date))
  (some(first), some(last)) = (days.min(), days.max()) else return []
  when = if first == last { dates.day(last) } else { "{dates.day(first)} to {dates.day(last)}" }
  [Event { date: last, when, what, amount: used_during(uses, period) }]
}
