// What the person has chosen to look at, and how that's written in the page's address.
import time { Date }
import ./rules/bridge { Figure }
import ./rules/causes { Facet, Pick }
import ./rules/debts { Debt }
import ./rules/meaning
import ./rules/period { Month, Period, month_of }
import ./rules/plan { Delay, Plan }
import ./rules/prospects { Bill }
import ./rules/records { Record }
import ./shop/story { span }

pub data Choice { period: Period, figure: Figure, pick: Pick?, plan: Plan, is_expecting: Bool }

// A plan is written as in `chase=INV-1238_INV-1233&delay=BILL-1285.14_BILL-1276.30`.
pub fn Choice.address(self) -> Href {
  (from, to) = (write_month(@period.start), write_month(@period.last()))
  var address: Href = "?from={from}&to={to}&step={@figure.name}"
  if @pick is some(pick) { address = "{address}&by={pick.facet.name}&name={pick.name}" }
  var chased = List<Text>()
  for reference in @plan.chased { chased.push(reference) }
  if not chased.is_empty() { address = "{address}&chase={chased.join("_")}" }
  delays = @plan.delays.map((reference, delay) => "{reference}.{delay.days}")
  if not delays.is_empty() { address = "{address}&delay={delays.join("_")}" }
  if @plan.skips_withdrawal { address = "{address}&withdrawal=skip" }
  if not @is_expecting { address = "{address}&expected=off" }
  address
}

// A plan is for the month after the last one, so it's no use for any other.
pub fn Choice.with_months(self, period: Period) -> Choice {
  Choice { ..self, period, plan: if period.end == @period.end { @plan } else { Plan {} } }
}

// Anyone can edit an address, so each part that makes no sense is left as the page first has it.
pub fn read(records: [Record], query: fn(Str) -> Text?) -> Choice {
  // The brush relies on this.
  claim span.contains(result.period)

  // Only a customer, supplier or product that's in the books is ever followed.
  claim result.pick is none or any record in records { causes.is_followed(record, result.pick) }

  // The plan only has overdue invoices and listed bills.
  claim every reference in result.plan.chased {
    any record in records {
      record.reference == reference and meaning.is_overdue(record, result.period.end)
    }
  }

  claim every reference, _ in result.plan.delays {
    any record in records {
      record.reference == reference and meaning.is_listed(record, result.period.end)
    }
  }

  period = read_period(query("from"), query("to")) else story.best_quarter
  Choice {
    period,
    figure: Figure.from_name(query("step") else "") else :gap,
    pick: read_pick(records, query("by"), query("name")),
    plan: Plan {
      chased: read_chased(debts.overdue(records, period), query("chase") else ""),
      delays: read_delays(prospects.bills_due(records, period), query("delay") else ""),
      skips_withdrawal: query("withdrawal") == "skip",
    },
    is_expecting: query("expected") != "off",
  }
}

fn read_period(from: Text?, to: Text?) -> Period? {
  (first, last) = (try read_month(try from), try read_month(try to))
  if span.start <= first <= last < span.end { Period.through(first, last) } else { none }
}

fn read_pick(records: [Record], facet: Text?, name: Text?) -> Pick? {
  pick = Pick { facet: try Facet.from_name(try facet), name: try name }
  if records.any(record => causes.follows(record, pick)) { pick } else { none }
}

fn read_chased(overdue: [Debt], text: Str) -> Set<Text> {
  claim every reference in result {
    any debt in overdue { debt.reference == reference }
  }

  var chased = Set<Text>()
  for reference in text.split('_') {
    if overdue.any(debt => debt.reference == reference) { chased.add(reference) }
  }

  chased
}

fn read_delays(bills: [Bill], text: Str) -> Map<Text, Delay> {
  claim every reference, _ in result {
    any bill in bills { bill.reference == reference }
  }

  var delays = Map<Text, Delay>()
  for part in text.split('_') {
    (reference, some(days)) = part.cut('.') else continue
    delay = Delay.of_days(days.to_int() else continue) else continue
    if bills.any(bill => bill.reference == reference) and not delays.has(reference) {
      delays[reference] = delay
    }
  }

  delays
}

fn write_month(month: Month) -> Text { "{month / 12}-{(month % 12 + 1).zero_pad(2)}" }

fn read_month(text: Str) -> Month? { month_of(try Date.parse("{text}-01")) }
