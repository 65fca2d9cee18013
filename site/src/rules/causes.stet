// Traces a figure of the bridge down to records, and splits it by customer, supplier or product.
import ./bridge { Figure }
import ./meaning
import ./period { Period }
import ./records { Cents, Record }

pub data Cause { record: Record, amount: Cents }

// The records that make up a figure, each with its share.
pub fn behind(records: [Record], figure: Figure, period: Period) -> List<Cause> {
  claim result.sum(cause => cause.amount) == meaning.total_change(records, figure, period)
  claim result.map(cause => cause.record)
    == records.filter(record => meaning.change(record, figure, period) != 0)
  claim every cause in result { cause.amount == meaning.change(cause.record, figure, period) }

  var found = List<Cause>()
  for record in records {
    amount = bridge.share(record, figure, period)
    if amount != 0 { found.push(Cause { record, amount }) }
  }

  found
}

pub fn largest_first(causes: [Cause]) -> List<Cause> {
  claim is_permutation(result, causes)
  claim every i in 1..result.size { result[i - 1].amount.abs() >= result[i].amount.abs() }

  causes.sorted_by(cause => -cause.amount.abs())
}

pub table Facet | title: Str {
  customer      | "Customers"
  supplier      | "Suppliers"
  product       | "Products"
}

pub fn name_of(record: Record, facet: Facet) -> Str? {
  match (facet, record.kind) {
    (:customer, :sale(sale)) => sale.customer
    (:product, :sale(sale)) => sale.product
    (:supplier, :purchase(purchase)) => purchase.supplier
    (:product, :purchase(purchase)) if purchase.bought is :stock(product, _) => product
    else => none
  }
}

// One customer, supplier or product.
pub data Pick { facet: Facet, name: Text }

// With no pick, every record is followed.
pub fn follows(record: Record, pick: Pick?) -> Bool {
  pick.map(one => name_of(record, one.facet) == one.name) else true
}

// The causes that have the picked name, or all of them if there's no pick.
pub fn narrowed(causes: [Cause], pick: Pick?) -> List<Cause> {
  claim result == causes.filter(cause => is_followed(cause.record, pick))

  causes.filter(cause => follows(cause.record, pick))
}

pub spec fn is_followed(record: Record, pick: Pick?) -> Bool {
  match pick {
    some(one) => name_of(record, one.facet) == one.name
    none => true
  }
}

// `untied` comes from the records that have no such name, as wages have no customer.
pub data Split { amounts: Map<Text, Cents>, untied: Cents }

pub fn split(causes: [Cause], facet: Facet) -> Split {
  // No cent is lost or counted twice, and each name gets just what its own records caused.
  claim result.amounts.values().sum() + result.untied == causes.sum(cause => cause.amount)
  claim every name: Text {
    (result.amounts.get(name) else 0) == caused_by(causes, facet, name)
  }

  claim result.names_nobody() == causes.all(cause => name_of(cause.record, facet) is none)

  var amounts = Map<Text, Cents>(), untied = 0
  for at, cause in causes {
    invariant amounts.values().sum() + untied == causes[..at].sum(done => done.amount)
    invariant every name: Text {
      (amounts.get(name) else 0) == caused_by(causes[..at], facet, name)
    }

    match name_of(cause.record, facet) {
      some(name) => amounts.get_or_insert(name, 0) += cause.amount
      none => untied += cause.amount
    }
  }

  Split { amounts, untied }
}

// A pick narrows the other charts and not its own, so that the next name is still there to click.
pub fn chart(causes: [Cause], facet: Facet, pick: Pick?) -> Split {
  spec charted = causes.filter(cause => pick?.facet == facet or is_followed(cause.record, pick))
  claim result.amounts.values().sum() + result.untied == charted.sum(cause => cause.amount)
  claim every name: Text {
    (result.amounts.get(name) else 0) == caused_by(charted, facet, name)
  }

  if pick is none or pick?.facet == facet { return split(causes, facet) }
  split(narrowed(causes, pick), facet)
}

pub spec fn caused_by(causes: [Cause], facet: Facet, name: Str) -> Int {
  causes.sum(cause => if name_of(cause.record, facet) == name { cause.amount } else { 0 })
}

// Whether the page may say that nobody has a part. A name whose records cancel out still has one.
pub fn Split.names_nobody(self) -> Bool { @amounts.is_empty() }

pub data Part { key name: Text, amount: Cents }

// The names whose records don't cancel out, with the largest first, whichever way it went.
pub fn Split.ranked(self) -> List<Part> {
  // No name is left out, however small, and none is repeated or given another amount.
  claim every name, amount in @amounts { amount == 0 or result.has(Part { name, amount }) }
  claim every part in result { part.amount != 0 and @amounts.get(part.name) == part.amount }
  claim result.all_distinct(part => part.name)
  claim result.sum(part => part.amount) == @amounts.values().sum()
  claim is_ranked(result)

  var parts = List<Part>()
  for name, amount in @amounts {
    if amount != 0 { parts.push(Part { name, amount }) }
  }

  parts.sorted_by(part => -part.amount.abs())
}

pub spec fn is_ranked(parts: [Part]) -> Bool {
  every later in 0..parts.size {
    every earlier in 0..later { parts[earlier].amount.abs() >= parts[later].amount.abs() }
  }
}
