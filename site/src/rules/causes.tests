import ./examples { months, tiny_books }

fn listed(figure: Figure, period: Period) -> List<Text> {
  behind(tiny_books().records, figure, period)
    .map(cause => "{cause.record.reference}: {cause.amount}")
}

fn february(figure: Figure, facet: Facet) -> Split {
  split(behind(tiny_books().records, figure, months(2, 2)), facet)
}

test "an invoice is behind the gap only when the months part it from a payment" {
  expect listed(:invoices, months(1, 1)) == ["inn 1: -50001"]
  expect listed(:invoices, months(2, 2)) == ["inn 1: 30000", "inn 2: -9000"]
  expect listed(:invoices, months(1, 3)) == ["inn 2: -9000"]
}

test "a transfer is behind no figure" {
  figure = Figure.all[each(0..Figure.all.size)]
  expect not behind(tiny_books().records, figure, months(1, 3))
    .any(cause => cause.record.kind is :transfer(_, _))
}

test "a product's profit is its sales less the cost of what was sold" {
  profit = february(:profit, :product)
  expect profit.ranked()
    == [Part { name: "Pans", amount: 250_00 }, Part { name: "Cups", amount: 90_00 }]
  expect profit.untied == -135_00
}

test "suppliers are ranked by size, whichever way the money went" {
  expect february(:bills, :supplier).ranked()
    == [Part { name: "Forge", amount: -450_00 }, Part { name: "Landlord", amount: 70_00 }]
  expect february(:gap, :supplier).ranked().map(part => part.name)
    == ["Garage", "Forge", "Landlord"]
}

test "a customer's invoices are netted, and have no supplier" {
  expect february(:invoices, :customer).ranked() == [Part { name: "Inn", amount: 210_00 }]
  expect february(:invoices, :supplier) == Split { amounts: Map(), untied: 210_00 }
}

test "a name whose records cancel out isn't ranked" {
  record = tiny_books().records[0]
  expect split([Cause { record, amount: 5 }, Cause { record, amount: -5 }], :product).ranked() == []
}

test "a name is ranked even for one cent" {
  record = tiny_books().records[0]
  expect split([Cause { record, amount: -1 }], :product).ranked()
    == [Part { name: "Pans", amount: -1 }]
}
