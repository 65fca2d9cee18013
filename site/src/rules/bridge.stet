// The bridge from profit to the change in cash. Every step is added up from the records, and none
// is a balancing figure.
import ./bank { Books }
import ./meaning
import ./period { Period }
import ./records { Cents, Purchase, Record, paid_during, used_during }

// A step is negative if it absorbed cash, and positive if it freed some.
pub data Bridge {
  profit: Cents = 0,
  invoices: Cents = 0,
  stock: Cents = 0,
  bills: Cents = 0,
  equipment: Cents = 0,
  withdrawals: Cents = 0,
}

pub fn Bridge.gap(self) -> Cents { @invoices + @stock + @bills + @equipment + @withdrawals }

pub fn Bridge.landing(self) -> Cents { @profit + @gap() }

// Each number that can be read from a bridge.
pub table Figure | title: Str {
  profit         | "Profit"
  invoices       | "Unpaid invoices"
  stock          | "Stock"
  bills          | "Supplier bills"
  equipment      | "Equipment"
  withdrawals    | "Withdrawals"
  cash           | "Change in cash"
  gap            | "The whole gap"
}

// The figures that lie between profit and cash, and make up the gap.
pub const steps: List<Figure> = [:invoices, :stock, :bills, :equipment, :withdrawals]

pub fn Bridge.amount(self, figure: Figure) -> Cents {
  match figure {
    :profit => @profit
    :invoices => @invoices
    :stock => @stock
    :bills => @bills
    :equipment => @equipment
    :withdrawals => @withdrawals
    :cash => @landing()
    :gap => @gap()
  }
}

// One record's share of a figure.
pub fn share(record: Record, figure: Figure, period: Period) -> Cents {
  claim result == meaning.change(record, figure, period)

  bridge_of(record, period).amount(figure)
}

// The bridge that the books would have if this were their only record.
pub fn bridge_of(record: Record, period: Period) -> Bridge {
  claim every figure: Figure {
    result.amount(figure) == meaning.change(record, figure, period)
  }

  total = record.total_during(period)
  match record.kind {
    :sale(sale) => Bridge { profit: total, invoices: paid_during(sale.payments, period) - total }
    :purchase(purchase) => purchase_bridge(purchase, total, period)
    :wages(_) => Bridge { profit: -total }
    :withdrawal(_) => Bridge { withdrawals: -total }
    :transfer(_, _) => Bridge {}
  }
}

fn purchase_bridge(purchase: Purchase, billed: Cents, period: Period) -> Bridge {
  bills = billed - paid_during(purchase.payments, period)
  match purchase.bought {
    :stock(_, uses) => {
      sold = used_during(uses, period)
      Bridge { profit: -sold, stock: sold - billed, bills }
    }
    :equipment(uses) => {
      worn = used_during(uses, period)
      Bridge { profit: -worn, equipment: worn - billed, bills }
    }
    :running_cost => Bridge { profit: -billed, bills }
  }
}

pub fn add_up(records: [Record], figure: Figure, period: Period) -> Cents {
  claim result == meaning.total_change(records, figure, period)

  records.sum(record => share(record, figure, period))
}

pub fn build(books: Books, period: Period) -> Bridge {
  // It lands on the change in the accounts' balances, to the cent.
  claim result.landing() == books.cash(period.end) - books.cash(period.start)

  // Each figure is what it says it is, so none has been bent to make it land.
  claim every figure: Figure {
    result.amount(figure) == meaning.total_change(books.records, figure, period)
  }

  proof meaning.steps_add_up(books.records, period)
  proof meaning.cash_is_in_the_accounts(books.records, period)
  Bridge {
    profit: add_up(books.records, :profit, period),
    invoices: add_up(books.records, :invoices, period),
    stock: add_up(books.records, :stock, period),
    bills: add_up(books.records, :bills, period),
    equipment: add_up(books.records, :equipment, period),
    withdrawals: add_up(books.records, :withdrawals, period),
  }
}
