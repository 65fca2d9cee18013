// The bridge from profit to the change in cash. Every step is added up from the records, and none
// is a balancing figure.
import ./bank { Books }
import ./period { Period }
import ./records { Cents, Purchase, Record, paid_during, used_during }

// A step is negative if it absorbed cash, and positive if it freed some.
pub data Bridge {
  profit: Cents = 0,
  invoices: Cents = 0,
  stock: Cents = 0,
  bills: Cents = 0,
  equipment: Cents = 0,
  withdrawals: Cents = 0,
}

pub fn Bridge.gap(self) -> Cents { @invoices + @stock + @bills + @equipment + @withdrawals }

pub fn Bridge.landing(self) -> Cents { @profit + @gap() }

// One record's share of the bridge.
pub fn share(record: Record, period: Period) -> Bridge {
  total = record.total_during(period)
  match record.kind {
    :sale(sale) => Bridge { profit: total, invoices: paid_during(sale.payments, period) - total }
    :purchase(purchase) => purchase_share(purchase, total, period)
    :wages(_) => Bridge { profit: -total }
    :withdrawal(_) => Bridge { withdrawals: -total }
    :transfer(_, _) => Bridge {}
  }
}

fn purchase_share(purchase: Purchase, billed: Cents, period: Period) -> Bridge {
  bills = billed - paid_during(purchase.payments, period)
  match purchase.bought {
    :stock(_, uses) => {
      sold = used_during(uses, period)
      Bridge { profit: -sold, stock: sold - billed, bills }
    }
    :equipment(uses) => {
      worn = used_during(uses, period)
      Bridge { profit: -worn, equipment: worn - billed, bills }
    }
    :running_cost => Bridge { profit: -billed, bills }
  }
}

pub fn build(books: Books, period: Period) -> Bridge {
  // It lands on the change in the accounts' balances, to the cent.
  claim result.landing() == books.cash(period.end) - books.cash(period.start)

  records = books.records
  Bridge {
    profit: records.sum(record => share(record, period).profit),
    invoices: records.sum(record => share(record, period).invoices),
    stock: records.sum(record => share(record, period).stock),
    bills: records.sum(record => share(record, period).bills),
    equipment: records.sum(record => share(record, period).equipment),
    withdrawals: records.sum(record => share(record, period).withdrawals),
  }
}
