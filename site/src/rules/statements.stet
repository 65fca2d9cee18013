// How each of the shop's accounts got from its opening balance to its closing one.
import ./bank { Books }
import ./period { Period }
import ./records { Account, Cents, Record }

// `outside` is what was received from others less what was paid to them, and `moved` is what came
// from the shop's other accounts less what went to them.
pub data Statement { opening: Cents, outside: Cents, moved: Cents, closing: Cents }

pub fn for_account(books: Books, account: Account, period: Period) -> Statement {
  Statement {
    opening: books.balance(account, period.start),
    outside: change_by(books.records.filter(record => not is_transfer(record)), account, period),
    moved: change_by(books.records.filter(is_transfer), account, period),
    closing: books.balance(account, period.end),
  }
}

pub fn combined(statements: [Statement]) -> Statement {
  Statement {
    opening: statements.sum(statement => statement.opening),
    outside: statements.sum(statement => statement.outside),
    moved: statements.sum(statement => statement.moved),
    closing: statements.sum(statement => statement.closing),
  }
}

pub fn transfers(records: [Record], period: Period) -> List<Record> {
  records.filter(record => is_transfer(record) and period.has(record.date))
}

fn is_transfer(record: Record) -> Bool { record.kind is :transfer(_, _) }

fn change_by(take records: List<Record>, account: Account, period: Period) -> Cents {
  books = Books { opening_cash: 0, records }
  books.balance(account, period.end) - books.balance(account, period.start)
}
