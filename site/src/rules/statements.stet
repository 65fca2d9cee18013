// How each of the shop's accounts got from its opening balance to its closing one.
import ./bank { Books }
import ./meaning
import ./period { Period }
import ./records { Account, Cents, Record }

// `outside` is what was received from others less what was paid to them, and `moved` is what came
// from the shop's other accounts less what went to them.
pub data Statement { opening: Cents, outside: Cents, moved: Cents, closing: Cents }

spec fn adds_up(row: Statement) -> Bool { row.opening + row.outside + row.moved == row.closing }

pub fn for_account(books: Books, account: Account, period: Period) -> Statement {
  claim result.opening == books.balance(account, period.start)
  claim result.closing == books.balance(account, period.end)
  claim adds_up(result)

  // Every transfer is under transfers, and nothing else is.
  claim result.moved == meaning.total_moved(books.records, account, period)

  Statement {
    opening: books.balance(account, period.start),
    outside: change_by(books.records.filter(record => not is_transfer(record)), account, period),
    moved: change_by(books.records.filter(is_transfer), account, period),
    closing: books.balance(account, period.end),
  }
}

// The table of accounts. `rows` has a row for each of `Account.all`.
pub data Statements { rows: List<Statement>, together: Statement }

pub fn draw_up(books: Books, period: Period) -> Statements {
  claim result.rows.size == Account.all.size
  claim every i, account in Account.all { result.rows[i] == for_account(books, account, period) }

  // The last row is the sum of those above it.
  claim result.together.opening == result.rows.sum(row => row.opening)
  claim result.together.outside == result.rows.sum(row => row.outside)
  claim result.together.moved == result.rows.sum(row => row.moved)
  claim result.together.closing == result.rows.sum(row => row.closing)
  claim adds_up(result.together)

  // The transfers come to nothing, and the rest is the bridge's change in cash.
  claim result.together.moved == 0
  claim result.together.outside == meaning.total_change(books.records, :cash, period)

  proof meaning.transfers_cancel_out(books.records, period)
  proof meaning.cash_is_in_the_accounts(books.records, period)
  rows = Account.all.map(account => for_account(books, account, period))
  Statements { together: combined(rows), rows }
}

fn combined(statements: [Statement]) -> Statement {
  Statement {
    opening: statements.sum(statement => statement.opening),
    outside: statements.sum(statement => statement.outside),
    moved: statements.sum(statement => statement.moved),
    closing: statements.sum(statement => statement.closing),
  }
}

pub fn transfers(records: [Record], period: Period) -> List<Record> {
  records.filter(record => is_transfer(record) and period.has(record.date))
}

fn is_transfer(record: Record) -> Bool { record.kind is :transfer(_, _) }

fn change_by(take records: List<Record>, account: Account, period: Period) -> Cents {
  books = Books { opening_cash: 0, records }
  books.balance(account, period.end) - books.balance(account, period.start)
}
