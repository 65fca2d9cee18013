import fields
import extra/data_table
import ../dashboard
import ../rules/records { Account }
import ../rules/statements { Statement }
import ../words/money

data Row { account: Text, money: Statement }
Row is fields.Fields

const all_accounts = "All accounts"

pub view Accounts() {
  live drawn_up = statements.draw_up(dashboard.books, dashboard.period)
  live each_account = List.filled_by(Account.all.size, i => Row {
    account: Account.all[i].title,
    money: @drawn_up.rows[i],
  })

  live together = Row { account: all_accounts, money: @drawn_up.together }

  live columns = [
    data_table.column("account", "Account", sortable: false),
    data_table.column("money.opening", "Opening", sortable: false),
    data_table.column("money.outside", "In less out", sortable: false),
    data_table.column("money.moved", "Transfers", sortable: false),
    data_table.column("money.closing", "Closing", sortable: false),
  ]
  live table = data_table.table(@each_account + [@together], row => row.account, @columns)
  live transfers = statements.transfers(dashboard.books.records, dashboard.period)

  <section class="panel" id="accounts" aria-label="The shop’s own accounts">
    <h2>"The shop’s own accounts"</h2>
    <p class="moved">
      <b>{money.exact(@transfers.sum(transfer => transfer.total))}</b>
      " moved between them, in {@transfers.size.with_noun("transfer", "transfers")}. "
      "None of that is income or spending, so it’s nowhere on the bridge."
    </p>
    <data_table.Table table={@table} label="Accounts">
      view cell(row, field) {
        <span class.total={row.account == all_accounts}>{cell_text(row, field)}</span>
      }
    </data_table.Table>
  </section>
}

fn cell_text(row: Row, field: Str) -> Text {
  match field {
    "money.opening" => money.exact(row.money.opening)
    "money.outside" => money.signed(row.money.outside)
    "money.moved" => money.signed(row.money.moved)
    "money.closing" => money.exact(row.money.closing)
    else => row.account
  }
}
