import fields
import extra/data_table { Query }
import ../dashboard
import ../rules/forecast { Line }
import ../rules/period { Month }
import ../rules/records { Cents }
import ../words/figures
import ../words/lines
import ../words/money

data Row { when: Text, who: Text, reference: Text?, note: Text, amount: Cents }
Row is fields.Fields

fn row_for(line: Line, month: Month) -> Row {
  Row {
    when: lines.when(line, month),
    who: line.who,
    reference: line.reference(),
    note: lines.note(line, month),
    amount: line.amount,
  }
}

fn Row.id(self) -> Text { @reference else "{@who} {@when}" }

pub view AheadTable() {
  live ahead = dashboard.ahead
  live rows = @ahead.lines.map(line => row_for(line, @ahead.month))
  live columns = [
    data_table.column("when", "Date", sortable: false),
    data_table.column("who", "Who and what", sortable: false, cell_class: "wrap"),
    data_table.column("amount", "Amount", sortable: false, cell_class: "card-top"),
  ]

  // They're all on one page, so that they can be added up.
  live table = data_table.table(@rows, row => row.id(), @columns, Query { page_size: @rows.size })

  <div class="lines">
    <data_table.Table table={@table} label="Payments and receipts">
      view cell(row, field) {
        match field {
          "when" => <span class="when">{row.when}</span>
          "who" => <Who row={row}/>
          else => <b class="sum {figures.direction(row.amount)}">{money.signed(row.amount)}</b>
        }
      }
    </data_table.Table>
  </div>
}

view Who(row: Row) {
  <span class="party">
    {row.who} " "
    <small>
      if row.reference is some(reference) {
        <button class="link" aria-label="Open {reference}" on.click={dashboard.open_record(reference)}>
          {reference}
        </button>
        if not row.note.is_empty() { " " }
      }
      {row.note}
    </small>
  </span>
}
