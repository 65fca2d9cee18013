import fields
import extra/data_table { Query }
import ../dashboard
import ../rules/forecast { Forecast, Line }
import ../rules/plan { Delay }
import ../rules/records { Cents }
import ../words/figures
import ../words/lines
import ../words/money

// `days_put_off` is none unless it's a bill.
data Row {
  when: Text,
  who: Text,
  reference: Text?,
  note: Text,
  amount: Cents,
  days_put_off: Int?,
  is_pushed: Bool,
}

Row is fields.Fields

fn row_for(line: Line, ahead: Forecast) -> Row {
  Row {
    when: lines.when(line, ahead.month),
    who: line.who,
    reference: line.reference(),
    note: lines.note(line, ahead.month),
    amount: line.amount,
    days_put_off: if line.item is :bill(bill) { dashboard.plan.days_put_off(bill) } else { none },
    is_pushed: line.day > ahead.last_day(),
  }
}

fn Row.id(self) -> Text { @reference else "{@who} {@when}" }

pub view AheadTable() {
  live ahead = dashboard.ahead

  // A bill that's pushed past the month stays in the list, where its delay can be undone.
  live rows = (@ahead.lines + @ahead.pushed).map(line => row_for(line, @ahead))
  live columns = [
    data_table.column("when", "Date", sortable: false),
    data_table.column("who", "Who and what", sortable: false, cell_class: "wrap"),
    data_table.column("amount", "Amount", sortable: false, cell_class: "card-top"),
  ]

  // They're all on one page, so that they can be added up.
  live table = data_table.table(@rows, row => row.id(), @columns, Query { page_size: @rows.size })

  <div class="lines">
    <data_table.Table table={@table} label="Payments and receipts">
      view cell(row, field) {
        match field {
          "when" => <span class="when">{row.when}</span>
          "who" => <div class="details">
            <Who row={row}/>
            if row.reference is some(reference) and row.days_put_off is some(days) {
              <PutOff reference={reference} days={days}/>
            }
          </div>
          _ if row.is_pushed => <s class="sum is-level">{money.signed(row.amount)}</s>
          else => <b class="sum {figures.direction(row.amount)}">{money.signed(row.amount)}</b>
        }
      }
    </data_table.Table>
  </div>
}

view Who(row: Row) {
  <span class="party">
    {row.who} " "
    <small>
      if row.reference is some(reference) {
        <button
          class="link"
          aria-label="Open {reference}"
          on.click={dashboard.open_record(reference)}
        >
          {reference}
        </button>
        if not row.note.is_empty() { " " }
      }
      {row.note}
      if row.is_pushed { ", and not counted" }
    </small>
  </span>
}

view PutOff(reference: Str, days: Int) {
  <select
    aria-label="Put off {reference}"
    class.is-planned={days > 0}
    value={days}
    on.change={dashboard.put_off(reference, Delay.of_days(value))}
  >
    <option value="0">"Not put off"</option>
    for delay in Delay.all {
      <option value={delay.days}>"Put off {delay.days} days"</option>
    }
  </select>
}
