import fields
import time { Date }
import extra/data_table { Query }
import ../dashboard
import ../rules/causes { Cause }
import ../rules/debts
import ../rules/records { Cents }
import ../words/dates
import ../words/figures
import ../words/money
import ../words/reasons
import ../words/search

data Row {
  reference: Text,
  date: Date,
  who: Text,
  what: Text,
  why: Text,
  total: Cents,
  amount: Cents,
  found_by: Text = "",
}

Row is fields.Fields

fn row_for(cause: Cause) -> Row {
  record = cause.record
  Row {
    reference: record.reference,
    date: record.date,
    who: reasons.who(record),
    what: record.note,
    why: reasons.why(record, dashboard.figure, dashboard.period),
    total: record.total,
    amount: cause.amount,
  }
}

// The table only looks for text, anywhere in a field, and would spell a date as the browser does.
// So a row that's to be found by its date, or by the start of an amount, is given the search
// itself, in a field that's searched and never drawn.
fn Row.marked(self, query: Query) -> Row {
  words = query.search_words()
  if words.is_empty() { return self }
  text = "{@reference} {@date} {dates.day(@date)} {@who} {@what} {@why}"
  is_found = search.finds(words, text, [@total, @amount])
  Row { ..self, found_by: if is_found { query.search } else { "" } }
}

pub view RecordTable() {
  var query = Query { page_size: 10 }

  live columns = [
    data_table.column("reference", "Record", also_shows: ["found_by"]),
    data_table.column("date", "Dated", searchable: false),
    data_table.column("who", "Who", cell_class: "words"),
    data_table.column("what", "What", cell_class: "words"),
    data_table.column("why", "Why it’s here", cell_class: "wrap"),
    data_table.column("total", "Full amount", cell_class: "wide-only", searchable: false),
    data_table.column("amount", "Effect", cell_class: "card-top", searchable: false),
  ]
  live rows = dashboard.picked_causes.map(cause => row_for(cause))
  live marked = @rows.map(row => row.marked(@query))
  live table =
    data_table.table(@marked, row => row.reference, @columns, @query, on.query: @query = value)
  live matching = @table.matching_rows()

  // The largest records are on the first page, so that's where each new question starts.
  task turn_back {
    restart on dashboard.chosen.period, dashboard.figure, dashboard.pick

    @query.page = 1
  }

  <section class="panel" id="records" aria-label="The records responsible">
    <header>
      <div>
        <h2>"The records responsible"</h2>
        <p class="hint tally">
          {dashboard.figure.title}
          if dashboard.pick is some(pick) { ", {pick.name}" }
          ": {@matching.size.with_noun("record", "records")}"
          if not @query.search.is_blank() { " found" }
          ", coming to " <b>{figures.amount(dashboard.figure, @matching.sum(row => row.amount))}</b>
        </p>
      </div>
      <data_table.Search table={@table} label="Search the records"/>
    </header>
    <data_table.Table
      table={@table}
      label="Records"
      empty="No record has a part in this during these months."
    >
      view cell(row, field) {
        match field {
          "reference" => <button
            class="link row-link"
            on.click={dashboard.open_record(row.reference)}
          >
            {row.reference}
          </button>
          "date" => "{dates.day(row.date)}"
          "what" => <What note={row.what}/>
          "total" => <span class="muted">{money.exact(row.total)}</span>
          "amount" => <b class="effect {figures.direction(row.amount)}">
            {money.signed(row.amount)}
          </b>
          else => "{@table.cell_text(row, field)}"
        }
      }
    </data_table.Table>
    <data_table.Footer table={@table}/>
    if dashboard.figure is :gap | :invoices { <SettledSales/> }
  </section>
}

// A note such as "Stoneware × 540" may wrap before the ×, and never after it.
view What(note: Str) {
  (goods, units) = note.cut_text(" × ")

  <span>
    {goods}
    if units is some(count) { " " <span class="units">"× {count}"</span> }
  </span>
}

view SettledSales() {
  live settled = debts.settled_sales(dashboard.books.records, dashboard.period, dashboard.pick)

  if @settled.count > 0 {
    <p class="hint settled">
      "Not listed: {@settled.count.with_noun("sale", "sales")} worth {money.exact(@settled.total)}. "
      "A sale that’s raised and paid within these months leaves no gap."
    </p>
  }
}
