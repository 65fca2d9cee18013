import fields
import time { Date }
import extra/data_table { Query }
import ../dashboard
import ../rules/causes { Cause }
import ../rules/debts
import ../rules/records { Cents }
import ../words/dates
import ../words/figures
import ../words/money
import ../words/reasons
import ../words/search

data Row {
  reference: Text,
  date: Date,
  who: Text,
  what: Text,
  why: Text,
  total: Cents,
  amount: Cents,
}

Row is fields.Fields

fn row_for(cause: Cause) -> Row {
  record = cause.record
  Row {
    reference: record.reference,
    date: record.date,
    who: reasons.who(record),
    what: record.note,
    why: reasons.why(record, dashboard.figure, dashboard.period),
    total: record.total,
    amount: cause.amount,
  }
}

fn Row.is_found_by(self, words: [Text]) -> Bool {
  text = "{@reference} {@who} {@what} {@why}"
  search.finds(words, text, [@total, @amount], dated: "{@date} {dates.day(@date)}")
}

// The table's own search can't find the start of an amount, and would spell a date as the browser
// does, so it's never given one. It gets the rows that words/search found, and is told that this
// filter is on, so that it offers "Clear filters" if there are none.
const search_filter = "words"

pub view RecordTable() {
  var typed = ""
  var query = Query { page_size: 10 }

  live columns = [
    data_table.column("reference", "Record"),
    data_table.column("date", "Dated"),
    data_table.column("who", "Who", cell_class: "words"),
    data_table.column("what", "What", cell_class: "words"),
    data_table.column("why", "Why it’s here", cell_class: "wrap"),
    data_table.column("total", "Full amount", cell_class: "wide-only"),
    data_table.column("amount", "Effect", cell_class: "card-top"),
  ]
  live rows = dashboard.picked_causes.map(cause => row_for(cause))
  live words = Query { search: @typed }.search_words()
  live found = if @words.is_empty() { @rows } else { @rows.filter(row => row.is_found_by(@words)) }
  live table = data_table.table(
    @found,
    row => row.reference,
    @columns,
    @query,
    own_filters: [search_filter],
    on.query: change_query(value),
  )

  fn search_for(text: Str) {
    @typed = text
    @table.show(@query.with_filter_value(search_filter, if text.is_blank() { "" } else { text }))
  }

  // "Clear filters" only turns the filter off, so the box is emptied here.
  fn change_query(next: Query) {
    @query = next
    if not next.is_filtered() and not @typed.is_blank() { @typed = "" }
  }

  // The largest records are on the first page, so that's where each new question starts.
  task turn_back {
    restart on dashboard.chosen.period, dashboard.figure, dashboard.pick

    @query.page = 1
  }

  <section class="panel" id="records" aria-label="The records responsible">
    <header>
      <div>
        <h2>"The records responsible"</h2>
        <p class="hint tally">
          {dashboard.figure.title}
          if dashboard.pick is some(pick) { ", {pick.name}" }
          ": {@found.size.with_noun("record", "records")}"
          if not @typed.is_blank() { " found" }
          ", coming to " <b>{figures.amount(dashboard.figure, @found.sum(row => row.amount))}</b>
        </p>
      </div>
      // "Clear filters" gives the focus to whatever has this id.
      <input
        type="search"
        id="table-search-{@table.id}"
        aria-label="Search the records"
        placeholder="Search the records"
        value={@typed}
        on.input={search_for(value)}
      />
    </header>
    <data_table.Table
      table={@table}
      label="Records"
      empty="No record has a part in this during these months."
    >
      view cell(row, field) {
        match field {
          "reference" => <button
            class="link row-link"
            on.click={dashboard.open_record(row.reference)}
          >
            {row.reference}
          </button>
          "date" => "{dates.day(row.date)}"
          "what" => <What note={row.what}/>
          "total" => <span class="muted">{money.exact(row.total)}</span>
          "amount" => <b class="effect {figures.direction(row.amount)}">
            {money.signed(row.amount)}
          </b>
          else => "{@table.cell_text(row, field)}"
        }
      }
    </data_table.Table>
    <data_table.Footer table={@table}/>
    if dashboard.figure is :gap | :invoices { <SettledSales/> }
  </section>
}

// A note such as "Stoneware × 540" may wrap before the ×, and never after it.
view What(note: Str) {
  (goods, units) = note.cut_text(" × ")

  <span>
    {goods}
    if units is some(count) { " " <span class="units">"× {count}"</span> }
  </span>
}

view SettledSales() {
  live settled = debts.settled_sales(dashboard.books.records, dashboard.period, dashboard.pick)

  if @settled.count > 0 {
    <p class="hint settled">
      "Not listed: {@settled.count.with_noun("sale", "sales")} worth {money.exact(@settled.total)}. "
      "A sale that’s raised and paid within these months leaves no gap."
    </p>
  }
}
