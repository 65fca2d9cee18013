import ../charts/scale { Scale }
import ../dashboard
import ../rules/bridge
import ../rules/period { Month, Period }
import ../rules/records { Cents }
import ../shop/story { span }
import ../words/dates
import ../words/money
import ./month_brush { MonthBrush }
import ./stillness

table Preset   | title: Str     | months: Period {
  best_quarter | "Best quarter" | story.best_quarter
  winter       | "Winter loss"  | Period { start: span.start + 12, end: span.start + 14 }
  first_year   | "2025"         | Period { start: span.start, end: span.start + 12 }
  second_year  | "2026"         | Period { start: span.start + 12, end: span.end }
  everything   | "All"          | span
}

const gridlines = [20_000_00, 40_000_00]

live profits = List.filled_by(span.length(), i => {
  bridge.add_up(dashboard.books.records, :profit, Period.through(span.start + i, span.start + i))
})

// There's a balance at each end of every month, so the line meets the brush's edges.
live balances = List.filled_by(span.length() + 1, i => dashboard.books.cash(span.start + i))
live axis = Scale.fitting(@profits + @balances)

pub view Timeline() {
  <section class="panel" aria-label="Months">
    <header>
      <h2>"Drag across the months"</h2>
      <div class="segmented" role="group" aria-label="Jump to">
        for preset in Preset.all {
          <button
            class="small"
            aria-pressed={dashboard.period == preset.months}
            on.click={dashboard.choose_months(preset.months)}
          >
            {preset.title}
          </button>
        }
      </div>
    </header>
    <div class="beside-axis">
      <MonthBrush
        span={span}
        brushed={dashboard.period}
        on.preview={
          stillness.hold()
          dashboard.preview_months(value)
        }
        on.brush={dashboard.choose_months(value)}
      >
        <div class="columns-of-months">
          <span class="gridlines" aria-hidden="true">
            for amount in gridlines {
              <span style.bottom="{@axis.percent(amount)}%">
                <small>{money.rounded(amount)}</small>
              </span>
            }
          </span>
          for i, profit in @profits key i {
            <MonthColumn month={span.start + i} profit={profit} closing={@balances[i + 1]}/>
          }
          <CashLine/>
        </div>
      </MonthBrush>
    </div>
    <p class="legend hint">
      <span class="is-profit">"Profit in the month"</span>
      <span class="is-cash">"Cash in the bank"</span>
    </p>
  </section>
}

view MonthColumn(month: Month, profit: Cents, closing: Cents) {
  extent = @axis.extent(0, profit)

  <div
    class="month"
    class.is-brushed={dashboard.period.contains(Period.through(month, month))}
    data-tip="{dates.month_and_year(month)}: profit {money.rounded(profit)}, closing cash {money.rounded(closing)}"
  >
    <span class="plot">
      <span class="bar" style.bottom="{extent.offset}%" style.height="{extent.length}%"></span>
    </span>
    <span class="label" class.is-year={month % 12 == 0}>
      if month % 12 == 0 { "{month / 12}" } else { {dates.short_name(month)} }
    </span>
  </div>
}

view CashLine() {
  points =
    List.filled_by(@balances.size, i => "{i},{(100.0 - @axis.percent(@balances[i])).to_fixed(2)}")
  zero = 100.0 - @axis.percent(0)

  <svg
    viewBox="0 0 {span.length()} 100"
    preserveAspectRatio="none"
    role="img"
    aria-label="Monthly profit and the bank balance, {dates.months(span)}"
  >
    <line x1="0" x2={span.length()} y1={zero} y2={zero}/>
    <polyline points={points.join(" ")}/>
  </svg>
}
