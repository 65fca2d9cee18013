import icons { Icon }
import ../charts/scale { Scale }
import ../charts/waterfall { Bar }
import ../dashboard
import ../rules/period { day_in, last_day_of }
import ../words/dates
import ../words/figures
import ../words/money

pub view BridgeChart() {
  live bars = waterfall.bars(dashboard.totals)
  live axis = Scale.fitting(@bars.map(bar => bar.to))

  <section class="panel" aria-label="The bridge from profit to cash">
    <header>
      <h2>"From profit to cash"</h2>
      <p class="hint">"Click a step to see who and what is behind it"</p>
    </header>
    <div
      class="bridge"
      class.has-choice={dashboard.figure != :gap}
      style.--zero="{@axis.percent(0)}%"
    >
      for bar in @bars { <Step bar={bar} axis={@axis}/> }
    </div>
    <BankCheck/>
  </section>
}

view Step(bar: Bar, axis: Scale) {
  amount = bar.to - bar.from
  extent = axis.extent(bar.from, bar.to)

  <button
    class="plain step {figures.tone(bar.figure, amount)}"
    id="step-{bar.figure.name}"
    aria-pressed={dashboard.figure == bar.figure}
    style.--offset="{extent.offset}%"
    style.--length="{extent.length}%"
    style.--level="{axis.percent(bar.to)}%"
    on.click={dashboard.toggle_figure(bar.figure)}
  >
    <span class="name">{bar.figure.title}</span>
    <span class="plot">
      <span class="bar"></span>
      <span class="amount">{figures.amount(bar.figure, amount)}</span>
    </span>
    <span class="caption">{figures.caption(bar.figure, amount)}</span>
  </button>
}

// The balances come from the accounts and not from the bridge, so a reader can check the landing.
view BankCheck() {
  live opening = dashboard.books.cash(dashboard.period.start)
  live closing = dashboard.books.cash(dashboard.period.end)

  <p class="bank-check">
    <Icon name={icons.badge_check}/>
    <span>
      "The accounts held " <b>{money.exact(@opening)}</b>
      " on {dates.day(day_in(dashboard.period.start, 1))} and " <b>{money.exact(@closing)}</b>
      " on {dates.day(last_day_of(dashboard.period.last()))}, a change of "
      <b>{money.signed(@closing - @opening)}</b> "."
    </span>
  </p>
}
