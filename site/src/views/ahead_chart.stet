import ../charts/scale { Scale }
import ../dashboard
import ../words/dates
import ../words/money

live ahead = dashboard.ahead
live axis = Scale.fitting(@ahead.balances)

// The sentence and the balances beside it say all that it marks.
pub view AheadChart() {
  live lowest = @ahead.lowest_day()

  <div
    class="daily"
    role="img"
    aria-label="Cash at the end of each day of {dates.month_and_year(@ahead.month)}"
  >
    <div class="days">
      for amount in @axis.marks() {
        <span class="rule" class.zero={amount == 0} style.bottom="{@axis.percent(amount)}%">
          <small>
            if amount == 0 { "$0" } else { {money.rounded(amount)} }
          </small>
        </span>
      }
      for at, balance in @ahead.balances key at {
        extent = @axis.extent(0, balance)
        <span
          class="day {money.tone(balance)}"
          class.is-lowest={at + 1 == @lowest}
          style.--across="{across(at + 1)}%"
          style.width="{70.0 / F64(@ahead.last_day())}%"
          style.bottom="{extent.offset}%"
          style.height="{extent.length}%"
        ></span>
      }
      for day in dashboard.routine.paydays() {
        <span class="payday" style.--across="{across(day)}%">
          <small>"Payday, {dates.short_day(@ahead.month, day)}"</small>
        </span>
      }
      <span
        class="lowest {money.tone(@ahead.balance_on(@lowest))}"
        style.--across="{across(@lowest)}%"
        style.--level="{@axis.percent(@ahead.balance_on(@lowest))}%"
      >
        <span class="dot"></span>
        <small>"Lowest, {dates.short_day(@ahead.month, @lowest)}"</small>
      </span>
    </div>
    <p class="ends">
      <span>{dates.short_day(@ahead.month, 1)}</span>
      <span>"Cash at each day’s end"</span>
      <span>{dates.short_day(@ahead.month, @ahead.last_day())}</span>
    </p>
  </div>
}

// How far across the chart the middle of a day is, from 0 to 100.
fn across(day: Int) -> F64 { 100.0 * (F64(day) - 0.5) / F64(@ahead.last_day()) }
