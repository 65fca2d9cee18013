import ../dashboard
import ../rules/plan { Plan }
import ../rules/records { Cents }
import ../words/dates
import ../words/money
import ./ahead_chart { AheadChart }
import ./ahead_table { AheadTable }

live ahead = dashboard.ahead

pub view LookAhead() {
  <section class="panel" id="look-ahead" aria-label="The month ahead">
    <header>
      <h2>"Looking ahead to {dates.month_and_year(@ahead.month)}"</h2>
      <p class="hint">"New orders and new invoices aren’t counted."</p>
    </header>
    <div class="overview">
      <Warning/>
      <AheadChart/>
      <dl class="balances">
        <Balance title="Opening" amount={@ahead.opening}/>
        for day in dashboard.routine.paydays() {
          <Balance
            title="Payday, {dates.short_day(@ahead.month, day)}"
            amount={@ahead.balance_on(day)}
          />
        }
        <Balance title="Closing" amount={@ahead.closing()}/>
      </dl>
      if not @ahead.pushed.is_empty() {
        <p class="pushed" role="status">
          <b>{money.exact(@ahead.pushed_total())}</b>
          " is pushed past {dates.month_name(@ahead.month)}, and is still to pay."
        </p>
      }
      <Controls/>
    </div>
    <AheadTable/>
  </section>
}

view Warning() {
  lowest = @ahead.lowest_day()

  <p class="warning-ahead {money.tone(@ahead.balance_on(lowest))}" role="status">
    if @ahead.first_day_below_zero() is some(day) {
      "Cash is first below zero on " <b>{dates.short_day(@ahead.month, day)}</b> ". "
    } else {
      "No day ends below zero. "
    }
    <span>
      "The lowest balance is " <b>{money.exact(@ahead.balance_on(lowest))}</b>
      ", on {dates.short_day(@ahead.month, lowest)}."
    </span>
  </p>
}

view Balance(title: Str, amount: Cents) {
  <div class={money.tone(amount)}><dt>{title}</dt><dd>{money.exact(amount)}</dd></div>
}

view Controls() {
  <div class="controls">
    <label>
      <input
        type="checkbox"
        role="switch"
        checked={dashboard.is_expecting}
        on.change={dashboard.expect_money(checked)}
      />
      "Count expected money"
    </label>
    <label>
      <input
        type="checkbox"
        checked={dashboard.plan.skips_withdrawal}
        on.change={dashboard.skip_withdrawal(checked)}
      />
      "Skip my withdrawal"
    </label>
    <button class="small" disabled={dashboard.plan == Plan {}} on.click={dashboard.clear_plan()}>
      "Clear the plan"
    </button>
    <p class="hint">
      "To try a plan, tick overdue invoices in the payroll check, put off bills in the list, or "
      "skip the withdrawal. The page’s address keeps it, so it can be sent on."
    </p>
  </div>
}
