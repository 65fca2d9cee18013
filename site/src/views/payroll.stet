import icons { Icon }
import ../dashboard
import ../rules/debts { Debt }
import ../rules/payroll
import ../rules/records { Cents }
import ../words/dates
import ../words/money
import ../words/verdicts

// The first payday after the brushed months, all that's due by then, and the cash to meet it.
live payday = dashboard.routine.payday
live needed = payroll.needed_by(@payday, dashboard.books.records, dashboard.period)
live cash = dashboard.known.cash
live verdict = payroll.verdict(@cash, @needed)

pub view PayrollBadge() {
  <button
    class="plain payroll-badge {verdicts.tone(@verdict)}"
    on.click={
      Window.scroll_to("payroll")
      Window.focus("payroll")
    }
  >
    <Icon name={if @verdict is :short(_) { icons.triangle_alert } else { icons.check }}/>
    "Next payroll is {verdicts.text(@verdict)}"
  </button>
}

pub view Payroll() {
  <section class="panel" id="payroll" tabindex="-1" aria-label="The next payroll">
    <h2>"Can the shop make payroll?"</h2>
    <p>
      "Wages of " <b>{money.exact(@payday.wages)}</b> " are due on {dates.day(@payday.date)}, and "
      <b>{money.exact(@needed - @payday.wages)}</b> " of rent and bills by then. The shop has "
      <b>{money.exact(@cash)}</b> "."
    </p>
    <WhatIf/>
  </section>
}

// The plan only tries out an idea. It changes nothing in the books.
view WhatIf() {
  live late = dashboard.known.overdue
  live outlook = payroll.outlook(dashboard.known, @payday, @needed, dashboard.plan)

  <Meter collected={@outlook.collected} due={@needed - @outlook.put_off}/>
  <div role="status">
    <p class="verdict {verdicts.tone(@outlook.verdict)}">
      "{verdicts.lead_in(@outlook)} " <b>{verdicts.text(@outlook.verdict)}</b> "."
    </p>
    if @outlook.to_move is some(amount) {
      <p class="to-move">"Move " <b>{money.exact(amount)}</b> " into Checking first."</p>
    }
  </div>
  if @late.is_empty() {
    <p class="hint">"No invoice is overdue."</p>
  } else {
    <div class="late" role="group" aria-label="Overdue invoices">
      <p class="hint">"Tick an overdue invoice to see what chasing it would do."</p>
      for debt in @late key debt.reference {
        <LateInvoice
          debt={debt}
          is_ticked={dashboard.plan.chased.has(debt.reference)}
          on.tick={dashboard.chase(debt.reference, value)}
        />
      }
    </div>
  }
}

view Meter(collected: Cents, due: Cents) {
  whole = F64(max(@cash + collected, due)) / 100.0

  <div class="meter" aria-hidden="true">
    <span class="in-hand" style.width="{F64(@cash) / whole}%"></span>
    <span class="collected" style.width="{F64(collected) / whole}%"></span>
    <span class="needed" style.width="{F64(due) / whole}%">"Due"</span>
  </div>
}

view LateInvoice(debt: Debt, is_ticked: Bool, on.tick: Bool) {
  <label>
    <input
      type="checkbox"
      aria-label="Collect {debt.reference} from {debt.customer}"
      checked={is_ticked}
      on.change={on.tick(checked)}
    />
    <span class="who">
      {debt.customer} " "
      <small>"{debt.reference}, {debt.days_overdue.with_noun("day", "days")} overdue"</small>
    </span>
    <span class="amount">{money.exact(debt.unpaid)}</span>
  </label>
}
