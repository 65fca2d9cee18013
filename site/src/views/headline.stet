import ../dashboard
import ../words/dates
import ../words/figures
import ../words/summary
import ./payroll { PayrollBadge }

pub view Headline() {
  <div class="headline" aria-live="polite">
    <div class="eyebrow">
      <p class="months">{dates.months(dashboard.period)}</p>
      <PayrollBadge/>
    </div>
    <h1>
      for i, phrase in summary.headline(dashboard.totals) key i {
        if phrase.figure is some(figure) {
          <strong class={figures.tone(figure, dashboard.totals.amount(figure))}>
            {phrase.text}
          </strong>
        } else {
          {phrase.text}
        }
      }
    </h1>
    <p class="culprits">
      for i, phrase in summary.culprits(dashboard.totals) key i {
        if phrase.figure is some(figure) {
          <button
            class="link"
            aria-pressed={dashboard.figure == figure}
            on.click={dashboard.toggle_figure(figure)}
          >
            {phrase.text}
          </button>
        } else {
          {phrase.text}
        }
      }
    </p>
  </div>
}
