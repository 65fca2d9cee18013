import icons { Icon }
import widgets/dialog
import ../dashboard
import ../rules/bridge { Bridge, Figure }
import ../rules/period { Period }
import ../rules/records { Record }
import ../shop/story { span }
import ../words/dates
import ../words/figures
import ../words/history
import ../words/money
import ../words/reasons

// One record's life, and the little bridge that it makes on its own.
pub view RecordSheet(record: Record) {
  live brushed = dashboard.period

  <dialog.Sheet
    side={:right}
    class="record"
    aria-label={record.reference}
    on.close={dashboard.close_record()}
  >
    <div class="sheet">
      <header>
        <div>
          <p class="hint">"{record.reference} · {reasons.who(record)}"</p>
          <h2>{record.note}</h2>
        </div>
        <button class="ghost icon" aria-label="Close" on.click={dashboard.close_record()}>
          <Icon name={icons.x}/>
        </button>
      </header>
      <Events title="Before" record={record} period={Period.before(@brushed.start)}/>
      <Events class="brushed" title={dates.months(@brushed)} record={record} period={@brushed}/>
      <Events
        title="After"
        record={record}
        period={Period { start: @brushed.end, end: span.end + 1 }}
      />
      <OwnBridge own={bridge.bridge_of(record, @brushed)}/>
      if history.lifetime(record, span) is some(life) and not @brushed.contains(life) {
        <div class="widen">
          <p class="hint">"Part of its story falls outside these months."</p>
          <button
            on.click={
              dashboard.choose_months(life)
              Window.focus("own-bridge")
            }
          >
            "Brush {dates.months(life)}"
          </button>
        </div>
      }
    </div>
  </dialog.Sheet>
}

view Events(title: Str, record: Record, period: Period, ...div) {
  events = history.events(record, period)
  if events.is_empty() { return }
  <div ...>
    <h3>{title}</h3>
    <ol class="events">
      for i, event in events key i {
        <li>
          <div>{event.what} " " <small>{event.when}</small></div>
          <span>{money.exact(event.amount)}</span>
        </li>
      }
    </ol>
  </div>
}

view OwnBridge(own: Bridge) {
  steps = bridge.steps.filter(step => own.amount(step) != 0)

  <div id="own-bridge" tabindex="-1">
    <h3>"Its part in the bridge"</h3>
    <dl>
      <Line figure={:profit} own={own}/>
      for step in steps { <Line figure={step} own={own}/> }
      <Line figure={:cash} own={own}/>
    </dl>
    if own.gap() == 0 {
      <p class="no-gap" role="status">"It leaves no gap between profit and cash."</p>
    }
  </div>
}

view Line(figure: Figure, own: Bridge) {
  amount = own.amount(figure)

  <div class={figures.tone(figure, amount)}>
    <dt>{figure.title}</dt>
    <dd>{figures.amount(figure, amount)}</dd>
  </div>
}
