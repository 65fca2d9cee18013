import icons { Icon }
import ../charts/rows
import ../charts/scale { Scale }
import ../dashboard
import ../rules/causes { Facet, Part, Pick, Split }
import ../rules/records { Cents }
import ../words/dates
import ../words/figures
import ../words/money

// This many rows take about the room of the three charts.
const max_records = 15

pub view Breakdown() {
  live amount = dashboard.totals.amount(dashboard.figure)
  live splits = Facet.all.map(facet => dashboard.chart(facet))
  live has_names = @splits.any(split => not split.names_nobody())

  // The charts share a scale, so a bar's length means the same in each.
  live axis = Scale.fitting(@splits.flat_map(split => split.amounts.values()))

  <section class="panel" id="breakdown" aria-label="Who and what is behind it">
    <div class="summary">
      <h2>
        {dashboard.figure.title} " "
        <b class={figures.tone(dashboard.figure, @amount)}>
          {figures.amount(dashboard.figure, @amount)}
        </b>
      </h2>
      <p class="hint">{figures.explanation(dashboard.figure)}</p>
      <Filters has_names={@has_names}/>
    </div>
    if @has_names or dashboard.picked_causes.is_empty() {
      for i, facet in Facet.all key i { <Chart facet={facet} split={@splits[i]} axis={@axis}/> }
    } else {
      <LargestRecords/>
    }
  </section>
}

view Filters(has_names: Bool) {
  <div class="filters">
    if dashboard.figure != :gap {
      <Chip name={dashboard.figure.title} on.click={dashboard.toggle_figure(dashboard.figure)}/>
    }
    if dashboard.pick is some(pick) {
      <Chip name={pick.name} on.click={dashboard.toggle_pick(pick)}/>
    } else if has_names {
      <span class="hint">"Click a name to follow it"</span>
    }
  </div>
}

view Chip(name: Str, ...button) {
  <button class="chip" aria-label="Stop filtering by {name}" ...>
    {name}<Icon name={icons.x}/>
  </button>
}

view Chart(facet: Facet, split: Split, axis: Scale) {
  var is_unfolded = false
  live parts = split.ranked()
  live picked = if dashboard.pick?.facet == facet { dashboard.pick?.name } else { none }
  live laid_out = rows.lay_out(@parts, @picked, @is_unfolded)

  <div class="chart" id="by-{facet.name}" role="group" aria-label={facet.title}>
    <h3>
      {facet.title} " "
      if not @parts.is_empty() { <span>{money.signed(@laid_out.total)}</span> }
    </h3>
    if split.names_nobody() {
      <p class="nothing">"No {facet.name} has a part in this."</p>
    } else if @parts.is_empty() {
      <p class="nothing">"Each {facet.name}’s records cancel out."</p>
    }
    for part in @laid_out.shown { <NameRow facet={facet} part={part} axis={axis}/> }
    if rows.is_long(@parts) {
      <button
        class="plain more"
        aria-expanded={@is_unfolded}
        on.click={@is_unfolded = not @is_unfolded}
      >
        if @is_unfolded {
          <span>"Show fewer" <Icon name={icons.chevron_up}/></span>
        } else {
          <span>"{@laid_out.folded.size} more" <Icon name={icons.chevron_down}/></span>
          <span class="amount">{money.signed(@laid_out.rest)}</span>
        }
      </button>
    }
    if not @parts.is_empty() and split.untied != 0 {
      <p class="remainder">
        <span>"No {facet.name}"</span>
        <span class="amount">{money.signed(split.untied)}</span>
      </p>
    }
  </div>
}

view NameRow(facet: Facet, part: Part, axis: Scale) {
  pick = Pick { facet, name: part.name }

  <Row
    name={part.name}
    amount={part.amount}
    axis={axis}
    class.is-passed-over={dashboard.pick?.facet == facet and dashboard.pick != pick}
    aria-pressed={dashboard.pick == pick}
    on.click={dashboard.toggle_pick(pick)}
  />
}

// Withdrawals would leave all three charts empty, so the records themselves are charted.
view LargestRecords() {
  live ranked = dashboard.picked_causes
  live axis = Scale.fitting(@ranked.map(cause => cause.amount))

  <div class="chart" id="by-record" role="group" aria-label="Largest records">
    <h3>"No customer, supplier or product has a part in this"</h3>
    for cause in @ranked[..min(@ranked.size, max_records)] key cause.record.reference {
      <Row
        name={dates.day(cause.record.date)}
        amount={cause.amount}
        axis={@axis}
        on.click={dashboard.open_record(cause.record.reference)}
      />
    }
    if @ranked.size > max_records {
      <p class="hint">"The list below has {@ranked.size - max_records} more."</p>
    }
  </div>
}

view Row(name: Str, amount: Cents, axis: Scale, ...button) {
  extent = axis.extent(0, amount)

  <button class="plain part {figures.direction(amount)}" ...>
    <span class="name">{name}</span>
    <span class="plot" style.--zero="{axis.percent(0)}%">
      <span class="bar" style.left="{extent.offset}%" style.width="{extent.length}%"></span>
    </span>
    <span class="amount">{money.signed(amount)}</span>
  </button>
}
