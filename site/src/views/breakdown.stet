import icons { Icon }
import ../charts/scale { Scale }
import ../dashboard
import ../rules/causes { Facet, Part, Pick, Split }
import ../words/figures
import ../words/money

// A chart with more rows than this folds its smallest into the last one.
const max_rows = 5

pub view Breakdown() {
  live amount = dashboard.totals.amount(dashboard.figure)
  live splits = Facet.all.map(facet => dashboard.chart(facet))

  // The charts share a scale, so a bar's length means the same in each.
  live axis = Scale.fitting(@splits.flat_map(split => split.amounts.values()))

  <section class="panel" id="breakdown" aria-label="Who and what is behind it">
    <div class="summary">
      <h2>
        {dashboard.figure.title} " "
        <b class={figures.tone(dashboard.figure, @amount)}>
          {figures.amount(dashboard.figure, @amount)}
        </b>
      </h2>
      <p class="hint">{figures.explanation(dashboard.figure)}</p>
      <Filters/>
    </div>
    for i, facet in Facet.all key i { <Chart facet={facet} split={@splits[i]} axis={@axis}/> }
  </section>
}

view Filters() {
  <div class="filters">
    if dashboard.figure != :gap {
      <Chip name={dashboard.figure.title} on.click={dashboard.toggle_figure(dashboard.figure)}/>
    }
    if dashboard.pick is some(pick) {
      <Chip name={pick.name} on.click={dashboard.toggle_pick(pick)}/>
    } else {
      <span class="hint">"Click a name to follow it"</span>
    }
  </div>
}

view Chip(name: Str, ...button) {
  <button class="chip" aria-label="Stop filtering by {name}" ...>
    {name}<Icon name={icons.x}/>
  </button>
}

view Chart(facet: Facet, split: Split, axis: Scale) {
  var is_unfolded = false
  live parts = split.ranked()
  live is_long = @parts.size > max_rows

  // The picked name is never folded away.
  live folded: List<Part> = if @is_long and not @is_unfolded {
    @parts[max_rows - 1..].filter(part => dashboard.pick != Pick { facet, name: part.name })
  } else {
    []
  }

  <div class="chart" id="by-{facet.name}" role="group" aria-label={facet.title}>
    <h3>
      {facet.title} " "
      if not @parts.is_empty() {
        <span
          data-tip={
            if split.untied != 0 { "Another {money.signed(split.untied)} has no {facet.name}" }
          }
        >
          {money.signed(@parts.sum(part => part.amount))}
        </span>
      }
    </h3>
    if @parts.is_empty() { <p class="nothing">"No {facet.name} has a part in this."</p> }
    for part in @parts if not @folded.has(part) { <Row facet={facet} part={part} axis={axis}/> }
    if @is_long {
      <button
        class="plain more"
        aria-expanded={@is_unfolded}
        on.click={@is_unfolded = not @is_unfolded}
      >
        if @is_unfolded {
          <span>"Show fewer" <Icon name={icons.chevron_up}/></span>
        } else {
          <span>"{@folded.size} more" <Icon name={icons.chevron_down}/></span>
          <span class="amount">{money.signed(@folded.sum(part => part.amount))}</span>
        }
      </button>
    }
  </div>
}

view Row(facet: Facet, part: Part, axis: Scale) {
  pick = Pick { facet, name: part.name }
  extent = axis.extent(0, part.amount)

  <button
    class="plain part {figures.tone(:gap, part.amount)}"
    class.is-passed-over={dashboard.pick?.facet == facet and dashboard.pick != pick}
    aria-pressed={dashboard.pick == pick}
    on.click={dashboard.toggle_pick(pick)}
  >
    <span class="name">{part.name}</span>
    <span class="plot" style.--zero="{axis.percent(0)}%">
      <span class="bar" style.left="{extent.offset}%" style.width="{extent.length}%"></span>
    </span>
    <span class="amount">{money.signed(part.amount)}</span>
  </button>
}
