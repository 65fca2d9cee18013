import icons { Icon }
import page { Rect }
import site
import widgets/tooltips
import ./dashboard
import ./shop/story
import ./views/accounts { Accounts }
import ./views/breakdown { Breakdown }
import ./views/bridge_chart { BridgeChart }
import ./views/headline { Headline }
import ./views/look_ahead { LookAhead }
import ./views/payroll { Payroll }
import ./views/record_sheet { RecordSheet }
import ./views/record_table { RecordTable }
import ./views/timeline { Timeline }

// The page has one address, so it can be served from any folder.
const config = site.Config { base: "./" }

// All that decides where the timeline is in the window, in pixels. It would change with the months,
// so it's held through a drag. `stack_offset` is how far the timeline has slid down beside the
// charts.
data Layout { page_height: F64 = 0.0, headline_height: F64 = 0.0, stack_offset: F64 = 0.0 }

fn measure() -> Layout {
  Layout {
    page_height: box(".page").height,
    headline_height: box(".headline").height,
    stack_offset: box(".board > .stack").y - box(".board").y,
  }
}

fn box(selector: Str) -> Rect { page.rect(selector) else panic("it's always drawn") }

view Page() {
  var held = Layout {}

  <div
    class="page"
    class.is-held={dashboard.is_dragging}
    style.--page-height="{@held.page_height}px"
    style.--headline-height="{@held.headline_height}px"
    style.--stack-offset="{@held.stack_offset}px"
  >
    <header class="masthead">
      <p class="title"><Icon name={icons.chart_candlestick}/> "Profit Without the Cash"</p>
      <p class="muted">"The made-up books of {story.name}, a kitchen shop"</p>
    </header>
    <main>
      <Headline/>
      <div class="board">
        <div class="stack">
          <Timeline on.drag={@held = measure()}/>
          <BridgeChart/>
        </div>
        <Breakdown/>
      </div>
      <RecordTable/>
      <div class="pair"><Payroll/><LookAhead/><Accounts/></div>
    </main>
    if dashboard.opened is some(record) { <RecordSheet record={record}/> }
    <tooltips.Tooltips/>
  </div>
}
