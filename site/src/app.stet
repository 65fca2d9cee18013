import icons { Icon }
import site
import widgets/tooltips
import ./dashboard
import ./shop/story
import ./views/accounts { Accounts }
import ./views/breakdown { Breakdown }
import ./views/bridge_chart { BridgeChart }
import ./views/headline { Headline }
import ./views/look_ahead { LookAhead }
import ./views/payroll { Payroll }
import ./views/record_sheet { RecordSheet }
import ./views/record_table { RecordTable }
import ./views/stillness { StillPage }
import ./views/timeline { Timeline }

// The page has one address, so it can be served from any folder.
const config = site.Config { base: "./" }

view Page() {
  <StillPage>
    <header class="masthead">
      <p class="title"><Icon name={icons.chart_candlestick}/> "Profit Without the Cash"</p>
      <p class="muted">"The made-up books of {story.name}, a kitchen shop"</p>
    </header>
    <main>
      <Headline/>
      <div class="board">
        <div class="stack">
          <Timeline/>
          <BridgeChart/>
        </div>
        <Breakdown/>
      </div>
      <RecordTable/>
      <div class="pair"><Payroll/><LookAhead/><Accounts/></div>
    </main>
    if dashboard.opened is some(record) { <RecordSheet record={record}/> }
    <tooltips.Tooltips/>
  </StillPage>
}
