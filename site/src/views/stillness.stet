// Keeps the timeline where it is while the months change, since the headline above it and the
// charts beside it change size with them. There are two parts, and stillness.css has the styles for
// both:
//
// - Through a drag, the page's layout is held as it was when the drag began.
// - At other times, the headline keeps room for its longest words.
import page { Rect }
import ../dashboard

// All that decides where the timeline is in the window, in pixels.
data Layout {
  // If a scrolled page grew shorter, the browser would scroll it back.
  page_height: F64 = 0.0,
  // The words can outgrow their room, as in a narrow window that has a scrollbar.
  headline_height: F64 = 0.0,
  // How far the timeline has slid down beside the charts, which depends on how long they are.
  stack_offset: F64 = 0.0,
}

var held = Layout {}
live is_held = dashboard.dragged is not none

// Call this before showing the months under a drag, so that the page is measured as it began.
pub fn hold() {
  if @is_held { return }
  @held = Layout {
    page_height: box(".page").height,
    headline_height: box(".headline").height,
    stack_offset: box(".board > .stack").y - box(".board").y,
  }
}

fn box(selector: Str) -> Rect { page.rect(selector) else panic("it's always drawn") }

// The element that the whole page is in.
pub view StillPage(children: view()) {
  <div
    class="page"
    class.is-held={@is_held}
    style.--page-height="{@held.page_height}px"
    style.--headline-height="{@held.headline_height}px"
    style.--stack-offset="{@held.stack_offset}px"
  >
    children()
  </div>
}
