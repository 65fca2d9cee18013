import ../charts/brush { Grip, Spot }
import ../charts/press { Press, Travel }
import ../rules/period { Month, Period }
import ../words/dates

// The pointer that's down, and where in the window it was pressed.
data Contact { pointer: Int, x: F64, y: F64, press: Press }

// This is none if the event is another pointer's.
fn Contact.travel_to(self, event: PointerEvent) -> Travel? {
  if event.id != @pointer { return none }
  Travel { right: event.client_x - @x, down: event.client_y - @y }
}

// Lays a brush over `children`, which draw the months of `span` at equal widths. `on.preview` is
// told the months under a drag, or none if it's canceled, and `on.brush` those that are settled on.
pub view MonthBrush(
  span: Period,
  brushed: Period,
  on.preview: Period?,
  on.brush: Period,
  children: view(),
) {
  var contact: Contact? = none

  // A press on a part of the brush is noted here, on its way to the track.
  var pressed_part: Grip? = none

  fn spot(event: PointerEvent, dragged: F64 = 0.0) -> Spot {
    brush.spot_at(event.x / event.width, dragged / event.width, span)
  }

  fn press(event: PointerEvent) {
    part = @pressed_part.take()
    if event.button != 0 or @contact is not none { return }
    grip: Grip = match part {
      some(:whole(_)) => :whole(spot(event).month)
      some(edge) => edge
      none => :fresh(spot(event).month)
    }

    @contact = Contact {
      pointer: event.id,
      x: event.client_x,
      y: event.client_y,
      press: Press { grip, before: brushed, is_finger: event.touch },
    }

    follow(event)
  }

  fn follow(event: PointerEvent) {
    edit current = @contact else return
    travel = current.travel_to(event) else return
    months = current.press.follow(travel, spot(event, dragged: travel.right), span) else return
    on.preview(months)
  }

  fn release(event: PointerEvent) {
    edit current = @contact else return
    travel = current.travel_to(event) else return
    chosen = current.press.release(travel, spot(event, dragged: travel.right), span)
    @contact = none
    if chosen is some(months) { on.brush(months) }
  }

  fn cancel() {
    @contact = none
    on.preview(none)
  }

  task cancel_on_escape {
    run while @contact is not none

    await Window.wait_for_key("Escape")
    cancel()
  }

  <div
    class="track"
    on.pointerdown={press(event)}
    on.pointermove={follow(event)}
    on.pointerup={release(event)}
    on.pointercancel={if @contact?.pointer == event.id { cancel() }}
  >
    children()
    <div
      class="brush"
      style.left="{100.0 * F64(brushed.start - span.start) / F64(span.length())}%"
      style.width="{100.0 * F64(brushed.length()) / F64(span.length())}%"
    >
      <Handle
        class="edge start"
        aria-label="First month"
        span={span}
        month={brushed.start}
        spoken={dates.month_and_year(brushed.start)}
        on.pointerdown={@pressed_part = :start}
        on.move={on.brush(brush.with_start(brushed, value, span))}
      />
      <Handle
        class="whole"
        aria-label="Chosen months"
        span={span}
        month={brushed.start}
        spoken={dates.months(brushed)}
        on.pointerdown={@pressed_part = :whole(brushed.start)}
        on.move={on.brush(brush.slide(brushed, value - brushed.start, span))}
      />
      <Handle
        class="edge end"
        aria-label="Last month"
        span={span}
        month={brushed.last()}
        spoken={dates.month_and_year(brushed.last())}
        on.pointerdown={@pressed_part = :end}
        on.move={on.brush(brush.with_end(brushed, value + 1, span))}
      />
    </div>
  </div>
}

// A part of the brush, which has a slider's keys.
view Handle(span: Period, month: Month, spoken: Str, on.move: Month, ...div) {
  <div
    role="slider"
    tabindex="0"
    aria-valuemin={span.start}
    aria-valuemax={span.last()}
    aria-valuenow={month}
    aria-valuetext={spoken}
    on.keydown={
      if event.alt or event.ctrl or event.meta { return }
      match event.key {
        "ArrowLeft" | "ArrowDown" => on.move(month - 1)
        "ArrowRight" | "ArrowUp" => on.move(month + 1)
        "PageDown" => on.move(month - 3)
        "PageUp" => on.move(month + 3)
        "Home" => on.move(span.start)
        "End" => on.move(span.last())
        else => return
      }
      event.prevent_default()
    }
    ...
  ></div>
}
