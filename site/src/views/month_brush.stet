import ../charts/brush { Grip, Spot }
import ../rules/period { Month, Period }
import ../words/dates

// A drag that's under way. `before` is what was brushed as it began, and `x` where it was pressed.
data Drag { pointer: Int, grip: Grip, before: Period, x: F64 }

// Lays a brush over `children`, which draw the months of `span` at equal widths. `on.preview` is
// told the months under a drag, or none if it's canceled, and `on.brush` those that are settled on.
pub view MonthBrush(
  span: Period,
  brushed: Period,
  on.preview: Period?,
  on.brush: Period,
  children: view(),
) {
  var drag: Drag? = none

  // A press on a part of the brush is noted here, on its way to the track.
  var pressed_part: Grip? = none

  fn spot(event: PointerEvent, dragged: F64 = 0.0) -> Spot {
    brush.spot_at(event.x / event.width, dragged / event.width, span)
  }

  fn press(event: PointerEvent) {
    part = @pressed_part.take()
    if event.button != 0 or @drag is not none { return }
    grip: Grip = match part {
      some(:whole(_)) => :whole(spot(event).month)
      some(edge) => edge
      none => :fresh(spot(event).month)
    }

    @drag = Drag { pointer: event.id, grip, before: brushed, x: event.client_x }

    // A finger may only be starting to scroll the page.
    if not event.touch { follow(event) }
  }

  // This is none unless the event's pointer is the one that's dragging.
  fn dragged_to(event: PointerEvent) -> Period? {
    held = try @drag
    if held.pointer != event.id { return none }
    brush.drag(held.before, held.grip, spot(event, dragged: event.client_x - held.x), span)
  }

  fn follow(event: PointerEvent) {
    if dragged_to(event) is some(months) { on.preview(months) }
  }

  fn release(event: PointerEvent) {
    months = dragged_to(event) else return
    @drag = none
    on.brush(months)
  }

  fn cancel() {
    @drag = none
    on.preview(none)
  }

  task cancel_on_escape {
    run while @drag is not none

    await Window.wait_for_key("Escape")
    cancel()
  }

  <div
    class="track"
    on.pointerdown={press(event)}
    on.pointermove={follow(event)}
    on.pointerup={release(event)}
    on.pointercancel={if @drag?.pointer == event.id { cancel() }}
  >
    children()
    <div
      class="brush"
      style.left="{100.0 * F64(brushed.start - span.start) / F64(span.length())}%"
      style.width="{100.0 * F64(brushed.length()) / F64(span.length())}%"
    >
      <Handle
        class="edge start"
        aria-label="First month"
        span={span}
        month={brushed.start}
        spoken={dates.month_and_year(brushed.start)}
        on.pointerdown={@pressed_part = :start}
        on.move={on.brush(brush.with_start(brushed, value, span))}
      />
      <Handle
        class="whole"
        aria-label="Chosen months"
        span={span}
        month={brushed.start}
        spoken={dates.months(brushed)}
        on.pointerdown={@pressed_part = :whole(brushed.start)}
        on.move={on.brush(brush.slide(brushed, value - brushed.start, span))}
      />
      <Handle
        class="edge end"
        aria-label="Last month"
        span={span}
        month={brushed.last()}
        spoken={dates.month_and_year(brushed.last())}
        on.pointerdown={@pressed_part = :end}
        on.move={on.brush(brush.with_end(brushed, value + 1, span))}
      />
    </div>
  </div>
}

// A part of the brush, which has a slider's keys.
view Handle(span: Period, month: Month, spoken: Str, on.move: Month, ...div) {
  <div
    role="slider"
    tabindex="0"
    aria-valuemin={span.start}
    aria-valuemax={span.last()}
    aria-valuenow={month}
    aria-valuetext={spoken}
    on.keydown={
      if event.alt or event.ctrl or event.meta { return }
      match event.key {
        "ArrowLeft" | "ArrowDown" => on.move(month - 1)
        "ArrowRight" | "ArrowUp" => on.move(month + 1)
        "PageDown" => on.move(month - 3)
        "PageUp" => on.move(month + 3)
        "Home" => on.move(span.start)
        "End" => on.move(span.last())
        else => return
      }
      event.prevent_default()
    }
    ...
  ></div>
}
