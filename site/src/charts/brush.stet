// How a drag along the timeline turns into months.
import ../rules/period { Month, Period }

// What the pointer has hold of. A `fresh` brush and the `whole` one remember the month pressed on.
pub type Grip = fresh(Month) | start | end | whole(Month)

// Where the pointer is: the month that it's over, and how far it's been dragged, to the nearest
// month.
pub data Spot { month: Month, moved: Int }

// `along` is how far along the timeline the pointer is, and `dragged` how far to the right of where
// it was pressed. Both are fractions of the timeline's width, and may go beyond either end.
pub fn spot_at(along: F64, dragged: F64, span: Period) -> Spot {
  length = span.length()
  Spot {
    month: span.start + (along * F64(length)).floor().to_int_clamped(0, length - 1),
    moved: (dragged * F64(length)).round().to_int_clamped(-length, length),
  }
}

// The months that are brushed once a grip on `before` has been dragged to a spot.
pub fn drag(before: Period, grip: Grip, spot: Spot, span: Period) -> Period {
  require span.contains(before)
  claim span.contains(result)

  // A fresh brush takes in just the months from the one pressed to the pointer, either way round.
  claim if grip is :fresh(pressed) and span.start <= pressed < span.end {
    every month in span.start..span.end {
      (result.start <= month < result.end)
        == (pressed <= month <= spot.month or spot.month <= month <= pressed)
    }
  }

  // An edge moves as far as it's dragged while there's room, and the other edge stays where it is.
  claim if grip is :start and span.start <= before.start + spot.moved < before.end {
    result.start == before.start + spot.moved and result.end == before.end
  }

  claim if grip is :end and before.start < before.end + spot.moved <= span.end {
    result.start == before.start and result.end == before.end + spot.moved
  }

  claim if grip is :whole(_) { result.end - result.start == before.end - before.start }

  match grip {
    :fresh(pressed) => {
      first = min(pressed, spot.month).clamp(span.start, span.last())
      Period.through(first, max(pressed, spot.month).clamp(first, span.last()))
    }
    :start => with_start(before, before.start + spot.moved, span)
    :end => with_end(before, before.end + spot.moved, span)
    :whole(pressed) => slide(before, spot.month - pressed, span)
  }
}

// An edge stops a month short of the other one, so the brush is never empty.
pub fn with_start(brushed: Period, start: Month, span: Period) -> Period {
  require span.contains(brushed)
  claim span.contains(result) and result.end == brushed.end
  claim if span.start <= start < brushed.end { result.start == start }

  Period { ..brushed, start: start.clamp(span.start, brushed.last()) }
}

pub fn with_end(brushed: Period, end: Month, span: Period) -> Period {
  require span.contains(brushed)
  claim span.contains(result) and result.start == brushed.start
  claim if brushed.start < end <= span.end { result.end == end }

  Period { ..brushed, end: end.clamp(brushed.start + 1, span.end) }
}

pub fn slide(brushed: Period, months: Int, span: Period) -> Period {
  require span.contains(brushed)
  claim span.contains(result) and result.end - result.start == brushed.end - brushed.start
  claim if span.start <= brushed.start + months and brushed.end + months <= span.end {
    result.start == brushed.start + months
  }

  // Pushed past an end of the timeline, it stops at that end.
  claim if brushed.start + months < span.start { result.start == span.start }
  claim if brushed.end + months > span.end { result.end == span.end }

  shift = months.clamp(span.start - brushed.start, span.end - brushed.end)
  Period { start: brushed.start + shift, end: brushed.end + shift }
}
