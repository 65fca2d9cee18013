// When a press on the timeline becomes a drag, and what it chooses as it's let go.
import ../rules/period { Period }
import ./brush { Grip, Spot }

// A finger is never quite still, so it can slip this many pixels and still be tapping.
const slack = 5.0

// How many pixels the pointer is from where it was pressed. Left and up are negative.
pub data Travel { right: F64, down: F64 }

// `before` is what was brushed as the pointer was pressed.
pub data Press { grip: Grip, before: Period, is_finger: Bool, is_drag: Bool = false }

// The months to show now that the pointer is at `spot`, or none until a drag has begun.
pub fn Press.follow(edit self, travel: Travel, spot: Spot, span: Period) -> Period? {
  require span.contains(@before)
  claim identical(self, Press { ..old self, is_drag: @is_drag })
  claim if @is_drag { result == brush.drag(@before, @grip, spot, span) } else { result is none }

  // A drag goes on once it's begun, and a finger begins one just when it's clearly going sideways.
  // So someone who's scrolling, or resting a finger, never sees other months' figures.
  claim if old @is_drag { @is_drag }
  claim if @is_finger and not old @is_drag {
    @is_drag == (travel.right.abs() >= 5.0 and travel.right.abs() > travel.down.abs())
  }

  if @begins_a_drag(travel) { @is_drag = true }
  if @is_drag { brush.drag(@before, @grip, spot, span) } else { none }
}

fn Press.begins_a_drag(self, travel: Travel) -> Bool {
  sideways = travel.right.abs()
  if @is_finger { return sideways >= slack and sideways > travel.down.abs() }
  @grip is :fresh(_) or sideways > 0.0
}

// The months that are chosen by letting go at `spot`, or none if nothing is to change.
pub fn Press.release(edit self, travel: Travel, spot: Spot, span: Period) -> Period? {
  require span.contains(@before)

  // A drag chooses what it shows. Otherwise only a tap away from the handles chooses anything, and
  // that's the month that it landed on, even if it slipped onto the next.
  claim if @is_drag {
    result == brush.drag(@before, @grip, spot, span)
  } else if @grip is :fresh(landed) and travel.is_a_tap() {
    result == Period.through(landed, landed)
  } else {
    result is none
  }

  // Pressing a handle and letting go without moving never changes the months.
  claim if not old @is_drag and @grip is not :fresh(_) and travel.right == 0.0 { result is none }

  if @follow(travel, spot, span) is some(months) { return months }
  :fresh(landed) = @grip else return none
  if travel.is_a_tap() { Period.through(landed, landed) } else { none }
}

fn Travel.is_a_tap(self) -> Bool {
  claim result == (@right * @right + @down * @down <= 25.0)

  @right * @right + @down * @down <= slack * slack
}
