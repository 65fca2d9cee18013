const span = Period { start: 100, end: 110 }
const before = Period { start: 103, end: 106 }

// What's chosen by a press that's let go over the next month, with no move reported in between.
fn lifted(grip: Grip, is_finger: Bool, right: F64, down: F64) -> (Int, Int)? {
  var press = Press { grip, before, is_finger }
  months = try press.release(Travel { right, down }, Spot { month: 105, moved: 1 }, span)
  (months.start, months.end)
}

test lifted {
  :fresh(104), true, 4.9, 0.0  => (104, 105)
  :fresh(104), true, 3.0, -4.0 => (104, 105)
  :fresh(104), true, 5.0, 0.0  => (104, 106)
  :fresh(104), true, 4.0, 4.0  => none
  :fresh(104), true, 9.0, -9.0 => none
  :fresh(104), false, 1.0, 9.0 => (104, 106)
  :start, true, 4.9, 0.0       => none
  :start, true, 5.0, 4.9       => (104, 106)
  :end, false, 0.0, 9.0        => none
  :end, false, 4.9, 9.0        => (103, 107)
  :whole(104), true, 4.9, 0.0  => none
  :whole(104), false, 1.0, 0.0 => (104, 107)
}
