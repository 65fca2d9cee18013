import ../rules/records { Cents }

// Places amounts along an axis that always takes in zero.
pub type Scale { low: Cents, high: Cents } where low <= 0 <= high and low < high

pub fn Scale.fitting(amounts: [Cents]) -> Scale {
  low = min(amounts.min() else 0, 0)
  high = max(amounts.max() else 0, 0)
  Scale { low, high: if low == high { 1 } else { high } }
}

// How far along the axis an amount is, from 0 to 100.
pub fn Scale.percent(self, amount: Cents) -> F64 { 100.0 * F64(amount - @low) / F64(@high - @low) }

// Zero, and as many other whole ten thousands of dollars along the axis as there's room to label.
pub fn Scale.marks(self) -> List<Cents> {
  step = (@high - @low).ceil_div(6 * 10_000_00) * 10_000_00
  below = -@low / step
  List.filled_by(below + 1 + @high / step, i => (i - below) * step)
}

// Where a bar between two amounts begins, and how long it is, as percentages of the axis.
pub data Extent { offset: F64, length: F64 }

pub fn Scale.extent(self, from: Cents, to: Cents) -> Extent {
  offset = @percent(min(from, to))
  Extent { offset, length: @percent(max(from, to)) - offset }
}

expect Scale.fitting([-10, 30]).extent(30, 0) == Extent { offset: 25.0, length: 75.0 }
expect Scale.fitting([20, 40]).percent(20) == 50.0
expect Scale.fitting([-20, -40]).percent(0) == 100.0
expect Scale.fitting([9_999_99]).marks() == [0]
expect Scale.fitting([-19_999_99, 10_000_00]).marks() == [-10_000_00, 0, 10_000_00]
expect Scale.fitting([60_000_01]).marks() == [0, 20_000_00, 40_000_00, 60_000_00]
expect Scale.fitting([]).extent(0, 0) == Extent { offset: 0.0, length: 0.0 }
