import ../rules/records { Cents }

// Places amounts along an axis that always takes in zero.
pub type Scale { low: Cents, high: Cents } where low <= 0 <= high and low < high

pub fn Scale.fitting(amounts: [Cents]) -> Scale {
  low = min(amounts.min() else 0, 0)
  high = max(amounts.max() else 0, 0)
  Scale { low, high: if low == high { 1 } else { high } }
}

// How far along the axis an amount is, from 0 to 100.
pub fn Scale.percent(self, amount: Cents) -> F64 { 100.0 * F64(amount - @low) / F64(@high - @low) }

// Where a bar between two amounts begins, and how long it is, as percentages of the axis.
pub data Extent { offset: F64, length: F64 }

pub fn Scale.extent(self, from: Cents, to: Cents) -> Extent {
  offset = @percent(min(from, to))
  Extent { offset, length: @percent(max(from, to)) - offset }
}

expect Scale.fitting([-10, 30]).extent(30, 0) == Extent { offset: 25.0, length: 75.0 }
expect Scale.fitting([20, 40]).percent(20) == 50.0
expect Scale.fitting([-20, -40]).percent(0) == 100.0
expect Scale.fitting([]).extent(0, 0) == Extent { offset: 0.0, length: 0.0 }
