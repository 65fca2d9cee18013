// Sums of money as the page writes them, with a true minus sign.
import ../rules/records { Cents }

pub fn exact(amount: Cents) -> Text {
  size = amount.abs()
  "{minus(amount)}${(size / 100).with_commas()}.{(size % 100).zero_pad(2)}"
}

// A change, which has a sign whichever way it went.
pub fn signed(amount: Cents) -> Text {
  if amount > 0 { "+{exact(amount)}" } else { exact(amount) }
}

// To the nearest dollar, for a sentence. Less than a dollar keeps its cents, so it isn't "$0".
pub fn rounded(amount: Cents) -> Text {
  if amount.abs() < 100 { return exact(amount) }
  "{minus(amount)}${((amount.abs() + 50) / 100).with_commas()}"
}

// The class that gives a balance its color.
pub fn tone(balance: Cents) -> Literal {
  if balance < 0 { "is-absorbed" } else { "is-cash" }
}

fn minus(amount: Cents) -> Str {
  if amount < 0 { "−" } else { "" }
}

expect exact(1_234_567_05) == "$1,234,567.05"
expect exact(-7) == "−$0.07"
expect [signed(5_00), signed(0), signed(-5_00)] == ["+$5.00", "$0.00", "−$5.00"]
expect [rounded(1_999_49), rounded(1_999_50), rounded(-1_50)] == ["$1,999", "$2,000", "−$2"]
expect rounded(30) == "$0.30"
expect tone(-1) == "is-absorbed" and tone(0) == "is-cash"
