// Which records a search finds. Nothing else decides that.
import text_search
import ../rules/records { Cents }
import ./money

// Whether each word is in a record's text or its date, or begins one of its amounts. The words are
// folded.
pub fn finds(words: [Text], text: Str, amounts: [Cents], dated: Str = "") -> Bool {
  (folded, date) = (text_search.fold(text), text_search.fold(dated))
  words.all(word => {
    is_in_text(word, folded) or is_in_date(word, date) or amounts.any(one => begins(word, one))
  })
}

// A number may be typed with marks, so "1,284", "1.284" and ",1284" all find "BILL-1284".
fn is_in_text(word: Str, text: Str) -> Bool {
  text.contains(word) or text.contains(unmarked(word, count => count >= 3))
}

// A year may only have its thousands marked, as in "2,026".
fn is_in_date(word: Str, date: Str) -> Bool {
  date.contains(word) or date.contains(unmarked(word, count => count == 3))
}

fn begins(word: Str, amount: Cents) -> Bool {
  word.bytes.any(byte => byte.is_digit()) and bare(money.exact(amount)).starts_with(bare(word))
}

// An amount without its dollar signs, its commas and a leading sign.
fn bare(amount: Str) -> Text {
  signed = amount.replace("$", "").replace(",", "")
  signed.strip_prefix("+") else signed.strip_prefix("-") else signed.strip_prefix("−") else signed
}

// Drops each comma or point that `is_mark` accepts, given how many digits come right after it.
fn unmarked(word: Str, is_mark: fn(Int) -> Bool) -> Text {
  var kept = List<u8>()
  for at, byte in word.bytes {
    is_dropped = byte is ',' | '.' and is_mark(word.bytes.skip(at + 1, digits) - at - 1)
    if not is_dropped { kept.push(byte) }
  }

  kept.utf8_lossy()
}

const digits = ascii_set("0123456789")
