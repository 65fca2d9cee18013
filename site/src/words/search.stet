// Which records a search finds.
import text_search
import ../rules/records { Cents }
import ./money

// Whether each word is in a record's text, or begins one of its amounts. The words are folded.
pub fn finds(words: [Text], text: Str, amounts: [Cents]) -> Bool {
  folded = text_search.fold(text)
  words.all(word => is_in(word, folded) or amounts.any(amount => begins(word, amount)))
}

fn begins(word: Str, amount: Cents) -> Bool {
  word.bytes.any(byte => byte.is_digit()) and bare(money.exact(amount)).starts_with(bare(word))
}

// An amount without its dollar signs, its commas and a leading sign.
fn bare(amount: Str) -> Text {
  signed = amount.replace("$", "").replace(",", "")
  signed.strip_prefix("+") else signed.strip_prefix("-") else signed.strip_prefix("−") else signed
}

// This is how a data table reads text, where "1,284" and "1.284" also find "BILL-1284".
fn is_in(word: Str, text: Str) -> Bool { text.contains(word) or text.contains(ungrouped(word)) }

// Drops each comma or point that has just three digits after it.
fn ungrouped(word: Str) -> Text {
  var kept = List<u8>()
  for at, byte in word.bytes {
    is_separator = byte is ',' | '.' and word.bytes.skip(at + 1, digits) == at + 4
    if not is_separator { kept.push(byte) }
  }

  kept.utf8_lossy()
}

const digits = ascii_set("0123456789")
