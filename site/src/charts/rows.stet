// Which of a chart's names get a row of their own.
import ../rules/causes { Part }
import ../rules/records { Cents }

// A chart with more names than this folds its smallest into the last row.
const max_rows = 5

// `total` heads the chart, and `rest` goes on the one row that stands for the `folded` names.
pub data Rows { total: Cents, shown: List<Part>, folded: List<Part>, rest: Cents }

pub fn is_long(parts: [Part]) -> Bool { parts.size > max_rows }

// `picked` is the name that's being followed, if it's in this chart.
pub fn lay_out(parts: [Part], picked: Text?, is_unfolded: Bool) -> Rows {
  // Every name is either shown or folded, and the rows add up to the heading.
  claim is_permutation(result.shown + result.folded, parts)
  claim result.total == parts.sum(part => part.amount)
  claim result.rest == result.folded.sum(part => part.amount)
  claim result.shown.sum(part => part.amount) + result.rest == result.total

  // Nothing is folded in a short or an unfolded chart. Otherwise the first four names are shown,
  // and the picked one.
  claim if is_unfolded or parts.size <= 5 {
    result.shown == parts and result.folded.is_empty()
  } else {
    result.shown == parts[..4] + parts[4..].filter(part => part.name == picked)
  }

  claim every part in result.folded { part.name != picked }

  kept = if is_long(parts) and not is_unfolded { max_rows - 1 } else { parts.size }
  folded = parts[kept..].filter(part => part.name != picked)
  Rows {
    total: parts.sum(part => part.amount),
    shown: parts[..kept] + parts[kept..].filter(part => part.name == picked),
    rest: folded.sum(part => part.amount),
    folded,
  }
}
