// What's kept of the steady readings in one bin. Its size doesn't grow with their number.

// A range of one condition, including both ends.
pub data Span { low: F64, high: F64 }

// `seen` has the lowest and highest value of each condition among the readings.
pub type Bin { pub readonly count: Int, pub readonly seen: List<Span> } where count >= 1

pub fn Bin.new(conditions: [F64]) -> Bin {
  claim result.count == 1 and result.seen.size == conditions.size
  claim every i, x in conditions { identical(result.seen[i], Span { low: x, high: x }) }

  Bin { count: 1, seen: conditions.map(x => Span { low: x, high: x }) }
}

pub fn Bin.add(edit self, conditions: [F64]) {
  require conditions.size == @seen.size

  claim @count == old @count + 1 and @seen.size == conditions.size
  claim every i, x in conditions {
    identical(@seen[i], Span { low: min((old @seen)[i].low, x), high: max((old @seen)[i].high, x) })
  }

  @count += 1
  for i, edit span in @seen {
    span = Span { low: min(span.low, conditions[i]), high: max(span.high, conditions[i]) }
  }
}
