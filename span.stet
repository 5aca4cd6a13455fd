// A range of one condition, including both ends.
pub data Span { low: F64, high: F64 }

pub spec fn Span.is_hull_of(self, one: Span, other: Span) -> Bool {
  identical(self, Span { low: min(one.low, other.low), high: max(one.high, other.high) })
}

pub spec fn Span.could_average(self, average: F64?) -> Bool {
  rounding = 1e-9 * (@high - @low) + 1e-15 * max(@low.abs(), @high.abs())
  average is some(value) and @low - rounding <= value <= @high + rounding
}
