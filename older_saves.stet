// Makes up for what a bin lacks if it was saved by an earlier version.
//
// `supply_outline` runs when a save is read, and the others when curves are joined. Periods that
// were saved without products can't be mended, and lasting.stet says what becomes of those.

part of bin

// A bin that was saved before bins had outlines has no readings to draw one from. But its moments
// give some weighted averages of those readings, which are sure to lie among them.
pub fn Bin.supply_outline(edit self) {
  claim @count() == (old self).count()
  claim if (old self).has_possible_averages() { @has_possible_averages() }

  if @seen.size < 2 or not @outline.points.is_empty() { return }

  // If a condition varied only in its last digits, rounding could put an average outside.
  if @seen.any(span => 0.0 < span.high - span.low <= 1e-6 * span.low.abs()) { return }
  for axis, span in @seen {
    for end in [span.low, span.high] {
      if @moments.mean_away_from(axis, end) is some(mean) {
        @outline.add(List.filled_by(@seen.size, i => mean[i].clamp(@seen[i].low, @seen[i].high)))
      }
    }
  }
}

// A bin's average conditions count as observed. In an older save they may be all that does, and a
// thinned outline can miss them too. A join moves the average, so this returns it for the outline,
// unless that covers it anyway. Then it would only take up room, and after many joins would crowd
// out the set points.
fn Bin.unkept_mean(self) -> List<F64> {
  claim result.is_empty() or @has_mean(result)

  // An outline that has a point for each reading has lost none, so it's sure to enclose their
  // average. Seeing that spares a search in every thin bin that's joined.
  has_every_reading = @outline.points.size / @seen.size >= @count()
  mean = @mean_conditions()
  is_covered = has_every_reading or @outline.encloses(mean)
  if not is_covered and @is_within_spans(mean) { mean } else { [] }
}

// A bin that was saved before bins had periods has readings that are in none. This gives those one
// of their own, since otherwise a join wouldn't see how they differ from another curve's.
pub fn Bin.all_periods(self) -> List<Period> {
  count = @count() - @periods.list.sum(period => period.count)
  if count == 0 { return @periods.list }
  var means = @moments.means
  for period in @periods.list {
    weight = F64(period.count) / F64(count)
    for i, edit mean in means { mean += (@moments.means[i] - period.means[i]) * weight }
  }

  // If they're few among many, rounding could put their average outside what the bin has seen.
  for i, span in @seen { means[i] = means[i].clamp(span.low, span.high) }
  [Period { first: 0, count, means }] + @periods.list
}
