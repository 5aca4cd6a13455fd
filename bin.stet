// What's kept of the steady readings in one bin. Its size has a limit, whatever their number.

part older_saves

import json { Json }
import ./blend { is_blend }
import ./fit { Estimate, Fit }
import ./grid { Address, Axis, locate }
import ./lasting { Weighting }
import ./moments { Moments }
import ./noise { Blur, NoisyBin }
import ./outline { Outline, takes_points_from }
import ./periods { Breaks, Period, Periods, Pulls }
import ./span { Span }

// `seen` has the lowest and highest value of each condition among the readings. With several
// conditions, `outline` says which combinations of those values they reached.
pub type Bin {
  pub readonly seen: List<Span>,
  moments: Moments,
  pub readonly outline: Outline = Outline.empty(),
  periods: Periods = Periods.empty(),
}

pub Bin is Json

// A point is a reading's conditions, followed by its output. Its position counts the readings that
// the curve has binned before it.
pub fn Bin.new(position: Size, point: [F64]) -> Bin {
  require point.size >= 1

  claim result.count() == 1 and result.seen.size == point.size - 1
  claim every i, span in result.seen { identical(span, Span { low: point[i], high: point[i] }) }
  claim result.seen.size <= 1
    or result.outline.is_drawn_from(Outline.empty(), point[..point.size - 1])

  seen = point[..point.size - 1].map(x => Span { low: x, high: x })
  var outline = Outline.empty()
  if seen.size > 1 { outline.add(point[..seen.size]) }
  var periods = Periods.empty()
  periods.add(position, point)
  Bin { seen, moments: Moments.new(point), outline, periods }
}

pub fn Bin.add(edit self, position: Size, point: [F64]) {
  require point.size == @seen.size + 1

  claim @count() == (old self).count() + 1 and @seen.size == old @seen.size
  claim every i, span in old @seen {
    identical(@seen[i], Span { low: min(span.low, point[i]), high: max(span.high, point[i]) })
  }

  claim @seen.size <= 1 or @outline.is_drawn_from(old @outline, point[..@seen.size])

  @moments.add(point)
  @periods.add(position, point)
  if @seen.size > 1 { @outline.add(point[..@seen.size]) }
  for i, edit span in @seen {
    span = Span { low: min(span.low, point[i]), high: max(span.high, point[i]) }
  }
}

// Returns this bin as it would be in a curve that had binned `offset` readings before its own.
//
// Periods that its curve's bins shared are all moved to the break before them, or the new curve's
// periods could part them, and hide their shared error. With no offset they already line up.
pub fn Bin.delayed(self, offset: Size, breaks: Breaks) -> Bin {
  claim result.count() == @count() and identical(result.seen, @seen)
  claim identical(result.outline, @outline)

  var periods = Periods.empty()
  for period in @all_periods() {
    first = if offset == 0 { period.first } else { offset + breaks.last_up_to(period.first) }
    periods.push(Period { ..period, first })
  }

  Bin { ..self, periods }
}

// Takes in the readings of a bin that has been delayed to follow this one's.
pub fn Bin.join(edit self, later: Bin) {
  require later.seen.size == @seen.size

  claim @count() == (old self).count() + later.count() and @seen.size == old @seen.size
  claim every i, span in old @seen { @seen[i].is_hull_of(span, later.seen[i]) }
  claim @seen.size <= 1
    or takes_points_from(
      @outline.points,
      old @outline.points + ((old self).unkept_mean() + later.outline.points + later.unkept_mean()),
      @seen.size,
    )

  if @seen.size > 1 {
    @outline.add_all(@unkept_mean() + later.outline.points + later.unkept_mean(), @seen.size)
  }

  @moments.join(later.moments, opening: later.periods.list[0])
  for period in later.periods.list { @periods.push(period) }
  for i, edit span in @seen {
    span = Span { low: min(span.low, later.seen[i].low), high: max(span.high, later.seen[i].high) }
  }
}

pub fn Bin.count(self) -> Int { @moments.count }

pub fn Bin.mean_conditions(self) -> List<F64> { copy @moments.means[..@seen.size] }

// Whether these are the average conditions of the bin's readings.
pub spec fn Bin.has_mean(self, conditions: [F64]) -> Bool {
  @seen.size <= @moments.means.size and identical(conditions, @moments.means[..@seen.size])
}

// Whether each condition's average, overall and in every period, lies between values that this bin
// has seen, give or take rounding.
pub spec fn Bin.has_possible_averages(self) -> Bool {
  every i, span in @seen {
    span.could_average(@moments.means.get(i))
      and every period in @periods.list { span.could_average(period.means.get(i)) }
  }
}

// Whether each condition lies between values that this bin has seen.
pub spec fn Bin.spans(self, conditions: [F64]) -> Bool {
  conditions.size == @seen.size
    and every i, span in @seen { span.low <= conditions[i] <= span.high }
}

fn Bin.is_within_spans(self, conditions: [F64]) -> Bool {
  require conditions.size == @seen.size

  claim result == @spans(conditions)

  for i, span in @seen {
    if not (span.low <= conditions[i] <= span.high) { return false }
  }

  true
}

// Whether a combination of conditions lies among the readings. For one condition, its span says
// that.
pub fn Bin.surrounds(self, conditions: [F64]) -> Bool {
  claim if result and @seen.size > 1 {
    any weights: List<F64> {
      is_blend(@moments.means[..@seen.size] + @outline.points, weights, conditions)
    }
  }

  @seen.size <= 1 or @outline.surrounds(@moments.means[..@seen.size], conditions)
}

// Whether a noisy condition has had only one set point here, and these conditions are away from it.
pub fn Bin.is_off_set_point(self, axes: [Axis], conditions: [F64]) -> Bool {
  NoisyBin { moments: @moments, seen: @seen, axes }.is_off_set_point(conditions)
}

// Returns the typical output, or none if that would mean going beyond the readings. It takes the
// conditions to have been measured exactly.
pub fn Bin.estimate(self, conditions: [F64]) -> Estimate? {
  require conditions.size == @seen.size, @count() >= conditions.size + 2

  claim if result is not none { @spans(conditions) and @surrounds(conditions) }
  claim if result is none {
    not @spans(conditions)
      or not @surrounds(conditions)
      or Fit.new(@moments).is_off_trend(conditions)
  }

  if not (@is_within_spans(conditions) and @surrounds(conditions)) { return none }
  fit = Fit.new(@moments)
  if fit.is_off_trend(conditions) { return none }

  // The fit sees the errors that are brief, and the periods see those that last.
  estimate = fit.estimate(conditions)
  lasting = Weighting.new(fit, conditions).lasting_error(@periods)
  Estimate { ..estimate, standard_error: max(estimate.standard_error, lasting) }
}

// Returns what each sensor's noise does to the estimate for these conditions.
pub fn Bin.blurs(self, axes: [Axis], conditions: [F64]) -> List<Blur> {
  NoisyBin { moments: @moments, seen: @seen, axes }.blurs_at(conditions)
}

// Returns how far each period of this length moved the estimate for these conditions.
pub fn Bin.pulls(self, conditions: [F64], period_length: Int) -> Pulls {
  fit = Fit.new(@moments)
  Weighting.new(fit, conditions).pulls(@periods, period_length)
}

// Whether a saved bin is complete, and has only seen conditions that belong at its address.
pub fn Bin.is_sound(self, axes: [Axis], address: Address, binned: Int) -> Bool {
  claim if result { @has_possible_averages() }

  @seen.size == axes.size
    and @moments.is_sound(axes.size + 1)
    and @periods.is_sound(axes.size + 1, @count(), binned)
    and @seen.all(span => span.low <= span.high)
    and locate(axes, @seen.map(span => span.low)) == address
    and locate(axes, @seen.map(span => span.high)) == address
    and are_within_rounding(@moments.means, @seen)
    and @periods.list.all(period => are_within_rounding(period.means, @seen))
    and @outline.points.size % axes.size == 0
    and @outline.points.chunks(axes.size).all(point => @is_within_spans(point))
}

// Whether each average condition is within its span, or outside it by no more than rounding.
fn are_within_rounding(means: [F64], spans: [Span]) -> Bool {
  for i, span in spans {
    rounding = 1e-9 * (span.high - span.low) + 1e-15 * max(span.low.abs(), span.high.abs())
    if not (span.low - rounding <= means[i] <= span.high + rounding) { return false }
  }

  true
}
