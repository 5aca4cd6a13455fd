// Allows for the noise of the sensors that measure the conditions.
//
// Noise spreads a bin's conditions without moving its output. So the bin seems to have seen more
// than it has, and its slopes come out too flat.

import math
import ./bin { Span }
import ./components { rounding_floor, split_conditions, unexplained_part }
import ./fit { Estimate }
import ./grid { Axis }
import ./moments { Moments }

// A condition whose standard deviation is at most this many times its noise has had one set point.
// The excess allows for rounding.
const max_set_point_spread = 2.0 + 1e-9

// A move of up to this share of the noise is too small to tell from none.
const max_unseen_move = 0.25

// A spell of up to a fifth of the readings moves their average by at most half of the spread that
// it adds. So unless their variance is over this many times the noise's, that move is too small to
// see. Such a spell also lies this many standard deviations away, or more.
const min_spell_variance = 1.25
const min_spell_distance = 2.0

// A slope that seems flattened by more than this is mostly chance, which correcting would magnify.
const max_flattening = 0.75

// Whether the condition's spread among the readings could be just its noise.
fn has_one_set_point(moments: Moments, condition: Int, noise: F64) -> Bool {
  moments.standard_deviation(condition) <= max_set_point_spread * noise
}

// Whether a short spell elsewhere may have drawn the condition's average away from its set point.
fn has_had_spell(moments: Moments, seen: [Span], condition: Int, noise: F64) -> Bool {
  spread = moments.standard_deviation(condition)
  mean = moments.means[condition]
  furthest = max(seen[condition].high - mean, mean - seen[condition].low)
  spread > min_spell_variance.sqrt() * noise and furthest > min_spell_distance * spread
}

// Whether this value of a noisy condition is away from the only set point that the readings had.
pub fn is_off_set_point(
  moments: Moments,
  seen: [Span],
  condition: Int,
  noise: F64,
  value: F64,
) -> Bool {
  if not (noise > 0.0 and has_one_set_point(moments, condition, noise)) { return false }

  // A spell gives the fit some slope, and then it misses only the noise's share of a move. Limiting
  // just that part always leaves room for the usual set point.
  unseen_share = if has_had_spell(moments, seen, condition, noise) {
    (noise / moments.standard_deviation(condition)).powi(2)
  } else {
    1.0
  }

  unseen_share * (value - moments.means[condition]).abs() > max_unseen_move * noise
}

// What one sensor's noise does to a bin's estimate, at some conditions.
// - `slope` is how steep the output may really be, along that condition.
// - `offset` is the sensor's average error in the readings that seemed to be there, with its sign.
//   Those that seemed high mostly were less so. More readings don't shrink it.
// - `jitter` is the standard error of the bin's average condition, less what its scatter shows.
pub data Blur { slope: F64, offset: F64, jitter: F64 }

// Returns a blur for each axis that has noise.
pub fn blurs_at(moments: Moments, seen: [Span], axes: [Axis], conditions: [F64]) -> List<Blur> {
  var blurs = List<Blur>()
  for i, axis in axes {
    if axis.noise > 0.0 { blurs.push(blur_of(moments, seen, axes, i, conditions)) }
  }

  blurs
}

fn blur_of(
  moments: Moments,
  seen: [Span],
  axes: [Axis],
  condition: Int,
  conditions: [F64],
) -> Blur {
  noise = axes[condition].noise
  error_of_mean = noise / F64(moments.count).sqrt()
  alone = own_part(moments, condition, conditions, _ => false)
    else return Blur { slope: 0.0, offset: 0.0, jitter: error_of_mean }

  // A slope is fitted to the part of its condition that the others don't explain, and all of the
  // noise is in that part. If there's none, the others are copies, and have the same noise.
  own = own_part(moments, condition, conditions, other => other != condition) else alone
  share = noise_share(own, noise)
  offset = share * own.distance
  has_stayed = List.filled_by(axes.size, i => i).all(i => {
    has_one_set_point(moments, i, axes[i].noise)
      and not has_had_spell(moments, seen, i, axes[i].noise)
  })

  slope = if has_stayed {
    0.0  // The machine never moved, so its slopes are only chance.
  } else if offset.abs() <= max_unseen_move * noise {
    unflattened_slope(own, noise)
  } else {
    // If conditions moved together, the fit may have given this one's effect to the others.
    max(unflattened_slope(own, noise), unflattened_slope(alone, noise))
  }

  Blur { slope, offset, jitter: share.sqrt() * error_of_mean }
}

// The part of one condition that some others don't explain. `spread` is its standard deviation
// among the readings, `slope` is how the output follows it, and `distance` is how far a query is
// from its mean.
data OwnPart { spread: F64, slope: F64, distance: F64 }

// It's none if that part never varied.
fn own_part(moments: Moments, condition: Int, query: [F64], is_other: fn(Int) -> Bool) -> OwnPart? {
  (others, _) = split_conditions(moments, is_other)
  part = unexplained_part(moments, condition, others)
  if part.squares <= rounding_floor(moments, condition) { return none }
  residual = unexplained_part(moments, moments.output(), [part])
  OwnPart {
    spread: (part.squares / F64(moments.count)).sqrt(),
    slope: -residual.weights[condition],
    distance: moments.value_of(part.weights, query),
  }
}

// How much of the part's variance is noise. Its slope is too flat by the same share.
fn noise_share(part: OwnPart, noise: F64) -> F64 { min(noise / part.spread, 1.0).powi(2) }

fn unflattened_slope(part: OwnPart, noise: F64) -> F64 {
  part.slope.abs() / (1.0 - min(noise_share(part, noise), max_flattening))
}

// Widens the standard error to cover the flattening. Not even rounding may narrow it.
pub fn widen(estimate: Estimate, blurs: [Blur]) -> Estimate {
  flattening = math.sum_of(blurs, blur => blur.slope * blur.offset.abs())
  plain = estimate.standard_error
  Estimate { ..estimate, standard_error: max(plain, plain.hypot(flattening)) }
}

// How far off the difference between two estimates may be. A `random` error averages out over many
// bins, but `flattening` may go the same way in them all.
pub data Errors { random: F64 = 0.0, flattening: F64 = 0.0 }

pub fn Errors.standard_error(self) -> F64 { @random.hypot(@flattening) }

// Adds the blurs of two bins with the same axes. One that stayed at a set point can't show how
// steep the output is, but the other may.
pub fn Errors.add_blurs(edit self, before: [Blur], after: [Blur]) {
  for i, one in before {
    other = after[i]
    slope = max(one.slope, other.slope)
    @random = @random.hypot(slope * one.jitter.hypot(other.jitter))
    @flattening += slope * (one.offset.abs() + other.offset.abs())
  }
}

// How far off a weighted sum of one bin's estimates may be, given the blurs of each. The offsets
// keep their signs, so that in a rate, one that never changes adds nothing.
pub fn flattening_of_sum(blurs: [List<Blur>], weights: [F64]) -> F64 {
  var flattening = 0.0
  for i in 0..blurs[0].size {
    var slope = 0.0, offset = 0.0
    for at, weight in weights {
      slope = max(slope, blurs[at][i].slope)
      offset += weight * blurs[at][i].offset
    }

    flattening += slope * offset.abs()
  }

  flattening
}
