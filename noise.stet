// Allows for the noise of the sensors that measure the conditions.
//
// Noise spreads a bin's conditions without moving its output. So the bin seems to have seen more
// than it has, and its slopes come out too flat.

import math
import ./components { rounding_floor, split_conditions, unexplained_part }
import ./fit { Estimate }
import ./grid { Axis }
import ./moments { Moments }
import ./span { Span }

// A condition whose standard deviation is at most this many times its noise has had one set point.
// The excess allows for rounding.
const max_set_point_spread = 2.0 + 1e-9

// A move of up to this share of the noise is too small to tell from none.
const max_unseen_move = 0.25

// A spell shows as a variance of over this many times the noise's, and a reading that's over this
// many standard deviations from the average.
//
// The rule is that the usual set point is answered after spells of up to 15% of the readings. The
// test of variance would allow a fifth, since a spell of that size which fails it has moved the
// average by at most `max_unseen_move`. But the test of distance can miss a spell that matters once
// it's over 16%, since a longer one draws the average toward itself.
const min_spell_variance = 1.25
const min_spell_distance = 2.0

// A slope that seems flattened by more than this is mostly chance, which correcting would magnify.
const max_flattening = 0.75

// What a bin has kept of its readings, and the axes that give their sensors' noise.
pub data NoisyBin { moments: read Moments, seen: [Span], axes: [Axis] }

// How a condition really moved in a bin, as far as its noise lets that be told. It may have stayed
// at one set point, or had a short spell elsewhere that drew its average away from that.
type Movement = stayed | had_spell | varied

fn NoisyBin.movement_of(self, condition: Int) -> Movement {
  noise = @axes[condition].noise
  spread = @moments.standard_deviation(condition)
  if spread > max_set_point_spread * noise { return :varied }

  mean = @moments.means[condition]
  furthest = max(@seen[condition].high - mean, mean - @seen[condition].low)
  if spread > min_spell_variance.sqrt() * noise and furthest > min_spell_distance * spread {
    :had_spell
  } else {
    :stayed
  }
}

// Whether every condition stayed at one set point.
fn NoisyBin.has_stayed(self) -> Bool {
  for condition in 0..@axes.size {
    if @movement_of(condition) != :stayed { return false }
  }

  true
}

// Whether a noisy condition has had only one set point, and these conditions are away from it.
pub fn NoisyBin.is_off_set_point(self, conditions: [F64]) -> Bool {
  for i, axis in @axes {
    if axis.noise == 0.0 { continue }

    // A spell gives the fit some slope, and then it misses only the noise's share of a move.
    // Limiting just that part leaves room for the usual set point.
    unseen_share = match @movement_of(i) {
      :stayed => 1.0
      :had_spell => (axis.noise / @moments.standard_deviation(i)).powi(2)
      :varied => continue
    }

    move = (conditions[i] - @moments.means[i]).abs()
    if unseen_share * move > max_unseen_move * axis.noise { return true }
  }

  false
}

// What one sensor's noise does to a bin's estimate, at some conditions.
// - `slope` is how steep the output may really be, along that condition.
// - `offset` is the sensor's average error in the readings that seemed to be there, with its sign.
//   Those that seemed high mostly were less so. More readings don't shrink it.
// - `jitter` is the standard error of the bin's average condition, less what its scatter shows.
pub data Blur { slope: F64, offset: F64, jitter: F64 }

// Returns a blur for each axis that has noise.
pub fn NoisyBin.blurs_at(self, conditions: [F64]) -> List<Blur> {
  var blurs = List<Blur>()
  for i, axis in @axes {
    if axis.noise > 0.0 { blurs.push(@blur_of(i, conditions)) }
  }

  blurs
}

fn NoisyBin.blur_of(self, condition: Int, conditions: [F64]) -> Blur {
  noise = @axes[condition].noise
  error_of_mean = noise / F64(@moments.count).sqrt()
  alone = own_part(@moments, condition, conditions, _ => false)
    else return Blur { slope: 0.0, offset: 0.0, jitter: error_of_mean }

  // A slope is fitted to the part of its condition that the others don't explain, and all of the
  // noise is in that part. If there's none, the others are copies, and have the same noise.
  own = own_part(@moments, condition, conditions, other => other != condition) else alone
  share = noise_share(own, noise)
  offset = share * own.distance
  slope = if @has_stayed() {
    0.0  // The machine never moved, so its slopes are only chance.
  } else if offset.abs() <= max_unseen_move * noise {
    unflattened_slope(own, noise)
  } else {
    // If conditions moved together, the fit may have given this one's effect to the others.
    max(unflattened_slope(own, noise), unflattened_slope(alone, noise))
  }

  Blur { slope, offset, jitter: share.sqrt() * error_of_mean }
}

// The part of one condition that some others don't explain. `spread` is its standard deviation
// among the readings, `slope` is how the output follows it, and `distance` is how far a query is
// from its mean.
data OwnPart { spread: F64, slope: F64, distance: F64 }

// It's none if that part never varied.
fn own_part(moments: Moments, condition: Int, query: [F64], is_other: fn(Int) -> Bool) -> OwnPart? {
  (others, _) = split_conditions(moments, is_other)
  part = unexplained_part(moments, condition, others)
  if part.squares <= rounding_floor(moments, condition) { return none }
  residual = unexplained_part(moments, moments.output(), [part])
  OwnPart {
    spread: (part.squares / F64(moments.count)).sqrt(),
    slope: -residual.weights[condition],
    distance: moments.value_of(part.weights, query),
  }
}

// How much of the part's variance is noise. Its slope is too flat by the same share.
fn noise_share(part: OwnPart, noise: F64) -> F64 { min(noise / part.spread, 1.0).powi(2) }

fn unflattened_slope(part: OwnPart, noise: F64) -> F64 {
  part.slope.abs() / (1.0 - min(noise_share(part, noise), max_flattening))
}

// Widens the standard error to cover the flattening. Not even rounding may narrow it.
pub fn widen(estimate: Estimate, blurs: [Blur]) -> Estimate {
  flattening = math.sum_of(blurs, blur => blur.slope * blur.offset.abs())
  plain = estimate.standard_error
  Estimate { ..estimate, standard_error: max(plain, plain.hypot(flattening)) }
}

// How far off the difference between two estimates may be. A `random` error averages out over many
// bins, but `flattening` may go the same way in them all.
pub data Errors { random: F64 = 0.0, flattening: F64 = 0.0 }

pub fn Errors.standard_error(self) -> F64 { @random.hypot(@flattening) }

// Adds the blurs of two bins with the same axes. One that stayed at a set point can't show how
// steep the output is, but the other may.
pub fn Errors.add_blurs(edit self, before: [Blur], after: [Blur]) {
  for i, one in before {
    other = after[i]
    slope = max(one.slope, other.slope)
    @random = @random.hypot(slope * one.jitter.hypot(other.jitter))
    @flattening += slope * (one.offset.abs() + other.offset.abs())
  }
}

// How far off a weighted sum of one bin's estimates may be, given the blurs of each. The offsets
// keep their signs, so that in a rate, one that never changes adds nothing.
pub fn flattening_of_sum(blurs: [List<Blur>], weights: [F64]) -> F64 {
  var flattening = 0.0
  for i in 0..blurs[0].size {
    var slope = 0.0, offset = 0.0
    for at, weight in weights {
      slope = max(slope, blurs[at][i].slope)
      offset += weight * blurs[at][i].offset
    }

    flattening += slope * offset.abs()
  }

  flattening
}
