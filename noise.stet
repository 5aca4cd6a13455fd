// Allows for the noise of the sensors that measure the conditions.
//
// Noise spreads a bin's conditions without moving its output. So the bin seems to have seen more
// than it has, and its slopes come out too flat.

import ./moments { Moments }

// A condition whose standard deviation is at most this many times its noise has had one set point.
// The excess allows for rounding.
const max_set_point_spread = 2.0 + 1e-9

// A move of up to this share of the noise is too small to tell from none.
const max_unseen_move = 0.25

// Whether the condition's spread among the readings could be just its noise.
fn has_one_set_point(moments: Moments, condition: Int, noise: F64) -> Bool {
  moments.standard_deviation(condition) <= max_set_point_spread * noise
}

// Whether this value of a noisy condition is away from the only set point that the readings had.
pub fn is_off_set_point(moments: Moments, condition: Int, noise: F64, value: F64) -> Bool {
  noise > 0.0
    and has_one_set_point(moments, condition, noise)
    and (value - moments.means[condition]).abs() > max_unseen_move * noise
}
