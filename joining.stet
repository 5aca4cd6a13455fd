// Pools several curves into one, as if a single learner had binned all of their readings.

import ./curve { Curve, Tally }

// `different_settings` has the index of the first curve whose settings differ from the oldest's.
pub type InvalidJoin = no_curves | different_settings(Int) | too_many_readings

InvalidJoin is Shown {
  fn text(self) -> Text {
    match self {
      :no_curves => "there has to be at least one curve to join"
      :different_settings(i) =>
        "the curve at index {i} can't be joined, since its settings aren't exactly the first one's"
      :too_many_readings => "a joined curve can't count more than 2^56 readings of a kind"
    }
  }
}

pub fn join(curves: [Curve]) -> Curve fails InvalidJoin {
  oldest = curves.first() else fail :no_curves

  // Unlike a comparison, this allows no rounding. A reading on an edge could belong to either bin.
  if curves.find_where(curve => curve.settings != oldest.settings) is some(i) {
    fail :different_settings(i)
  }

  var joined = Curve.empty(oldest.settings)
  for curve in curves {
    if not has_room(joined.tally, curve.tally) { fail :too_many_readings }
    joined.join(curve)
  }

  joined
}

// No learner gets near this limit, but a curve that's joined to itself doubles every time.
fn has_room(tally: Tally, more: Tally) -> Bool {
  Size.of(tally.binned + more.binned) is not none
    and Size.of(tally.unsteady + more.unsteady) is not none
    and Size.of(tally.out_of_range + more.out_of_range) is not none
}
