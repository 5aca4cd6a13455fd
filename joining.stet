// Pools several curves into one, as if a single learner had binned all of their readings.

import ./curve { Curve, Tally }
import ./grid { Address }

// `different_settings` has the index of the first curve whose settings differ from the oldest's.
pub type InvalidJoin = no_curves | different_settings(Int) | too_many_readings

InvalidJoin is Shown {
  fn text(self) -> Text {
    match self {
      :no_curves => "there has to be at least one curve to join"
      :different_settings(i) =>
        "the curve at index {i} can't be joined, since its settings aren't exactly the first one's"
      :too_many_readings => "a joined curve can't count more than 2^56 readings of a kind"
    }
  }
}

pub fn join(curves: [Curve]) -> Curve fails InvalidJoin {
  spec binned = curves.sum(curve => curve.tally.binned)
  spec unsteady = curves.sum(curve => curve.tally.unsteady)
  spec out_of_range = curves.sum(curve => curve.tally.out_of_range)

  claim succeeds
    == (curves.size > 0
      and max(binned, max(unsteady, out_of_range)) <= 1 << 56
      and every curve in curves { curve.settings == curves[0].settings })
  claim if succeeds { identical(result.settings, curves[0].settings) }

  // No reading is lost or invented, in any count or any bin.
  claim if succeeds {
    result.tally.binned == binned
      and result.tally.unsteady == unsteady
      and result.tally.out_of_range == out_of_range
  }

  claim if succeeds {
    every address: Address {
      result.readings_in(address) == curves.sum(curve => curve.readings_in(address))
    }
  }

  // A bin's ranges reach no further than some curve's did there.
  claim if succeeds { has_only_ranges_from(result, curves) }

  oldest = curves.first() else fail :no_curves

  // Unlike a comparison, this allows no rounding. A reading on an edge could belong to either bin.
  if curves.find_where(curve => curve.settings != oldest.settings) is some(i) {
    fail :different_settings(i)
  }

  var joined = Curve.empty(oldest.settings)
  for done, curve in curves {
    invariant identical(joined.settings, oldest.settings)
    invariant joined.tally.binned == curves[..done].sum(each => each.tally.binned)
    invariant joined.tally.unsteady == curves[..done].sum(each => each.tally.unsteady)
    invariant joined.tally.out_of_range == curves[..done].sum(each => each.tally.out_of_range)
    invariant every address: Address {
      joined.readings_in(address) == curves[..done].sum(each => each.readings_in(address))
    }

    invariant has_only_ranges_from(joined, curves)

    if not has_room(joined.tally, curve.tally) { fail :too_many_readings }
    joined.join(curve)
  }

  joined
}

// No learner gets near this limit, but a curve that's joined to itself doubles every time.
fn has_room(tally: Tally, more: Tally) -> Bool {
  Size.of(tally.binned + more.binned) is not none
    and Size.of(tally.unsteady + more.unsteady) is not none
    and Size.of(tally.out_of_range + more.out_of_range) is not none
}

spec fn has_only_ranges_from(joined: Curve, curves: [Curve]) -> Bool {
  every address, bin in joined.bins {
    every i, span in bin.seen {
      (any curve in curves {
        curve.bins.get(address)?.seen.get(i) is some(own) and not (own.low > span.low)
      })
        and any curve in curves {
          curve.bins.get(address)?.seen.get(i) is some(own) and not (own.high < span.high)
        }
    }
  }
}
