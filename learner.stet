// Takes a stream of readings, and folds the steady ones into a curve.

import ./bin { Bin }
import ./curve { Curve, Outcome, Tally, WrongConditionCount }
import ./grid { Address, locate }
import ./outline { Outline }
import ./settings { InvalidSettings, Settings }
import ./span { Span }
import ./steadiness { Detector, Observation, has_settled, run_after }
import ./timeline { Timeline }

// `curve` is what has been learned so far.
pub type Learner { pub readonly curve: Curve, detector: Detector, timeline: Timeline }
  claim @detector.settle_time == @curve.settings.settle_time
  claim @detector.max_gap == @curve.settings.max_gap
  claim identical(@detector.tolerances(), tolerances_in(@curve.settings))

pub fn Learner.new(settings: Settings) -> Learner fails InvalidSettings {
  claim if succeeds {
    result.curve.tally == Tally {} and result.curve.bins.is_empty()
  }

  claim if succeeds {
    identical(result.curve.settings, settings) and result.is_fresh()
  }

  if settings.problem() is some(problem) { fail problem }
  Learner {
    curve: Curve.empty(settings),
    detector: detector_for(settings),
    timeline: Timeline.empty(),
  }
}

// Goes on learning from a curve, such as one that was saved before a restart. It waits for the
// machine to settle first, as a new learner does.
pub fn Learner.resume(take curve: Curve) -> Learner {
  claim identical(result.curve, old curve) and result.is_fresh()

  detector = detector_for(curve.settings)
  Learner { curve, detector, timeline: Timeline.empty() }
}

// The detector watches each condition, and then the output.
fn detector_for(settings: Settings) -> Detector {
  var tolerances = settings.axes.map(axis => axis.tolerance)
  tolerances.push(settings.output.tolerance else F64.infinity())
  Detector.new(tolerances, settings.settle_time, settings.max_gap)
}

// Counts a reading, and returns what became of it. The conditions are in the order of the axes. A
// reading that's both out of range and unsteady is counted as out of range.
pub fn Learner.add(edit self, time: Moment, conditions: [F64], output: F64) -> Outcome
    fails WrongConditionCount {
  spec before = old @curve
  spec axes = before.settings.axes

  claim fails == (conditions.size != axes.size)
  claim if fails { identical(self, old self) }
  claim identical(@curve.settings, before.settings)

  // The reading is counted once, under the outcome that's returned.
  claim if succeeds {
    @curve.tally.binned == before.tally.binned + one_if(result == :binned)
      and @curve.tally.unsteady == before.tally.unsteady + one_if(result == :unsteady)
      and @curve.tally.out_of_range == before.tally.out_of_range + one_if(result == :out_of_range)
  }

  claim if succeeds {
    (result != :out_of_range)
      == (before.settings.output.low <= output <= before.settings.output.high
        and every i, axis in axes {
          axis.edges[0] <= conditions[i] <= axis.edges[axis.edges.size - 1]
        })
  }

  // A reading in range is binned exactly when the machine has settled, by the user's own settings.
  // A faulty one ends the run, and one that catches up after a step back in time starts a new one.
  spec is_faulty = not (before.settings.output.low <= output <= before.settings.output.high)
    or any x in conditions { not x.is_finite() }
  spec observation = Observation { time, values: conditions + [output] }
  spec is_caught_up = (old @timeline).is_caught_up_at(time)

  claim if succeeds { @timeline.follows(old @timeline, time) }
  claim if succeeds and is_faulty { @run().size == 0 }
  claim if succeeds and not is_faulty and is_caught_up { identical(@run(), [observation]) }
  claim if succeeds and not is_faulty and not is_caught_up {
    identical(@run(), run_after((old self).run(), observation, before.settings.max_gap))
  }

  claim if succeeds and result != :out_of_range {
    (result == :binned)
      == has_settled(@run(), tolerances_in(before.settings), before.settings.settle_time)
  }

  // So if there's any settle time, nothing is binned straight after a start, a fault or a silence.
  claim if succeeds and result == :binned and before.settings.settle_time > 0s {
    (old self).run().last() is some(previous)
      and previous.time <= time
      and time - previous.time <= before.settings.max_gap
  }

  // Only a binned reading shapes the curve, and only in the bin where it belongs.
  claim if succeeds and result != :binned { identical(@curve.bins, before.bins) }
  claim if succeeds {
    every address: Address {
      identical(@curve.bins.get(address), before.bins.get(address))
        or (address.size == axes.size
          and every i, axis in axes { axis.bin_holds(address[i], conditions[i]) })
    }
  }

  // That bin gains one reading, and its observed ranges only ever end at real conditions.
  claim if succeeds and result == :binned {
    locate(axes, conditions) is some(address)
      and @curve.readings_in(address) == before.readings_in(address) + 1
      and @curve.bins.get(address) is some(bin)
      and every i, span in bin.seen { is_widened(span, before.bins.get(address), i, conditions) }
  }

  // Nor does its outline gain anything but this reading.
  claim if succeeds and result == :binned and axes.size > 1 {
    locate(axes, conditions) is some(address)
      and @curve.bins.get(address) is some(bin)
      and bin.outline.is_drawn_from(
        before.bins.get(address)?.outline else Outline.empty(),
        conditions,
      )
  }

  @curve.check_condition_count(conditions)
  if @timeline.advance(time) { @detector.restart() }

  // After a faulty reading, there's no telling what the machine was doing.
  if not (@curve.settings.output.accepts(output) and conditions.all(x => x.is_finite())) {
    @detector.restart()
    @curve.count_out_of_range()
    return :out_of_range
  }

  // Conditions that are off the grid are watched too, so that hovering at its edge can be steady.
  var point = List<F64>()
  point.reserve(conditions.size + 1)
  point.extend(conditions)
  point.push(output)
  is_steady = @detector.observe(time, point)

  address = locate(@curve.settings.axes, conditions) else {
    @curve.count_out_of_range()
    return :out_of_range
  }

  if not is_steady {
    @curve.count_unsteady()
    return :unsteady
  }

  @curve.fold_in(address, point)
  :binned
}

// Returns a copy of the curve as it is now, which later readings don't change.
pub fn Learner.freeze(self) -> Curve {
  claim identical(result, @curve)

  @curve
}

// The readings since the last start, fault, gap or break in their order.
spec fn Learner.run(self) -> [Observation] { @detector.history }

spec fn Learner.is_fresh(self) -> Bool { @run().size == 0 and @timeline.marks.size == 0 }

spec fn tolerances_in(settings: Settings) -> [F64] {
  settings.axes.map(axis => axis.tolerance) + [settings.output.tolerance else F64.infinity()]
}

spec fn one_if(condition: Bool) -> Int {
  if condition { 1 } else { 0 }
}

// Whether a span is what the earlier bin had seen of one condition, widened just enough for a
// reading.
spec fn is_widened(span: Span, earlier: Bin?, condition: Int, reading: [F64]) -> Bool {
  x = reading.get(condition) else return false
  bin = earlier else return identical(span, Span { low: x, high: x })
  was = bin.seen.get(condition) else return false
  identical(span, Span { low: min(was.low, x), high: max(was.high, x) })
}
