import ./grid { Axis }
import ./settings { Output }

// The flow has to settle for 2 seconds, and a draw outside 1 to 50 is faulty.
fn filtering_settings() -> Settings {
  Settings {
    axes: [Axis.even("flow", 0.0, 100.0, bins: 10, tolerance: 2.0)],
    output: Output { better: :lower, low: 1.0, high: 50.0 },
    settle_time: 2s,
    max_gap: 5s,
  }
}

// Adds a (flow, draw) each second, and returns a letter for each outcome.
fn outcomes(settings: Settings, readings: [(F64, F64)]) -> Text {
  var learner = Learner.new(settings), letters = ""
  for second, (flow, draw) in readings {
    letters.add(learner.add(Moment.from_seconds(second), [flow], draw).name.first_bytes(1))
  }

  expect learner.curve.tally == Tally {
    binned: letters.count("b"),
    unsteady: letters.count("u"),
    out_of_range: letters.count("o"),
  }

  letters
}

fn outcomes_for_flows(flows: [F64]) -> Text {
  outcomes(filtering_settings(), flows.map(flow => (flow, 9.0)))
}

test "a transient is waited out" {
  expect outcomes_for_flows([30.0, 30.0, 30.0, 50.0, 70.0, 71.0, 70.0, 70.0]) == "uubuuubb"
}

test "crossing from one bin to the next isn't a transient" {
  expect outcomes_for_flows([29.5, 30.5, 29.5, 30.5]) == "uubb"
}

test "hovering at the edge of the grid is steady, and jumping in from outside isn't" {
  expect outcomes_for_flows([99.5, 100.5, 99.5, 100.5, 99.5]) == "uobob"
  expect outcomes_for_flows([99.5, 99.5, 150.0, 99.5, 99.5, 99.5]) == "uuouub"
}

test "a faulty reading is out of range, and starts the wait again" {
  good = (30.0, 9.0)
  bad = each(
    (F64.nan(), 9.0),
    (F64.infinity(), 9.0),
    (30.0, F64.nan()),
    (30.0, 0.0),
    (30.0, 9999.0),
  )
  expect outcomes(filtering_settings(), [good, good, good, bad, good, good, good]) == "uubouub"
}

test "the output has to settle only if it has a tolerance" {
  readings = [20.0, 15.0, 12.0, 11.0, 10.5, 10.4].map(draw => (30.0, draw))
  var settings = filtering_settings()
  expect outcomes(settings, readings) == "uubbbb"
  settings.output.tolerance = 1.0
  expect outcomes(settings, readings) == "uuuuub"
}

test "a reading with the wrong number of conditions is refused" {
  var learner = Learner.new(filtering_settings())
  expect learner.add(Moment.epoch(), [1.0, 2.0], 9.0) fails WrongConditionCount {
    expected: 1,
    given: 2,
  }

  expect learner.curve.tally.total() == 0
}

test "a frozen curve doesn't change as the learner goes on" {
  var learner = Learner.new(filtering_settings())
  for second in 0..5 { _ = learner.add(Moment.from_seconds(second), [35.0], 9.0) }
  frozen = learner.freeze()
  for second in 5..9 { _ = learner.add(Moment.from_seconds(second), [35.0], 9.0) }
  expect frozen.tally == Tally { binned: 3, unsteady: 2 } and frozen.readings_in([3]) == 3
  expect learner.curve.readings_in([3]) == 7
}

test "settings that make no sense are refused" {
  good = filtering_settings()
  expect Learner.new(Settings { ..good, axes: [] }) fails :no_axes
  expect Learner.new(Settings { ..good, settle_time: -1s }) fails :settle_time
  expect Learner.new(Settings { ..good, max_gap: 0s }) fails :max_gap
  expect Learner.new(Settings { ..good, min_readings: 2 }) fails :min_readings

  for high in [1.0, 1e101, F64.nan()] {
    expect Learner.new(Settings {
      ..good,
      output: Output { ..good.output, high },
    }) fails :output_range
  }

  too_low = Output { ..good.output, low: -1e101 }
  expect Learner.new(Settings { ..good, output: too_low }) fails :output_range

  output = Output { ..good.output, tolerance: each(F64.nan(), -1.0) }
  expect Learner.new(Settings { ..good, output }) fails :output_tolerance
}

test "a bin needs 30 readings by default, and at least 2 more than there are axes" {
  good = filtering_settings()
  expect good.min_readings == 30
  axes = List.filled(each(1..=3), good.axes[0])
  expect Learner.new(Settings { ..good, axes, min_readings: axes.size + 1 }) fails :min_readings
  expect Learner.new(Settings { ..good, axes, min_readings: axes.size + 2 }) succeeds
}
