import random
import responsecurve { Learner, Outcome, Settings }
import ./helpers { settings_for }

fn new_learner(settle_time: Duration, max_gap: Duration) -> Learner {
  Learner.new(Settings { ..settings_for(["flow"]), settle_time, max_gap })
}

fn feed(edit learner: Learner, second: Int, flow: F64) -> Outcome {
  learner.add(Moment.from_seconds(second), [flow], 1.0)
}

test "a reading that arrives late doesn't hide the transient that followed it" {
  var learner = new_learner(settle_time: 1m, max_gap: 2m)
  for (second, flow) in [(890, 40.0), (910, 70.0), (990, each(70.0, F64.nan())), (900, 40.0)] {
    _ = feed(edit learner, second, flow)
  }

  expect [1000, 1059, 1060].map(second => feed(edit learner, second, 40.0))
    == [:unsteady, :unsteady, :binned]
}

data Reading { second: Int, flow: F64 }

// A reading every second, with a few jumps and faults. Some are delayed, and some are sent twice.
fn jumbled_log(seed: u64) -> List<Reading> {
  var rng = random.new(seed), deliveries = List<(Int, Reading)>()
  longest_delay = 1 + rng.below(30)
  for second in 0..200 {
    reading = Reading {
      second,
      flow: if rng.chance(0.1) { [70.0, F64.nan()][rng.below(2)] } else { 40.0 },
    }

    for _ in 0..if rng.chance(0.05) { 2 } else { 1 } {
      delay = if rng.chance(0.15) { 1 + rng.below(longest_delay) } else { 0 }
      deliveries.push((second + delay, reading))
    }
  }

  deliveries.sorted_by(each => each.0).map(each => each.1)
}

test "in whatever order readings come, the newest is never binned just after a known transient" (
  seed: u64,
  settle_steps: u8,
  starts_with_wrong_date: Bool,
) {
  settle_seconds = 1 + Int(settle_steps % 8)
  var learner = new_learner(settle_seconds * 1s, max_gap: 10s)
  if starts_with_wrong_date { _ = feed(edit learner, 9_000_000_000, 40.0) }
  log = jumbled_log(seed)
  for at, now in log {
    is_binned = feed(edit learner, now.second, now.flow) == :binned
    if is_binned and log[..at].all(each => each.second < now.second) {
      expect log[..at].all(
        each => each.second < now.second - settle_seconds or each.flow == now.flow
      )
    }
  }

  // Once they come in order again, it takes no longer than the settle time.
  outcomes = List.filled_by(settle_seconds + 1, i => feed(edit learner, 200 + i, 40.0))
  expect outcomes.last() == :binned
}
