import responsecurve { Learner, Outcome, Settings }
import ./helpers { settings_for }

fn new_learner(settle_time: Duration, max_gap: Duration) -> Learner {
  Learner.new(Settings { ..settings_for(["flow"]), settle_time, max_gap })
}

fn feed(edit learner: Learner, second: Int, flow: F64) -> Outcome {
  learner.add(Moment.from_seconds(second), [flow], 1.0)
}

test "a reading that arrives late doesn't hide the transient that followed it" {
  var learner = new_learner(settle_time: 1m, max_gap: 2m)
  for (second, flow) in [(890, 40.0), (910, 70.0), (990, each(70.0, F64.nan())), (900, 40.0)] {
    _ = feed(edit learner, second, flow)
  }

  expect [1000, 1059, 1060].map(second => feed(edit learner, second, 40.0))
    == [:unsteady, :unsteady, :binned]
}
