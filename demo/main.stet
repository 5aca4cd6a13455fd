// Watches a simulated pump for a week when it's new, and for another a year later. By then it draws
// 4% more at any flow, but it mostly runs at lower flows, so its plain average has gone down.

import random
import responsecurve { Axis, Curve, Learner, Output, Settings, compare }

const seconds_in_week = 7 * 24 * 60 * 60

data Week { curve: Curve, average_draw: F64 }

// The pump is set to a new flow every 20 minutes, and logs a reading every 5 seconds.
fn watch_pump(settings: Settings, low_flow: F64, high_flow: F64, wear: F64, seed: u64) -> Week {
  var learner = Learner.new(settings), rng = random.new(seed)
  var flow = low_flow, target = low_flow, total_draw = 0.0
  for second in 0..seconds_in_week by 5 {
    if second % 1200 == 0 { target = low_flow + (high_flow - low_flow) * rng.float() }
    change = (target - flow) * 0.1
    flow += change

    // Changing speed takes extra power, which is why transients have to be left out.
    draw = (4.0 + 0.1 * flow + 0.001 * flow * flow) * (1.0 + wear)
      + 2.0 * change.abs()
      + 0.2 * rng.normal()
    total_draw += draw
    _ = learner.add(Moment.from_seconds(second), [flow + 0.1 * rng.normal()], draw)
  }

  Week { curve: learner.freeze(), average_draw: total_draw / F64(learner.curve.tally.total()) }
}

fn print_week(title: Str, week: Week) {
  tally = week.curve.tally
  Console.print("{title}: {week.average_draw.to_fixed(2)} kW on average")
  Console.print(
    "  {tally.binned} readings binned, {tally.unsteady} unsteady, {tally.out_of_range} out of range"
  )
}

fn print_baseline(baseline: Curve) {
  Console.print("The baseline")
  for flow in [62.0, 41.0, 25.0] {
    answer = match baseline.expected([flow]) {
      :known(estimate) =>
        "{estimate.output.to_fixed(3)} ± {(2.0 * estimate.standard_error).to_fixed(3)} kW"
      :not_observed => "beyond the flows that were observed"
      :too_few_readings => "too few readings"
      :out_of_range => "off the grid"
    }

    Console.print("  at flow {flow}: {answer}")
  }

  for need in baseline.needs() {
    Console.print("  {need.region} needs {need.missing} more readings")
  }
}

fn print_comparison(baseline: Curve, later: Curve) {
  comparison = compare(baseline, later)
  if comparison.shortfall is some(shortfall) {
    Console.print(
      "Under the same conditions: {shortfall.actual.to_fixed(2)} kW, up from {shortfall.expected.to_fixed(2)}"
    )
    if shortfall.fraction() is some(fraction) { Console.print("  {percent(fraction)} worse") }
  } else {
    Console.print("The two weeks have no conditions in common")
  }

  Console.print(
    "  {percent(comparison.later.share_left_out())} of the later binned readings were left out"
  )
  for bin in comparison.left_out { Console.print("  {bin.region}: {bin.reason.name}") }
}

fn percent(fraction: F64) -> Text { "{(100.0 * fraction).to_fixed(1)}%" }

fn main() {
  settings = Settings {
    axes: [Axis.even("flow", low: 30.0, high: 80.0, bins: 10, tolerance: 1.0)],
    output: Output { better: :lower },
    settle_time: 1m,
    max_gap: 15s,
  }

  new = watch_pump(settings, low_flow: 42.0, high_flow: 82.0, wear: 0.0, seed: 1)
  worn = watch_pump(settings, low_flow: 36.0, high_flow: 69.0, wear: 0.04, seed: 2)
  print_week("When new", new)
  print_week("A year later", worn)
  print_baseline(new.curve)
  print_comparison(new.curve, worn.curve)
}
