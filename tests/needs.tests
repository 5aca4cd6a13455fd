import responsecurve { Axis, Need, Settings }
import ./helpers { learn, settings_for }

fn described(needs: [Need]) -> List<Text> {
  needs.map(need => "{need.region}: has {need.readings}, needs {need.missing}")
}

test "thin and empty bins are listed in order, with what they lack" {
  axes = [Axis.new("flow", [0.0, 10.0, 25.0], 1.0), Axis.new("head", [0.0, 0.5, 1.0], 1.0)]
  full: List<F64> = [5.0, 0.7, 1.0]
  thin: List<F64> = [20.0, 0.7, 1.0]
  curve = learn(Settings { ..settings_for([]), axes }, [
    thin,
    full,
    thin,
    full,
    full,
    thin,
    full,
    [5.0, 0.1, 1.0],
  ])
  expect described(curve.needs()) == [
    "flow 0 to 10, head 0 to 0.5: has 1, needs 3",
    "flow 10 to 25, head 0 to 0.5: has 0, needs 4",
    "flow 10 to 25, head 0.5 to 1: has 3, needs 1",
  ]

  expect curve.needs(includes_empty: false).map(need => need.region.address) == [[0, 0], [1, 1]]
}

test "a new curve needs every bin" {
  expect learn(settings_for(["flow", "head"]), []).needs().size == 100
}

test "a vast grid costs only as much as its data" {
  settings = settings_for(List.filled(30, "x"[..]), min_readings: 40)
  curve = learn(settings, [List.filled(31, 55.0)])
  expect curve.needs(includes_empty: false).map(need => need.missing) == [39]
}

test "a setting that's on a bin's lower edge fills that bin" {
  axes = [Axis.even("load", 0.0, 1.2, bins: 12, tolerance: 0.0)]
  points: List<List<F64>> = List.filled_by(48, i => [F64(i % 12) / 10.0, 1.0])
  expect described(learn(Settings { ..settings_for([]), axes }, points).needs()) == []
}
