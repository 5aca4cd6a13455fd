// Follows the shortfall of many later curves, all on the same terms.
//
// Comparing them one by one wouldn't do. Each would use its own bins, so a change in demand would
// look like a change in wear.

import math
import ./comparison { Comparison, LeftOutBin, Shortfall, compare, coverage_of, shortfall_over }
import ./curve { Curve }
import ./grid { Region }
import ./noise { flattening_of_sum }
import ./rate { Rate, Sample, Verdict, days_between, rate_of }

pub data TimedCurve { time: Moment, curve: Curve }

// `bins` are those compared for every curve that isn't skipped, in the grid's order. There's an
// entry for each curve, and a rate if at least three of them have a shortfall.
pub data Trend {
  bins: List<Region>,
  baseline_share_left_out: F64,
  entries: List<TrendEntry>,
  rate: Rate?,
  verdict: Verdict,
}

// The shortfall is over the trend's bins, and the share is of this curve's binned readings that lie
// outside those. `left_out` is from its own comparison, so it says what this curve lacks.
pub data TrendEntry {
  time: Moment,
  is_skipped: Bool,
  shortfall: Shortfall?,
  share_left_out: F64,
  left_out: List<LeftOutBin>,
}

// A number is the index of the first later curve that's at fault.
pub type InvalidTrend = no_curves | time_not_rising(Int) | invalid_limit | different_settings(Int)

InvalidTrend is Shown {
  fn text(self) -> Text {
    match self {
      :no_curves => "a trend needs at least one later curve"
      :time_not_rising(i) => "the curve at index {i} needs a later time than the one before"
      :invalid_limit => "max_share_left_out and min_share_moved each have to be from 0 to 1"
      :different_settings(i) => "the curve at index {i} doesn't have the baseline's settings"
    }
  }
}

pub fn follow(
  baseline: Curve,
  later: [TimedCurve],
  max_share_left_out: F64,
  min_share_moved: F64,
) -> Trend fails InvalidTrend {
  claim succeeds
    == (later.size > 0
      and 0.0 <= max_share_left_out <= 1.0
      and 0.0 <= min_share_moved <= 1.0
      and (every i in 1..later.size { later[i - 1].time < later[i].time })
      and every timed in later { baseline.settings.agrees_with(timed.curve.settings) })

  claim if succeeds {
    result.entries.size == later.size
      and every i, entry in result.entries { entry.time == later[i].time }
  }

  // Every shortfall is measured over the one list of bins, on the baseline's terms.
  claim if succeeds {
    every i, entry in result.entries {
      if not entry.is_skipped {
        identical(entry.shortfall, shortfall_over(result.bins, baseline, later[i].curve))
      }
    }
  }

  claim if succeeds {
    every entry in result.entries {
      if entry.is_skipped or result.bins.is_empty() {
        entry.shortfall is none and entry.share_left_out == 1.0
      } else {
        entry.shortfall is not none
      }
    }
  }

  claim if succeeds and result.bins.is_empty() { result.baseline_share_left_out == 1.0 }

  // Fewer than three shortfalls never give a rate or a verdict.
  claim if succeeds {
    (result.rate is none) == (result.entries.count(entry => entry.shortfall is not none) < 3)
      and (result.rate is not none or result.verdict == :unclear)
  }

  // Nor does a line that hardly moves, however straight it is.
  claim if succeeds and result.verdict != :unclear {
    result.rate is some(rate) and moves_by_over(min_share_moved, rate, result.entries)
  }

  if later.is_empty() { fail :no_curves }
  for i in 1..later.size {
    if later[i].time <= later[i - 1].time { fail :time_not_rising(i) }
  }

  if not (0.0 <= max_share_left_out <= 1.0 and 0.0 <= min_share_moved <= 1.0) {
    fail :invalid_limit
  }

  // Only one comparison is held at a time, so the shared bins are measured in a second pass.
  var entries = List<TrendEntry>(), shared: List<Region>? = none
  for i, timed in later {
    invariant every earlier in later[..i] { baseline.settings.agrees_with(earlier.curve.settings) }
    invariant entries.size == i and every k, entry in entries {
      entry.time == later[k].time and entry.shortfall is none and entry.share_left_out == 1.0
    }

    own = compare(baseline, timed.curve, :baseline) catch _ { fail :different_settings(i) }
    is_skipped = own.compared.is_empty() or own.baseline.share_left_out() > max_share_left_out
    if not is_skipped { shared = also_compared(shared, own) }
    entries.push(TrendEntry {
      time: timed.time,
      is_skipped,
      shortfall: none,
      share_left_out: 1.0,
      left_out: own.left_out,
    })
  }

  bins = shared else []
  for i, edit entry in entries {
    if entry.is_skipped { continue }
    entry.shortfall = shortfall_over(bins, baseline, later[i].curve)
    entry.share_left_out = share_outside(bins, later[i].curve)
  }

  rate = rate_over(bins, entries, baseline, later)
  verdict = if rate is some(found) { verdict_on(found, entries, min_share_moved) } else { :unclear }
  Trend { bins, baseline_share_left_out: share_outside(bins, baseline), entries, rate, verdict }
}

// Returns the bins of this comparison that all the earlier ones shared, if there were any of those.
fn also_compared(shared: List<Region>?, comparison: Comparison) -> List<Region> {
  earlier = shared else return comparison.compared.map(bin => bin.region)
  addresses = Set.of(comparison.compared.map(bin => bin.region.address))
  earlier.filter(region => addresses.has(region.address))
}

fn share_outside(bins: [Region], curve: Curve) -> F64 {
  coverage_of(curve, bins, region => region).share_left_out()
}

// Returns the rate of the entries that have a shortfall over these bins.
fn rate_over(bins: [Region], entries: [TrendEntry], baseline: Curve, later: [TimedCurve]) -> Rate? {
  claim (result is none) == (entries.count(entry => entry.shortfall is not none) < 3)

  var samples = List<Sample>(), curves = List<read Curve>()
  for done, entry in entries {
    invariant samples.size == entries[..done].count(each => each.shortfall is not none)

    shortfall = entry.shortfall else continue
    samples.push(Sample { time: entry.time, amount: shortfall.amount })
    curves.push(later[done].curve)
  }

  rate_of(samples, weights => rate_from_noise(bins, baseline, curves, weights))
}

// Judges the entries' rate, over the time from their first shortfall to their last.
fn verdict_on(rate: Rate, entries: [TrendEntry], min_share_moved: F64) -> Verdict {
  claim result == :unclear or moves_by_over(min_share_moved, rate, entries)

  first = entries.first_where(entry => entry.shortfall is not none) else panic("there's a rate")
  last = entries.last_where(entry => entry.shortfall is not none) else panic("there's a rate")

  // Every shortfall is on the baseline's terms, so they all have the same expected output.
  expected = last.shortfall?.expected else panic("it was chosen for its shortfall")
  rate.verdict(days_between(first.time, last.time), expected, min_share_moved)
}

// The rate that the sensors' noise could cause. It flattens each curve's slopes, so a shortfall's
// error follows demand, and if that drifts, their scatter around a line doesn't show it.
fn rate_from_noise(bins: [Region], baseline: Curve, curves: [read Curve], weights: [F64]) -> F64 {
  axes = baseline.settings.axes
  total = bins.sum(region => baseline.readings_in(region.address))
  math.sum_of(bins, region => {
    before = baseline.compared_bin(region.address)
    conditions = before.mean_conditions()
    blurs = curves.map(curve => curve.compared_bin(region.address).blurs(axes, conditions))

    // The baseline's own error is in every shortfall alike, but only it may show the slopes.
    F64(before.count()) / F64(total)
      * flattening_of_sum(blurs + [before.blurs(axes, conditions)], weights + [0.0])
  })
}

// Whether the line moves by more than this share of the expected output's size, from the first
// shortfall to the last.
spec fn moves_by_over(share: F64, rate: Rate, entries: [TrendEntry]) -> Bool {
  first = entries.first_where(entry => entry.shortfall is not none) else return false
  last = entries.last_where(entry => entry.shortfall is not none) else return false
  days = (last.time - first.time).float_seconds() / 86_400.0
  last.shortfall is some(shortfall)
    and (rate.per_day * days).abs() > share * shortfall.expected.abs()
}
