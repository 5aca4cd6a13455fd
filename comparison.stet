// Measures a later curve against a baseline, bin by bin, under one mix of conditions.

import math
import ./curve { Curve, Tally }
import ./grid { Address, Region, region_at }
import ./noise { Errors }
import ./periods { Pulls, period_length }
import ./settings { Direction }

// Which curve's conditions both are measured under. The later one's says what was really lost, and
// the baseline's keeps each bin's terms the same from one period to the next.
pub type Mix = later | baseline

// `shortfall` is none if no bin could be compared. Each bin that has a reading on either side is in
// one of the two lists, which are in the grid's order.
pub data Comparison {
  shortfall: Shortfall?,
  baseline: Coverage,
  later: Coverage,
  compared: List<ComparedBin>,
  left_out: List<LeftOutBin>,
}

// `expected` is the baseline's output and `actual` is the later one's. `amount` is the difference,
// which is positive if performance has got worse, and `standard_error` is its uncertainty.
pub data Shortfall { expected: F64, actual: F64, amount: F64, standard_error: F64 }

// Returns the amount as a fraction of what was expected, or none if that's too near zero.
pub fn Shortfall.fraction(self) -> F64? {
  fraction = @amount / @expected.abs()
  if fraction.is_finite() { fraction } else { none }
}

// How many of one curve's binned readings were in bins that were compared, and how many weren't.
pub data Coverage { tally: Tally, compared: Int, left_out: Int }

// The share of the binned readings that was left out. It's 1 if nothing was compared.
pub fn Coverage.share_left_out(self) -> F64 { @share_not_compared(@tally.binned) }

// The share of all readings that wasn't compared, including those that never reached a bin.
pub fn Coverage.share_unused(self) -> F64 { @share_not_compared(@tally.total()) }

fn Coverage.share_not_compared(self, total: Int) -> F64 {
  if @compared == 0 { 1.0 } else { F64(total - @compared) / F64(total) }
}

// Both curves are read at `conditions`, which are the bin's average in the chosen mix. `weight` is
// its number of readings in that mix.
pub data ComparedBin { region: Region, conditions: List<F64>, weight: Int, shortfall: Shortfall }

pub data LeftOutBin { region: Region, reason: Exclusion }

// A thin side has too few readings. With `different_conditions` both have enough, but the chosen
// mix's average lies beyond what the other curve observed, or away from its only set point.
pub type Exclusion = thin_baseline | thin_later | thin_both | different_conditions

// Curves that were binned or filtered differently would differ even if the machine hadn't changed.
pub data DifferentSettings {}

DifferentSettings is Shown {
  fn text(self) -> Text {
    "curves can only be compared if they were learned with the same settings"
  }
}

pub fn compare(baseline: Curve, later: Curve, mix: Mix) -> Comparison fails DifferentSettings {
  claim fails == not baseline.settings.agrees_with(later.settings)

  // A bin is compared only if both sides have enough readings, and have observed its conditions.
  claim if succeeds {
    every entry in result.compared { is_supported(entry, baseline) and is_supported(entry, later) }
  }

  // Each bin is compared under the chosen mix, or is left out for a reason that fits its counts.
  claim if succeeds {
    every entry in result.compared { is_measured(entry, baseline, later, mix) }
  }

  claim if succeeds {
    every entry in result.left_out {
      is_justified(entry.reason, entry.region.address, baseline, later)
    }
  }

  claim if succeeds { (result.shortfall is none) == result.compared.is_empty() }
  claim if succeeds {
    accounts_for(result, result.baseline, baseline) and accounts_for(result, result.later, later)
  }

  if not baseline.settings.matches(later.settings) { fail DifferentSettings {} }

  var measured = List<Measurement>(), left_out = List<LeftOutBin>()
  addresses = addresses_in_either(baseline, later)
  for done, address in addresses {
    invariant every each in measured {
      is_supported(each.bin, baseline) and is_supported(each.bin, later)
    }

    invariant every each in measured { is_measured(each.bin, baseline, later, mix) }
    invariant every entry in left_out {
      is_justified(entry.reason, entry.region.address, baseline, later)
    }

    invariant readings_measured(measured, baseline) + readings_left_out(left_out, baseline)
      == addresses[..done].sum(each => baseline.readings_in(each))
    invariant readings_measured(measured, later) + readings_left_out(left_out, later)
      == addresses[..done].sum(each => later.readings_in(each))

    match compare_bin(baseline, later, address, mix) {
      :measured(measurement) => measured.push(measurement)
      :left_out(reason) =>
        left_out.push(LeftOutBin { region: region_at(baseline.settings.axes, address), reason })
    }
  }

  shortfall = overall_shortfall(measured, baseline, later)
  compared = without_errors(measured)
  proof covers_every_reading(addresses, baseline)
  proof covers_every_reading(addresses, later)
  Comparison {
    shortfall,
    baseline: coverage_of(baseline, compared, bin => bin.region),
    later: coverage_of(later, compared, bin => bin.region),
    compared,
    left_out,
  }
}

// Returns the shortfall under the baseline's mix over just these bins, each of which has to be one
// that `compare` uses. It's none if there are no bins.
pub fn shortfall_over(regions: [Region], baseline: Curve, later: Curve) -> Shortfall? {
  claim (result is none) == regions.is_empty()
  claim last overall_shortfall returned mean and identical(result, mean)
  claim before overall_shortfall(measured, _, _) {
    are_on_baseline_terms(measured, regions, baseline, later)
  }

  var measured = List<Measurement>()
  for region in regions {
    :measured(measurement) = compare_bin(baseline, later, region.address, :baseline)
      else panic("the bin has been compared before")
    measured.push(measurement)
  }

  overall_shortfall(measured, baseline, later)
}

fn addresses_in_either(baseline: Curve, later: Curve) -> List<Address> {
  claim has_no_repeats(result)
  claim every address: Address {
    result.has(address) == (baseline.bins.has(address) or later.bins.has(address))
  }

  Set.of(baseline.bins.keys() + later.bins.keys()).keys().sorted()
}

// A compared bin, and the parts of its standard error, which add up over bins in different ways.
data Measurement { bin: ComparedBin, errors: Errors }

// This moves the bins, where `map` would copy each one's lists.
fn without_errors(take measured: List<Measurement>) -> List<ComparedBin> {
  claim identical(result, (old measured).map(each => each.bin))

  var bins = List<ComparedBin>()
  bins.reserve(measured.size)
  for each in take measured { bins.push(each.bin) }
  bins
}

type BinOutcome = measured(Measurement) | left_out(Exclusion)

fn compare_bin(baseline: Curve, later: Curve, address: Address, mix: Mix) -> BinOutcome {
  claim if result is :measured(Measurement { bin: entry, .. }) {
    entry.region.address == address and is_supported(entry, baseline) and is_supported(entry, later)
  }

  claim if result is :measured(Measurement { bin: entry, .. }) {
    is_measured(entry, baseline, later, mix)
  }

  claim if result is :left_out(reason) { is_justified(reason, address, baseline, later) }

  // Each output is its own curve's estimate, under the conditions that are reported.
  claim if result is :measured(Measurement { bin: entry, .. }) {
    baseline.bins.get(address)?.estimate(entry.conditions) is some(expected)
      and later.bins.get(address)?.estimate(entry.conditions) is some(actual)
      and identical(entry.shortfall.expected, expected.output)
      and identical(entry.shortfall.actual, actual.output)
  }

  // The curve whose mix isn't used has to have been at that set point, if it has had only one.
  claim if result is :measured(Measurement { bin: entry, .. }) {
    (if mix == :later { baseline } else { later }).bins.get(address) is some(bin)
      and not bin.is_off_set_point(baseline.settings.axes, entry.conditions)
  }

  before = baseline.usable_bin(address) else return :left_out(
    if later.usable_bin(address) is none { :thin_both } else { :thin_baseline }
  )

  after = later.usable_bin(address) else return :left_out(:thin_later)
  chosen = if mix == :later { after } else { before }
  conditions = chosen.mean_conditions()
  other = if mix == :later { before } else { after }
  axes = baseline.settings.axes
  if other.is_off_set_point(axes, conditions) { return :left_out(:different_conditions) }

  expected = before.estimate(conditions) else return :left_out(:different_conditions)
  actual = after.estimate(conditions) else return :left_out(:different_conditions)
  var errors = Errors { random: expected.standard_error.hypot(actual.standard_error) }
  errors.add_blurs(before.blurs(axes, conditions), after.blurs(axes, conditions))
  bin = ComparedBin {
    region: region_at(axes, address),
    conditions,
    weight: chosen.count(),
    shortfall: shortfall_between(
      expected.output, actual.output, errors, baseline.settings.output.better,
    ),
  }

  :measured(Measurement { bin, errors })
}

fn shortfall_between(expected: F64, actual: F64, errors: Errors, better: Direction) -> Shortfall {
  amount = match better {
    :higher => expected - actual
    :lower => actual - expected
  }

  Shortfall { expected, actual, amount, standard_error: errors.standard_error() }
}

// The weighted mean of the bins.
fn overall_shortfall(measured: [Measurement], baseline: Curve, later: Curve) -> Shortfall? {
  if measured.is_empty() { return none }
  total = math.sum_of(measured, each => F64(each.bin.weight))
  var sum = Shortfall { expected: 0.0, actual: 0.0, amount: 0.0, standard_error: 0.0 }
  var overall = Errors {}
  for Measurement { bin, errors } in measured {
    share = F64(bin.weight) / total
    sum.expected += share * bin.shortfall.expected
    sum.actual += share * bin.shortfall.actual
    sum.amount += share * bin.shortfall.amount
    overall.random = overall.random.hypot(share * errors.random)
    overall.flattening += share * errors.flattening
  }

  // That takes the bins to err independently, but those that are visited in turn may err together.
  shared = pulls_on(baseline, measured, total)
    .standard_error()
    .hypot(pulls_on(later, measured, total).standard_error())
  overall.random = max(overall.random, shared)
  Shortfall { ..sum, standard_error: overall.standard_error() }
}

// How far each of a curve's periods moved its output, over all of these bins.
fn pulls_on(curve: Curve, measured: [Measurement], total_weight: F64) -> Pulls {
  length = period_length(curve.tally.binned)
  var pulls = Pulls {}
  for Measurement { bin: entry, .. } in measured {
    bin = curve.compared_bin(entry.region.address)
    pulls.add(bin.pulls(entry.conditions, length), F64(entry.weight) / total_weight)
  }

  pulls
}

// Counts the curve's readings inside these bins and outside them.
pub fn coverage_of<T>(curve: Curve, bins: [T], region_of: fn(T) -> read Region) -> Coverage {
  compared = bins.sum(bin => curve.readings_in(region_of(bin).address))
  Coverage { tally: curve.tally, compared, left_out: curve.tally.binned - compared }
}

// The rest is only for the claims, and is never compiled.

// The bin has enough readings, and has observed the conditions, each alone and in combination.
spec fn is_supported(entry: ComparedBin, curve: Curve) -> Bool {
  curve.bins.get(entry.region.address) is some(bin)
    and bin.count() >= curve.settings.min_readings
    and bin.spans(entry.conditions)
    and bin.surrounds(entry.conditions)
}

// The weight and the conditions are the chosen curve's, and a positive amount means worse.
spec fn is_measured(entry: ComparedBin, baseline: Curve, later: Curve, mix: Mix) -> Bool {
  chosen = match mix {
    :baseline => baseline
    :later => later
  }

  shortfall = entry.shortfall
  chosen.bins.get(entry.region.address) is some(bin)
    and entry.weight == bin.count()
    and bin.has_mean(entry.conditions)
    and identical(shortfall.amount, match baseline.settings.output.better {
      :higher => shortfall.expected - shortfall.actual
      :lower => shortfall.actual - shortfall.expected
    })
}

// There's one entry for each region, whose conditions and weight depend on the baseline alone.
spec fn are_on_baseline_terms(
  measured: [Measurement],
  regions: [Region],
  baseline: Curve,
  later: Curve,
) -> Bool {
  measured.size == regions.size and every i, each in measured {
    each.bin.region.address == regions[i].address
      and is_measured(each.bin, baseline, later, :baseline)
      and is_supported(each.bin, baseline)
      and is_supported(each.bin, later)
  }
}

spec fn is_justified(reason: Exclusion, address: Address, baseline: Curve, later: Curve) -> Bool {
  is_baseline_thin = baseline.readings_in(address) < baseline.settings.min_readings
  is_later_thin = later.readings_in(address) < later.settings.min_readings
  match reason {
    :thin_baseline => is_baseline_thin and not is_later_thin
    :thin_later => is_later_thin and not is_baseline_thin
    :thin_both => is_baseline_thin and is_later_thin
    :different_conditions => not is_baseline_thin and not is_later_thin
  }
}

// The counts are those of the two lists, and between them they have each binned reading.
spec fn accounts_for(comparison: Comparison, coverage: Coverage, curve: Curve) -> Bool {
  coverage.tally == curve.tally
    and coverage.compared == readings_compared(comparison.compared, curve)
    and coverage.left_out == readings_left_out(comparison.left_out, curve)
    and coverage.compared + coverage.left_out == curve.tally.binned
}

spec fn readings_compared(bins: [ComparedBin], curve: Curve) -> Int {
  bins.sum(bin => curve.readings_in(bin.region.address))
}

spec fn readings_measured(measured: [Measurement], curve: Curve) -> Int {
  measured.sum(each => curve.readings_in(each.bin.region.address))
}

spec fn readings_left_out(bins: [LeftOutBin], curve: Curve) -> Int {
  bins.sum(bin => curve.readings_in(bin.region.address))
}

spec fn has_no_repeats(addresses: [Address]) -> Bool {
  every address: Address { addresses.count_of(address) <= 1 }
}

proof fn covers_every_reading(addresses: [Address], curve: Curve) {
  require has_no_repeats(addresses), every address, _ in curve.bins { addresses.has(address) }

  claim addresses.sum(address => curve.readings_in(address)) == curve.tally.binned

  spec keys = curve.bins.keys()
  spec visited = addresses.filter(address => curve.bins.has(address))
  prove addresses.sum(address => curve.readings_in(address))
    == visited.sum(address => curve.readings_in(address))
  prove every address: Address {
    keys.count_of(address) == if curve.bins.has(address) { 1 } else { 0 }
  }

  prove every address: Address {
    visited.count_of(address) == if curve.bins.has(address) { 1 } else { 0 }
  }

  permutation_sum(visited, keys, address => curve.readings_in(address))
  prove keys.map(address => curve.readings_in(address))
    == curve.bins.values().map(bin => bin.count())
  prove keys.sum(address => curve.readings_in(address)) == curve.tally.binned
}
