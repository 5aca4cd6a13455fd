// A grid of bins, with a count of what became of every reading.

import json { Json }
import ./bin { Bin }
import ./fit { Estimate }
import ./grid { Address, Region, all_addresses, is_on_grid, locate, region_at }
import ./noise { widen }
import ./periods { Breaks, Period }
import ./settings { Settings }

pub type Outcome = binned | unsteady | out_of_range

pub data Tally { binned: Size = 0, unsteady: Size = 0, out_of_range: Size = 0 }

pub fn Tally.total(self) -> Int { @binned + @unsteady + @out_of_range }

// Only the bins that have a reading are stored. Nothing outside this package can change a Curve.
pub type Curve {
  pub readonly settings: Settings,
  pub readonly tally: Tally,
  internal readonly bins: Map<Address, Bin>,
}
  claim @settings.problem() is none
  claim @tally.binned == @bins.values().sum(bin => bin.count())

internal fn Curve.empty(settings: Settings) -> Curve {
  proved require settings.problem() is none

  Curve { settings, tally: Tally {}, bins: Map() }
}

internal fn Curve.count_unsteady(edit self) { @tally.unsteady += 1 }

internal fn Curve.count_out_of_range(edit self) { @tally.out_of_range += 1 }

internal fn Curve.fold_in(edit self, address: Address, point: [F64]) {
  if edit @bins.get(address) is some(bin) {
    bin.add(@tally.binned, point)
  } else {
    @bins[address] = Bin.new(@tally.binned, point)
  }

  @tally.binned += 1
}

// Takes in every reading of a curve that has the same settings, and came after this one.
internal fn Curve.join(edit self, later: Curve) {
  spec before = old self

  claim identical(@settings, before.settings)
  claim @tally.binned == before.tally.binned + later.tally.binned
    and @tally.unsteady == before.tally.unsteady + later.tally.unsteady
    and @tally.out_of_range == before.tally.out_of_range + later.tally.out_of_range
  claim every address: Address {
    @readings_in(address) == before.readings_in(address) + later.readings_in(address)
  }

  claim every address: Address {
    is_pooled(@bins.get(address), before.bins.get(address), later.bins.get(address))
  }

  offset = @tally.binned
  var periods = List<Period>()
  for _, bin in later.bins { periods.append(bin.all_periods()) }
  breaks = Breaks.new(periods, later.tally.binned)
  for done in 0..later.bins.size {
    invariant identical(@settings, before.settings)
    invariant @tally.unsteady == before.tally.unsteady
    invariant @tally.out_of_range == before.tally.out_of_range
    invariant @tally.binned == offset + later.bins.values()[..done].sum(bin => bin.count())
    invariant every address: Address {
      if later.bins.position(address) is some(at) and at < done {
        is_pooled(@bins.get(address), before.bins.get(address), later.bins.get(address))
      } else {
        identical(@bins.get(address), before.bins.get(address))
      }
    }

    @fold_in_bin(later.bins.key_at(done), later.bins.value_at(done).delayed(offset, breaks))
  }

  @tally.unsteady += later.tally.unsteady
  @tally.out_of_range += later.tally.out_of_range
}

// Whether a bin has just the count and the ranges of two others, either of which may be missing.
internal spec fn is_pooled(pooled: Bin?, earlier: Bin?, later: Bin?) -> Bool {
  bin = pooled else return earlier is none and later is none
  if bin.count() != (earlier?.count() else 0) + (later?.count() else 0) { return false }
  one = earlier else return later is some(only) and identical(bin.seen, only.seen)
  other = later else return identical(bin.seen, one.seen)
  bin.seen.size == one.seen.size
    and bin.seen.size == other.seen.size
    and every i, span in bin.seen { span.is_hull_of(one.seen[i], other.seen[i]) }
}

fn Curve.fold_in_bin(edit self, address: Address, take later: Bin) {
  claim identical(@settings, old @settings)
  claim @tally.binned == old @tally.binned + (old later).count()
    and @tally.unsteady == old @tally.unsteady
    and @tally.out_of_range == old @tally.out_of_range
  claim is_pooled(@bins.get(address), (old @bins).get(address), old later)
  claim every other: Address {
    other == address or identical(@bins.get(other), (old @bins).get(other))
  }

  count = later.count()
  if edit @bins.get(address) is some(bin) { bin.join(later) } else { @bins[address] = later }
  @tally.binned += count
}

internal fn Curve.readings_in(self, address: Address) -> Int { @bins.get(address)?.count() else 0 }

// Returns the bin if it has enough evidence to be used.
internal fn Curve.usable_bin(self, address: Address) -> read Bin? {
  bin = try @bins.get(address)
  if bin.count() >= @settings.min_readings { bin } else { none }
}

// Returns a bin that a comparison with this curve has used.
internal fn Curve.compared_bin(self, address: Address) -> read Bin {
  @bins.get(address) else panic("a compared bin is on both sides")
}

// `not_observed` means that the bin has enough readings, but these conditions lie beyond them, or
// away from their only set point.
pub type Expectation = known(Estimate) | out_of_range | too_few_readings | not_observed

// Returns the typical output under these conditions, or the reason that it isn't known.
pub fn Curve.expected(self, conditions: [F64]) -> Expectation fails WrongConditionCount {
  claim fails == (conditions.size != @settings.axes.size)
  claim if succeeds and result is :known(_) {
    locate(@settings.axes, conditions) is some(address)
      and @bins.get(address) is some(bin)
      and bin.count() >= @settings.min_readings
      and bin.spans(conditions)
      and bin.surrounds(conditions)
      and not bin.is_off_set_point(@settings.axes, conditions)
  }

  // Bin.estimate knows nothing of noise, which can only refuse its answer or make it less certain.
  claim if succeeds and result is :known(estimate) {
    locate(@settings.axes, conditions) is some(address)
      and @bins.get(address)?.estimate(conditions) is some(plain)
      and identical(estimate.output, plain.output)
      and not (estimate.standard_error < plain.standard_error)
  }

  claim if succeeds and locate(@settings.axes, conditions) is some(address) {
    result is not :out_of_range
      and (result is :too_few_readings) == (@readings_in(address) < @settings.min_readings)
  }

  @check_condition_count(conditions)
  address = locate(@settings.axes, conditions) else return :out_of_range
  @expected_in(address, conditions)
}

// The conditions have to be in the bin at this address.
fn Curve.expected_in(self, address: Address, conditions: [F64]) -> Expectation {
  bin = @usable_bin(address) else return :too_few_readings
  if bin.is_off_set_point(@settings.axes, conditions) { return :not_observed }
  estimate = bin.estimate(conditions) else return :not_observed
  :known(widen(estimate, bin.blurs(@settings.axes, conditions)))
}

// One bin of a curve's table. `center` has a value for each axis, and `expected` is what the curve
// says there, which is never `out_of_range`.
pub data Row { region: Region, readings: Int, center: List<F64>, expected: Expectation }

// Lists the curve as a table, with a row for each bin that has a reading, in the grid's order. The
// curve isn't extended to reach a center, so a full bin's row can still be `not_observed`.
pub fn Curve.rows(self) -> List<Row> {
  claim result.sum(row => row.readings) == @tally.binned
  claim every j in 0..result.size {
    every i in 0..j { result[i].region.address < result[j].region.address }
  }

  claim every address: Address {
    (@readings_in(address) > 0) == any row in result { row.region.address == address }
  }

  claim every row in result {
    @is_true_row(row) and row.region.has_edges_of(@settings.axes)
  }

  addresses = @bins.keys().sorted()
  proof covers_each_bin_once(self, addresses)
  addresses.map(address => @row_at(address))
}

proof fn covers_each_bin_once(curve: Curve, addresses: [Address]) {
  spec keys = curve.bins.keys()

  require identical(addresses, keys.sorted())

  claim addresses.sum(address => curve.readings_in(address)) == curve.tally.binned
  claim every j in 0..addresses.size {
    every i in 0..j { addresses[i] < addresses[j] }
  }

  permutation_distinct(addresses, keys, address => address)
  permutation_sum(addresses, keys, address => curve.readings_in(address))
  prove keys.map(address => curve.readings_in(address))
    == curve.bins.values().map(bin => bin.count())
  prove keys.sum(address => curve.readings_in(address)) == curve.tally.binned
}

// Whether a row has its bin's count, and an output only where that bin has the evidence for one.
spec fn Curve.is_true_row(self, row: Row) -> Bool {
  bin = @bins.get(row.region.address) else return false
  row.readings == bin.count() and match row.expected {
    :known(estimate) => row.readings >= @settings.min_readings
      and bin.spans(row.center)
      and bin.surrounds(row.center)
      and not bin.is_off_set_point(@settings.axes, row.center)
      and bin.estimate(row.center) is some(plain)
      and identical(estimate.output, plain.output)
      and not (estimate.standard_error < plain.standard_error)
    :not_observed => row.readings >= @settings.min_readings
    :too_few_readings => row.readings < @settings.min_readings
    :out_of_range => false
  }
}

fn Curve.row_at(self, address: Address) -> Row {
  claim result.region.address == address and result.readings == @readings_in(address)
  claim if @bins.has(address) { @is_true_row(result) }
  claim result.region.has_edges_of(@settings.axes)

  region = region_at(@settings.axes, address)
  center = region.intervals.map(interval => interval.center())
  expected = @expected_in(address, center)
  Row { region, readings: @readings_in(address), center, expected }
}

// A bin that has `readings` steady readings, and can't be used until it has `missing` more.
pub data Need { region: Region, readings: Int, missing: Int }

// Lists the bins that need more data, in the grid's order. That visits the whole grid, so if it's
// vast, leave out the empty bins, and the work depends only on the data.
pub fn Curve.needs(self, includes_empty: Bool = true) -> List<Need> {
  claim every need in result {
    need.readings == @readings_in(need.region.address)
      and need.missing > 0
      and need.readings + need.missing == @settings.min_readings
  }

  claim every address: Address {
    if is_on_grid(@settings.axes, address)
        and @usable_bin(address) is none
        and (includes_empty or @bins.has(address)) {
      any need in result { need.region.address == address }
    }
  }

  addresses = if includes_empty { all_addresses(@settings.axes) } else { @bins.keys().sorted() }
  var needs = List<Need>()
  for address in addresses {
    readings = @readings_in(address)
    missing = @settings.min_readings - readings
    if missing > 0 {
      needs.push(Need { region: region_at(@settings.axes, address), readings, missing })
    }
  }

  needs
}

// A reading or a query didn't have one condition for each axis.
pub data WrongConditionCount { expected: Int, given: Int }

WrongConditionCount is Shown {
  fn text(self) -> Text {
    "expected {@expected.with_noun("condition", "conditions")}, but got {@given}"
  }
}

internal fn Curve.check_condition_count(self, conditions: [F64]) fails WrongConditionCount {
  expected = @settings.axes.size
  if conditions.size != expected {
    fail WrongConditionCount { expected, given: conditions.size }
  }
}

// This line isn't public, so that every curve that's read goes through from_json's checks.
Curve is Json { is_saved = true }

pub data InvalidCurve { reason: Text }

InvalidCurve is Shown {
  fn text(self) -> Text { "can't read the curve: {@reason}" }
}

// Returns the whole curve as text, so that a baseline can be kept for as long as the machine is.
pub fn Curve.to_json(self) -> Text { json.encode(self) }

pub fn Curve.from_json(source: [u8]) -> Curve fails InvalidCurve {
  claim if succeeds {
    every _, bin in result.bins { bin.has_possible_averages() }
  }

  var curve = json.decode_saved<Curve>(source) catch e { fail InvalidCurve { reason: "{e}" } }
  for address, bin in curve.bins {
    if not bin.is_sound(curve.settings.axes, address, curve.tally.binned) {
      fail InvalidCurve { reason: "the bin at {address} is damaged" }
    }
  }

  for _, edit bin in curve.bins { bin.supply_outline() }
  curve
}
