// A grid of bins, with a count of what became of every reading.

import ./bin { Bin }
import ./grid { Address }
import ./settings { Settings }

pub type Outcome = binned | unsteady | out_of_range

pub data Tally { binned: Size = 0, unsteady: Size = 0, out_of_range: Size = 0 }

pub fn Tally.total(self) -> Int { @binned + @unsteady + @out_of_range }

// Only the bins that have a reading are stored. Nothing outside this package can change a Curve.
pub type Curve {
  pub readonly settings: Settings,
  pub readonly tally: Tally,
  internal readonly bins: Map<Address, Bin>,
}
  claim @settings.problem() is none
  claim @tally.binned == @bins.values().sum(bin => bin.count)

internal fn Curve.empty(settings: Settings) -> Curve {
  proved require settings.problem() is none

  Curve { settings, tally: Tally {}, bins: Map() }
}

internal fn Curve.count_unsteady(edit self) { @tally.unsteady += 1 }

internal fn Curve.count_out_of_range(edit self) { @tally.out_of_range += 1 }

internal fn Curve.fold_in(edit self, address: Address, conditions: [F64]) {
  if edit @bins.get(address) is some(bin) {
    bin.add(conditions)
  } else {
    @bins[address] = Bin.new(conditions)
  }

  @tally.binned += 1
}

internal fn Curve.readings_in(self, address: Address) -> Int { @bins.get(address)?.count else 0 }

// A reading or a query didn't have one condition for each axis.
pub data WrongConditionCount { expected: Int, given: Int }

WrongConditionCount is Shown {
  fn text(self) -> Text {
    "expected {@expected.with_noun("condition", "conditions")}, but got {@given}"
  }
}

internal fn Curve.check_condition_count(self, conditions: [F64]) fails WrongConditionCount {
  expected = @settings.axes.size
  if conditions.size != expected {
    fail WrongConditionCount { expected, given: conditions.size }
  }
}
