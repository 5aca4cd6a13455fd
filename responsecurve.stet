// Learns a machine's typical output for each operating condition from steady readings, and measures
// later performance against it on equal terms.

pub module

import ./grid

pub type Axis = grid.Axis
pub type AxisProblem = grid.AxisProblem
pub type InvalidAxis = grid.InvalidAxis
