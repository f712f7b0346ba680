// Shapes and crouches that the tests share.
import ./grid { Grid }
import ./swing { Growth }
import ./tongues { Crouch }

// These two are the shapes in shapes/. Each starts by standing.
pub const square = "0 0\n0 1\n1 1\n1 0\n2 0\n"
pub const rise_quickly = "0 0\n0.7 1\n1 1\n1.25 0\n1.6 0\n"

// Sinks all cycle long, and stands up in an instant.
pub const sawtooth = "0 0\n1 1\n1 0\n"

// Never crouches.
pub const still = "0 0\n1 0\n"

// A crouch at any pixel, for a test that doesn't need it to come from a chart.
pub fn crouch_at(grid: Grid, row: Size, column: Size, tongue: Int, gain: F64 = 1.1) -> Crouch {
  growth = Growth { tongue, gain }
  Crouch { row, column, tempo: grid.tempo(column), depth: grid.depth(row), growth }
}
