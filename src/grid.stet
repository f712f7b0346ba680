// The tempo and the depth that each pixel stands for. They're exact decimals, so the numbers in a
// report are the very ones that were calculated with.

// Crouches per minute.
pub type Tempo = Decimal(3) where 0.1 <= it <= 1000, "has to be from 0.1 to 1000 crouches a minute"

// Meters.
pub type Depth = Decimal(6) where 0 <= it <= 100, "has to be from 0 to 100 meters"

pub type Side = Int where 2 <= it <= 4000, "has to be from 2 to 4000 pixels"

// Columns run from the slowest tempo to the fastest, and rows from no crouch to the deepest.
pub data Grid { slowest: Tempo, fastest: Tempo, deepest: Depth, width: Side, height: Side }
  where slowest < fastest and deepest > 0

// Each column is faster than the last by the same ratio, which leaves room for the slow tongues.
pub fn Grid.tempo(self, column: Int) -> Tempo {
  require 0 <= column < @width
  claim @slowest <= result <= @fastest

  ratio = F64(@fastest.units) / F64(@slowest.units)
  exact = F64(@slowest.units) * ratio.pow(F64(column) / F64(@width - 1))
  units = exact.round().to_int(@slowest.units, @fastest.units)
    else panic("the power's error is far too small to round past either end")
  Tempo.units(units)
}

// Whether the tempos from `low` to `high` reach a side of the map, past which a tongue may go on
// and be shallower. This goes by tempos and not columns, since in a narrow range several columns
// share the tempo at the side.
pub fn Grid.reaches_side(self, low: Tempo, high: Tempo) -> Bool {
  low <= @slowest or high >= @fastest
}

pub fn Grid.depth(self, row: Int) -> Depth {
  require 0 <= row < @height

  // The rows are evenly spaced, to within a micrometer.
  claim 0 <= @deepest.units * row - result.units * (@height - 1) < @height - 1

  Depth.units(@deepest.units * row / (@height - 1))
}

pub proof fn later_rows_are_no_shallower(grid: Grid, row: Int, later: Int) {
  require 0 <= row <= later < grid.height
  claim grid.depth(row) <= grid.depth(later)
}

// A picture has its deepest row at the top.
pub fn Grid.from_top(self, row: Int) -> Int { @height - 1 - row }

pub fn per_minute(tempo: Tempo) -> F64 { F64(tempo.units) / 1e3 }

pub fn meters(depth: Depth) -> F64 { F64(depth.units) / 1e6 }

// A pixel reaches halfway to its neighbors. Edge n is the one before pixel n, and the outermost
// edges stay at the ends of the range.
pub fn Grid.edge_tempo(self, edge: Int) -> F64 {
  require 0 <= edge <= @width
  spec before = @tempo(if edge == 0 { 0 } else { edge - 1 })
  spec after = @tempo(if edge == @width { edge - 1 } else { edge })
  claim (result * 2e3 - F64(before.units + after.units)).abs() <= 1e-6

  (per_minute(@tempo(max(edge - 1, 0))) + per_minute(@tempo(min(edge, @width - 1)))) / 2.0
}

pub fn Grid.edge_depth(self, edge: Int) -> F64 {
  require 0 <= edge <= @height
  spec before = @depth(if edge == 0 { 0 } else { edge - 1 })
  spec after = @depth(if edge == @height { edge - 1 } else { edge })
  claim (result * 2e6 - F64(before.units + after.units)).abs() <= 1e-6

  (meters(@depth(max(edge - 1, 0))) + meters(@depth(min(edge, @height - 1)))) / 2.0
}
