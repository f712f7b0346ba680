// The mapped tempos that a visitor may stray over, while trying to keep to one of them.
import ./grid { Grid, Tempo }

// How far off tempo a visitor may be, either way, in percent.
pub type Slip = Decimal(1) where 0 <= it <= 25, "has to be from 0 to 25 percent"

// The columns from `first` to `last`, inclusive.
pub data Band { first: Size, last: Size }

// This goes by the tempos, since in a narrow range several columns share the one at the side.
pub fn Band.is_at_side(self, grid: Grid) -> Bool {
  grid.tempo(@first) <= grid.slowest or grid.tempo(@last) >= grid.fastest
}

// `tempos` rise. They're compared in whole millionths, so a slip that lands on one is exact.
fn around(tempos: [Tempo], slip: Slip, own: Tempo) -> Band? {
  slow_enough = tempos.partition_point(t => t.units * 1000 <= own.units * (1000 - slip.units))
  too_slow = tempos.partition_point(t => t.units * 1000 < own.units * (1000 + slip.units))
  if slow_enough == 0 or too_slow == tempos.size { return none }

  // Every column that shares an end's tempo is in the band.
  (low, high) = (tempos[slow_enough - 1], tempos[too_slow])
  Band {
    first: tempos.partition_point(t => t < low),
    last: tempos.partition_point(t => t <= high) - 1,
  }
}

// Each column's band, or none if the slip would take a visitor off the map.
pub fn of_columns(grid: Grid, slip: Slip) -> List<Band?> {
  tempos = List.filled_by(grid.width, column => grid.tempo(column))
  if not tempos.is_sorted() {
    panic("the power's error is far too small to swap two columns")
  }

  tempos.map(own => around(tempos, slip, own))
}
