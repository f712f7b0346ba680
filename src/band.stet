// The mapped tempos that a visitor may stray over, while trying to keep to one of them.
import ./grid { Grid, Tempo }

// How far off tempo a visitor may be, either way, in percent.
pub type Slip = Decimal(1) where 0 <= it <= 25, "has to be from 0 to 25 percent"

// The columns from `first` to `last`, inclusive.
pub data Band { first: Size, last: Size }

pub fn Band.is_at_side(self, grid: Grid) -> Bool {
  grid.reaches_side(grid.tempo(@first), grid.tempo(@last))
}

spec fn is_slow_enough(tempo: Tempo, own: Tempo, slip: Slip) -> Bool {
  1000 * (own.units - tempo.units) >= own.units * slip.units
}

spec fn is_fast_enough(tempo: Tempo, own: Tempo, slip: Slip) -> Bool {
  1000 * (tempo.units - own.units) >= own.units * slip.units
}

// The band runs from the fastest tempo at or below `own` less the slip, to the slowest at or above
// `own` plus the slip, and has every column in between. It's none just when one of those is
// missing.
spec fn is_band_of(found: Band?, tempos: [Tempo], slip: Slip, own: Tempo) -> Bool {
  if found is some(band) {
    band.first <= band.last < tempos.size
      and is_slow_enough(tempos[band.first], own, slip)
      and is_fast_enough(tempos[band.last], own, slip)
      and every column, tempo in tempos {
        (if is_slow_enough(tempo, own, slip) { tempo <= tempos[band.first] })
          and (if is_fast_enough(tempo, own, slip) { tempo >= tempos[band.last] })
          and (band.first <= column <= band.last)
            == (tempos[band.first] <= tempo <= tempos[band.last])
      }
  } else {
    (every tempo in tempos { not is_slow_enough(tempo, own, slip) })
      or (every tempo in tempos { not is_fast_enough(tempo, own, slip) })
  }
}

// Tempos are compared in whole millionths, so a slip that lands on one is exact.
fn around(tempos: [Tempo], slip: Slip, own: Tempo) -> Band? {
  proved require every j in 0..tempos.size {
    every i in 0..j { tempos[i] <= tempos[j] }
  }

  claim is_band_of(result, tempos, slip, own)

  slow_enough = tempos.partition_point(t => t.units * 1000 <= own.units * (1000 - slip.units))
  too_slow = tempos.partition_point(t => t.units * 1000 < own.units * (1000 + slip.units))
  if slow_enough == 0 or too_slow == tempos.size { return none }

  // Every column that shares an end's tempo is in the band.
  (low, high) = (tempos[slow_enough - 1], tempos[too_slow])
  Band {
    first: tempos.partition_point(t => t < low),
    last: tempos.partition_point(t => t <= high) - 1,
  }
}

fn tempos_of(grid: Grid) -> List<Tempo> {
  claim result.size == grid.width
  claim every column in 0..grid.width { result[column] == grid.tempo(column) }

  List.filled_by(grid.width, column => grid.tempo(column))
}

// Each column's band, or none if the slip would take a visitor off the map.
pub fn of_columns(grid: Grid, slip: Slip) -> List<Band?> {
  claim result.size == grid.width
  claim every column, found in result {
    is_band_of(found, tempos_of(grid), slip, grid.tempo(column))
      and if found is some(band) { band.first <= column <= band.last < grid.width }
  }

  tempos = tempos_of(grid)
  if not tempos.is_sorted() {
    panic("the power's error is far too small to swap two columns")
  }

  tempos.map(own => around(tempos, slip, own))
}
