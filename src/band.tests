fn ends(grid: Grid, slip: Slip) -> List<Text> {
  of_columns(grid, slip).map(found => found.map(band => "{band.first}-{band.last}") else "none")
}

test "a band reaches a mapped tempo at or beyond the slip, on both sides" {
  // The tempos are 64, 80, 100, 125 and 156.25.
  grid = Grid { slowest: 64, fastest: 156.25, deepest: 1, width: 5, height: 2 }
  expect ends(grid, 0) == ["0-0", "1-1", "2-2", "3-3", "4-4"]
  expect ends(grid, each(0.1, 20)) == ["none", "0-2", "1-3", "2-4", "none"]
  expect ends(grid, each(20.1, 25)) == ["none", "none", "0-3", "1-4", "none"]
}

test "a band has all the columns that share a tempo, and is at the side if that tempo is" {
  grid = Grid { slowest: 1, fastest: 1.002, deepest: 1, width: 8, height: 2 }
  expect ends(grid, 0) == ["0-1", "0-1", "2-5", "2-5", "2-5", "2-5", "6-7", "6-7"]
  expect of_columns(grid, 0).map(band => band?.is_at_side(grid) else panic("no band"))
    == [true, true, false, false, false, false, true, true]
}

type Columns = Int where 2 <= it <= 40

test "a band is the columns between the two tempos that a plain search finds" (
  ranges: Grid,
  width: Columns,
  slip: Slip,
) {
  narrow = Grid { ..ranges, slowest: 0.1, fastest: 0.112, width }
  grid = each(Grid { ..ranges, width }, narrow)
  tempos = List.filled_by(width, column => grid.tempo(column).units)
  for column, found in of_columns(grid, slip) {
    leeway = tempos[column] * slip.units
    low = tempos.filter(tempo => 1000 * (tempos[column] - tempo) >= leeway).max()
    high = tempos.filter(tempo => 1000 * (tempo - tempos[column]) >= leeway).min()
    if low is some(from) and high is some(to) {
      band = found else panic("it has a band")
      for other, tempo in tempos {
        expect (band.first <= other <= band.last) == (from <= tempo <= to)
      }

      expect band.is_at_side(grid) == (from == tempos[0] or to == tempos[width - 1])
    } else {
      expect found is none
    }
  }
}
