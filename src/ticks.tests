import ./grid { Grid }

type Thousandths = Decimal(3)

fn labels(ticks: [Tick]) -> Text { ticks.map(tick => tick.label).join(" ") }

expect labels(of_tempos(7.9, 42)) == "8 10 12 15 20 25 30 40"
expect labels(of_tempos(0.1, 20)) == "0.1 0.2 0.5 1 2 5 10 20"
expect labels(of_tempos(37.001, 37.002)) == "37.001 37.002"
expect labels(of_depths(0.5)) == "0 0.05 0.1 0.15 0.2 0.25 0.3 0.35 0.4 0.45 0.5"

test "every axis gets a few ticks, all of them on it" (grid: Grid) {
  ticks = each(of_tempos(grid.slowest, grid.fastest), of_depths(grid.deepest))
  expect 2 <= ticks.size <= 16
  expect ticks.all(tick => 0.0 <= tick.along <= 1.0)
}

test "a tempo's tick is at the column that has that tempo" (grid: Grid) {
  for tick in of_tempos(grid.slowest, grid.fastest) {
    column = tick.along * F64(grid.width - 1)
    before = grid.tempo(column.floor().to_int() else panic("off the axis"))
    after = grid.tempo(column.ceil().to_int() else panic("off the axis"))
    expect Thousandths.read(tick.label) is some(tempo)
      and before.units <= tempo.units <= after.units
  }
}
