const sample = Grid { slowest: 10, fastest: 160, deepest: 0.5, width: 5, height: 3 }

expect [0, 1, 4].map(column => sample.tempo(column)) == [10, 20, 160]
expect [0, 1, 2].map(row => sample.depth(row)) == [0, 0.25, 0.5]
expect [0, 1, 4, 5].map(edge => sample.edge_tempo(edge)) == [10.0, 15.0, 120.0, 160.0]
expect [0, 1, 2, 3].map(edge => sample.edge_depth(edge)) == [0.0, 0.125, 0.375, 0.5]

test "the outermost pixels are at the ends of the ranges" (grid: Grid) {
  expect grid.tempo(0) == grid.slowest and grid.tempo(grid.width - 1) == grid.fastest
  expect grid.depth(grid.height - 1) == grid.deepest
}

test "each column is faster than the last by one ratio, to the nearest thousandth" (grid: Grid) {
  ratio = (per_minute(grid.fastest) / per_minute(grid.slowest)).pow(1.0 / F64(grid.width - 1))
  var exact = per_minute(grid.slowest)
  for column in 1..grid.width {
    exact *= ratio
    expect per_minute(grid.tempo(column)).is_near(exact, 0.000501)
    expect grid.tempo(column - 1) <= grid.tempo(column)
  }
}
