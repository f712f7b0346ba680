test "an axis runs from the middle of its first pixel to the middle of its last" {
  grid = Grid { slowest: 10, fastest: 45, deepest: 1, width: 3, height: 3 }
  expect (x_at(grid, 0.0), x_at(grid, 1.0)) == (84.0 + 133.5, 885.0 - 133.5)
  expect (y_at(grid, 0.0), y_at(grid, 1.0)) == (601.0 - 83.5, 100.0 + 83.5)
}
