import ./reference

// The text between the first `start` and the next `end`.
fn within_marks(text: Str, start: Str, end: Str) -> Text {
  (_, some(rest)) = text.cut_text(start) else panic("{start} is missing")
  rest.cut_text(end).0
}

test "the paths paint each pixel once, in its own color" (moves: List<(u8, u8)>) {
  grid = Grid { slowest: 10, fastest: 45, deepest: 1, width: 40, height: 9 }
  map = chart.calculate(Swing { rope: 2.0, friction: 0.01 }, reference.shape_of(moves), grid)
  var painted: List<List<Text>> = List.filled(9, List.filled(40, ""))
  for line in pixels(map).text().lines().filter(line => line.starts_with("<path")) {
    color = within_marks(line, "fill='", "'")
    for run in within_marks(line, " d='M", "'").split('M') {
      [some(x), some(y), some(size), ..] = run
          .replace("h", " ")
          .replace("v", " ")
          .words()
          .map(word => word.to_int())
        else panic("not a rectangle")
      expect run.ends_with("v1h-{size}z")
      for column in x..x + size { painted[y][column].add(color) }
    }
  }

  expect painted == map.rows.reversed().map(row => row.map(pixel => css(palette.of_pixel(pixel))))
}

expect css(Color { red: 1, green: 171, blue: 255 }) == "#01abff"

test "an axis runs from the middle of its first pixel to the middle of its last" {
  grid = Grid { slowest: 10, fastest: 45, deepest: 1, width: 3, height: 3 }
  expect (x_at(grid, 0.0), x_at(grid, 1.0)) == (84.0 + 133.5, 885.0 - 133.5)
  expect (y_at(grid, 0.0), y_at(grid, 1.0)) == (601.0 - 83.5, 100.0 + 83.5)
}
