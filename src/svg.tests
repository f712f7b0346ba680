import ./grid { meters, per_minute }
import ./reference

// The text between the first `start` and the next `end`.
fn within_marks(text: Str, start: Str, end: Str) -> Text {
  (_, some(rest)) = text.cut_text(start) else panic("{start} is missing")
  rest.cut_text(end).0
}

test "the paths paint each pixel once, in its own color" (moves: List<(u8, u8)>) {
  grid = Grid { slowest: 10, fastest: 45, deepest: 1, width: 40, height: 9 }
  map = chart.calculate(Swing { rope: 2.0, friction: 0.01 }, reference.shape_of(moves), grid)
  var painted: List<List<Text>> = List.filled(9, List.filled(40, ""))
  for line in pixels(map).text().lines().filter(line => line.starts_with("<path")) {
    color = within_marks(line, "fill='", "'")
    for run in within_marks(line, " d='M", "'").split('M') {
      [some(x), some(y), some(size), ..] = run
          .replace("h", " ")
          .replace("v", " ")
          .words()
          .map(word => word.to_int())
        else panic("not a rectangle")
      expect run.ends_with("v1h-{size}z")
      for column in x..x + size { painted[y][column].add(color) }
    }
  }

  expect painted == map.rows.reversed().map(row => row.map(pixel => css(palette.of_pixel(pixel))))
}

expect css(Color { red: 1, green: 171, blue: 255 }) == "#01abff"

test "an axis runs from the middle of its first pixel to the middle of its last" {
  grid = Grid { slowest: 10, fastest: 45, deepest: 1, width: 3, height: 3 }
  expect (x_at(grid, 0.0), x_at(grid, 1.0)) == (84.0 + 133.5, 885.0 - 133.5)
  expect (y_at(grid, 0.0), y_at(grid, 1.0)) == (601.0 - 83.5, 100.0 + 83.5)
}

test "the poster rings each reported pixel, and gives its numbers" {
  swing = Swing { rope: 2.5, friction: 0.01 }
  crouch_shape = shape.parse("0 0\n1 1\n1 0")
  grid = Grid { slowest: 10, fastest: 45, deepest: 1, width: 89, height: 167 }
  map = chart.calculate(swing, crouch_shape, grid)
  crouches = tongues.gentlest(map)
  page = poster(swing, crouch_shape, map, crouches)
  expect crouches.size == 3 and page.count(`r="5"`) == 3
  for crouch in crouches {
    // Each pixel is 9 wide and 3 high.
    expect page.contains("cx=\"{88 + 9 * crouch.column}.5\" cy=\"{599 - 3 * crouch.row}.5\"")
    expect page.contains(">{meters(crouch.depth)} m deep<")
    expect page.contains(">{per_minute(crouch.tempo)} crouches a minute<")
  }

  expect page.contains(`points="920.0,154.0 1140.0,224.0 1140.0,154.0"`)
  expect page.contains("Too close to call")
}
