import ../grid { meters, per_minute }
import ../reference
import ../samples { square, still }
import ../shape
import ../swing { Swing }
import ./svg { draw, middle, sample_swing, view }

// The text between the first `start` and the next `end`.
fn within_marks(text: Str, start: Str, end: Str) -> Text {
  (_, some(rest)) = text.cut_text(start) else panic("{start} is missing")
  rest.cut_text(end).0
}

test "the paths paint each pixel once, in its own color" (moves: List<(u8, u8)>) {
  medium = each(Medium.all)
  grid = Grid { slowest: 10, fastest: 45, deepest: 1, width: 40, height: 9 }
  map = chart.calculate(Swing { rope: 2.0, friction: 0.01 }, reference.shape_of(moves), grid)
  var painted: List<List<Text>> = List.filled(9, List.filled(40, ""))
  for line in pixels(map, medium).text().lines().filter(line => line.starts_with("<path")) {
    color = within_marks(line, "fill='", "'")
    for run in within_marks(line, " d='M", "'").split('M') {
      [some(x), some(y), some(size), ..] = run
          .replace("h", " ")
          .replace("v", " ")
          .words()
          .map(word => word.to_int())
        else panic("not a rectangle")
      expect run.ends_with("v1h-{size}z")
      for column in x..x + size { painted[y][column].add(color) }
    }
  }

  expect painted
    == map.rows.reversed().map(row => row.map(pixel => css(palette.of_pixel(pixel, medium))))
}

test "a visitor who goes by the axes and the key is told what a plain swing does" {
  crouch_shape = shape.parse(square)
  grid = Grid { slowest: 8, fastest: 48, deepest: 2, width: 150, height: 41 }
  (_, _, seen) = draw(crouch_shape, grid)
  var yeses = 0, noes = 0
  for (tempo, x) in seen.tempo_labels() {
    for (depth, y) in seen.depth_labels() {
      size = reference.trace(sample_swing, crouch_shape, tempo, depth).abs()
      limit = 1.0 + (-0.01 * 60.0 / tempo).exp()
      match seen.meaning(seen.color_at(x, y)) {
        :no => {
          expect size < limit
          noes += 1
        }
        :yes(_, _) => {
          expect size > limit
          yeses += 1
        }
        :too_close => expect size.is_near(limit, 0.3)
      }
    }
  }

  expect yeses >= 15 and noes >= 40
}

type SmallSide = Int where 2 <= it <= 30

test "each label on an axis is between the pixels that have its tempo or depth" (
  ranges: Grid,
  width: SmallSide,
  height: SmallSide,
) {
  grid = Grid { ..ranges, width, height }
  map = chart.calculate(Swing { rope: 100.0, friction: 0.0 }, shape.parse(still), grid)
  seen = view(shape.parse(square), map, [])
  (tempos, depths) = (seen.tempo_labels(), seen.depth_labels())
  expect tempos.size >= 2 and depths.size >= 2

  // A position is rounded to a tenth.
  for column in 0..width {
    (pixel_x, _) = middle(seen, grid, 0, column)
    for (tempo, x) in tempos {
      if x < pixel_x - 0.06 { expect tempo <= per_minute(grid.tempo(column)) }
      if x > pixel_x + 0.06 { expect tempo >= per_minute(grid.tempo(column)) }
    }
  }

  for row in 0..height {
    (_, pixel_y) = middle(seen, grid, row, 0)
    for (depth, y) in depths {
      if y > pixel_y + 0.06 { expect depth <= meters(grid.depth(row)) }
      if y < pixel_y - 0.06 { expect depth >= meters(grid.depth(row)) }
    }
  }
}
