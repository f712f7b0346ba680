import math { pi }
import ./reference
import ./samples { square, still }
import ./shape as shapes
import ./swing { Growth }

fn sketch(chart: Chart) -> List<Text> {
  chart.rows.reversed().map(
    row => row
      .map(pixel => match pixel {
        :no_growth => "."
        :too_close => "?"
        :grows(growth) => "{growth.tongue}"
      })
      .join("")
  )
}

test "the main tongue narrows toward two crouches a swing" {
  grid = Grid { slowest: 30, fastest: 42, deepest: 0.5, width: 25, height: 6 }
  expect sketch(calculate(Swing { rope: 2.5, friction: 0.05 }, shapes.parse(square), grid)) == [
    "........?1111111111??....",
    "........???11111111?.....",
    "..........???11111??.....",
    "............???11??......",
    "..............????.......",
    ".........................",
  ]
}

test "every pixel that's called agrees with the plain swing, at its center and its corners" (
  moves: List<(u8, u8)>,
  friction: u8,
) {
  swing = Swing { rope: 2.0, friction: F64(friction) / 2000.0 }
  shape = reference.shape_of(moves)
  grid = Grid { slowest: 15, fastest: 45, deepest: 1.5, width: 16, height: 4 }
  for row, pixels in calculate(swing, shape, grid).rows {
    for column, pixel in pixels {
      if row == 0 or pixel is :too_close { continue }
      for (right, up) in [(0, 0.0), (-1, -0.5), (-1, 0.5), (1, -0.5), (1, 0.5)] {
        neighbor = grid.tempo((column + right).clamp(0, 15))
        tempo = F64(grid.tempo(column).units + neighbor.units) / 2000.0
        depth = min(0.5 * (F64(row) + up), 1.5)
        limit = 1.0 + (-swing.friction * 60.0 / tempo).exp()
        excess = reference.trace(swing, shape, tempo, depth).abs() - limit
        expect if pixel is :grows(_) { excess > -1e-6 } else { excess < 1e-6 }
      }
    }
  }
}

test "growth never touches no growth, and few pixels are left uncalled" {
  grid = Grid { slowest: 8, fastest: 45, deepest: 0.5, width: 200, height: 50 }
  rows = calculate(Swing { rope: 2.5, friction: each(0.0, 0.03) }, shapes.parse(square), grid).rows
  for row in 2..50 {
    for column in 1..200 {
      for neighbor in [rows[row - 1][column], rows[row][column - 1]] {
        pair = [neighbor, rows[row][column]]
        expect not (pair.has(:no_growth) and pair.any(pixel => pixel is :grows(_)))
      }
    }
  }

  // The main tongue has two edges in each of the upper rows.
  expect rows[10..].all(row => row.count(pixel => pixel is :too_close) >= 2)
  expect rows.sum(row => row.count(pixel => pixel is :too_close)) < 600
}

test "a pixel that spans two tongues is too close to call" {
  first = Verdict.grows(Growth { tongue: 1, gain: 1.1 })
  third = Verdict.grows(Growth { tongue: 3, gain: 1.1 })
  expect call_pixel(first, [first, first, third, first]) == :too_close
}

test "any one corner that disagrees, or that rounding could flip, leaves a pixel uncalled" {
  growing = Verdict.grows(Growth { tongue: 1, gain: 1.1 })
  (center, opposite) = each((growing, Verdict.no_growth), (Verdict.no_growth, growing))
  var corners = [center; 4]
  expect call_pixel(center, corners) == center
  expect call_pixel(:too_close, corners) == :too_close
  corners[each(0..4)] = each(opposite, :too_close)
  expect call_pixel(center, corners) == :too_close
}

test "a rider who doesn't crouch is painted as not growing, even at an exact resonance" {
  // This rope makes 40 passes a minute, and the rounding hides which side of the boundary that's
  // on.
  swing = Swing { rope: 9.80665 * (1.5 / pi) * (1.5 / pi), friction: 0.0 }
  grid = Grid { slowest: 20, fastest: 40, deepest: 0.5, width: 2, height: 2 }
  expect swing.follow(shapes.parse(square), 40.0, 0.0).verdict() == :too_close
  expect sketch(calculate(swing, shapes.parse(square), grid))[1] == ".."
  expect sketch(calculate(swing, shapes.parse(still), grid)) == ["..", ".."]
}
