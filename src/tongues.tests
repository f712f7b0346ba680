import ./grid { Grid }
import ./reference
import ./samples { square }
import ./shape
import ./swing { Swing }

test "the main tongue starts where the crouch's gain just makes up for friction" {
  grid = Grid { slowest: 37, fastest: 38, deepest: 0.1, width: 51, height: 201 }
  swing = Swing { rope: 2.5, friction: 0.05 }
  [crouch] =
    gentlest(chart.calculate(swing, shape.parse(square), grid)) else panic("not one tongue")

  // A perfect crouch multiplies the angle by (1 + depth / rope)^1.5, and friction takes
  // exp(-0.05 * 1.6 / 2) in its 1.6 seconds. They balance at 67.5 mm, and 37.58 crouches a minute.
  expect crouch.growth.tongue == 1
  expect 0.0675 <= crouch.depth <= 0.0685
  expect 37.54 <= crouch.tempo <= 37.62
}

test "each reported crouch makes the plain swing climb, and is the best of its row" (
  moves: List<(u8, u8)>,
) {
  grid = Grid { slowest: 10, fastest: 45, deepest: 1, width: 60, height: 12 }
  swing = Swing { rope: 2.0, friction: 0.03 }
  crouch_shape = reference.shape_of(moves)
  map = chart.calculate(swing, crouch_shape, grid)
  for crouch in gentlest(map) {
    tempo = F64(crouch.tempo.units) / 1000.0
    depth = F64(crouch.depth.units) / 1_000_000.0
    trace = reference.trace(swing, crouch_shape, tempo, depth)
    expect trace.abs() > 1.0 + (-0.03 * 60.0 / tempo).exp()
    for pixel in map.rows[crouch.row] {
      if pixel is :grows(growth) and growth.tongue == crouch.growth.tongue {
        expect growth.gain <= crouch.growth.gain
      }
    }
  }
}
