import ./chart
import ./grid { Tempo }
import ./reference
import ./samples { crouch_at, square, still }
import ./shape
import ./poster/svg

test percent {
  1.0000001 => "<0.001%"
  1.000011  => "0.001%"
  1.0005    => "0.050%"
  3.0       => "200.000%"
}

// This swing's main tongue has its tip at 37.6 crouches a minute.
const sample_swing = Swing { rope: 2.5, friction: 0.05 }

type Columns = Int where 2 <= it <= 60

test "a map that ends short of a tongue's tip says so, however narrow it is" (
  span: u8,
  width: Columns,
) {
  thousandths = 1 + Int(span) * each(1, 4)
  (slowest, fastest) = each((36_500 - thousandths, 36_500), (38_100, 38_100 + thousandths))
  grid = Grid {
    slowest: Tempo.units(slowest),
    fastest: Tempo.units(fastest),
    deepest: 0.5,
    width,
    height: 21,
  }

  crouch_shape = shape.parse(square)
  map = chart.calculate(sample_swing, crouch_shape, grid)
  crouches = tongues.gentlest(map)
  expect crouches.size == 1
  expect gentlest_text(sample_swing, grid, crouches).ends_with("(at the side of the map)\n")
  poster = svg.poster(sample_swing, crouch_shape, map, crouches, advised: none, medium: :screen)
  expect poster.contains(" side</text>")
}

test "the swing that's described keeps time with the plain swing, when that's left alone" (
  rope: u8,
  friction: u8,
) {
  swing = Swing { rope: 0.1 + F64(rope) * F64(rope) / 700.0, friction: F64(friction) / 25.5 }
  (_, passes) = reference.long_ride(swing, shape.parse(still), 10.0, 0.0)
  swings_per_minute = passes * 10.0 / 2.0
  said = if describe(swing).cut_text("there and back ").1 is some(rest) {
    rest.cut(' ').0.to_float() else panic("not a number")
  } else {
    0.0
  }

  // The words are rounded to a tenth, and the ride counts whole passes for ten minutes.
  expect said.is_near(swings_per_minute, 0.101)
}

type Tongue = Int where 1 <= it <= 2000

test "a crouch's line can be split into its five numbers, however large they are" (
  grid: Grid,
  tongue: Tongue,
  doublings: u8,
) {
  (column, row) = (each(0, grid.width - 1), each(0, grid.height - 1))
  gain = 2.0.powi(Int(doublings))
  crouch = crouch_at(grid, row, column, tongue, gain)
  expect crouch_line(grid, crouch).words().list()[..5] == [
    "{tongue}",
    "{crouch.tempo}",
    "{crouch.depth}",
    percent(gain),
    "{column},{grid.height - 1 - row}",
  ]
}

test rounded_up {
  0.001              => 0.1
  19.9               => 19.9
  19.900000000000002 => 20.0
  20.0               => 20.0
  3599.91            => 3600.0
}
