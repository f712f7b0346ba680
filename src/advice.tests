import ./grid { Grid, meters }
import ./reference
import ./samples { sawtooth, square }

// The pixel's tongue and time if it's dependable, worked out from the rule's own words.
fn plain_time(maps: [Chart], goal: Goal, row: Int, column: Int) -> (Int, F64)? {
  :grows(own) = maps[0].rows[row][column] else return none
  tempos = List.filled_by(maps[0].grid.width, at => maps[0].grid.tempo(at).units)
  leeway = tempos[column] * goal.slip.units
  low = try tempos.filter(tempo => 1000 * (tempos[column] - tempo) >= leeway).max()
  high = try tempos.filter(tempo => 1000 * (tempo - tempos[column]) >= leeway).min()
  var times = List<F64>()
  for at, tempo in tempos {
    if tempo < low or tempo > high { continue }
    for map in maps {
      :grows(growth) = map.rows[row][at] else return none
      time = 60.0 / (F64(tempo) / 1000.0) * 2.0.ln() / growth.gain.ln()
      if growth.tongue != own.tongue or time > F64(goal.seconds) { return none }
      times.push(time)
    }
  }

  (own.tongue, try times.max())
}

// Checks the advice against a search of every pixel, and returns it.
fn checked_advice(swing: Swing, shape: Shape, grid: Grid, goal: Goal) -> List<Answer> {
  var maps: List<Chart> = [chart.calculate(swing, shape, grid)]
  for rope in goal.riders {
    maps.push(chart.calculate(Swing { rope, friction: swing.friction }, shape, grid))
  }

  var dependable = Map<Int, List<(Depth, F64, Int, Int)>>()
  for row in 0..grid.height {
    for column in 0..grid.width {
      (tongue, time) = plain_time(maps, goal, row, column) else continue
      dependable.get_or_insert(tongue, []).push((grid.depth(row), time, column, row))
    }
  }

  crouches = tongues.gentlest(maps[0])
  answers = advise(swing, shape, maps[0], crouches, goal).answers
  expect answers.map(answer => answer.tongue) == crouches.map(crouch => crouch.growth.tongue)
  for answer in answers {
    expect answer.beat.map(beat => (beat.depth, beat.seconds, Int(beat.column), Int(beat.row)))
      == dependable.get(answer.tongue)?.min()
  }

  answers
}

test "each tongue's advice is what a search of every pixel finds" (
  moves: List<(u8, u8)>,
  seconds: Seconds,
  slip: Slip,
  heights: List<u8>,
) {
  riders: List<Rope> = heights.first_items(4).map(height => 1.9 + F64(height) / 1280.0)
  goal = Goal { seconds: each(seconds, 12), slip: each(slip, slip.div(10, :down)), riders }
  grid = Grid { slowest: 10, fastest: 50, deepest: 1.8, width: 70, height: 7 }
  _ = checked_advice(Swing { rope: 2.0, friction: 0.01 }, reference.shape_of(moves), grid, goal)
}

test "ties go to the least time, then the leftmost, then the lowest" {
  // About four columns share each tempo, and four rows each depth.
  grid = Grid { slowest: 189.08, fastest: 189.14, deepest: 0.00003, width: 240, height: 121 }
  goal = Goal { seconds: each(700, 1000, 3600), slip: 0, riders: [] }
  swing = Swing { rope: 0.1, friction: 0.0 }
  [Answer { beat: some(beat), .. }] =
    checked_advice(swing, shape.parse(square), grid, goal) else panic("there's no advice")
  expect beat.column == beat.band.first < beat.band.last
  expect grid.depth(beat.row - 1) < beat.depth and grid.depth(beat.row + 1) == beat.depth
}

test "a rider who grows at the same pixel, but in another tongue, doesn't count" {
  // A rope that's a ninth as long makes three passes for each one.
  grid = Grid { slowest: 17.5, fastest: 19.5, deepest: 0.5, width: 60, height: 11 }
  (swing, crouch_shape) = (Swing { rope: 9.0, friction: 0.0 }, shape.parse(square))
  goal = Goal { seconds: 3600, slip: 0, riders: [0.9] }
  map = chart.calculate(swing, crouch_shape, grid)
  rider = chart.calculate(Swing { ..swing, rope: 0.9 }, crouch_shape, grid)
  both = List.filled_by(60, x => map.rows[10][x] is :grows(_) and rider.rows[10][x] is :grows(_))
  expect both.has(true)
  expect checked_advice(swing, crouch_shape, grid, goal) == [Answer { tongue: 1, beat: none }]
}

expect run_starts([none, 3, 3, 2, 2, none, 2]) == [0, 1, 1, 3, 3, 5, 6]

test "the plain swing doubles in the advised time, on every rope and all across the band" {
  grid = Grid { slowest: 14, fastest: 48, deepest: 1.5, width: 120, height: 16 }
  (swing, crouch_shape) = (Swing { rope: 2.0, friction: 0.02 }, shape.parse(sawtooth))
  goal = Goal { seconds: 15, slip: 1.5, riders: [1.95, 2.1] }
  beats = checked_advice(swing, crouch_shape, grid, goal).filter_map(answer => answer.beat)
  expect beats.size == 2
  for beat in beats {
    var factors = List<F64>()
    for rope in [2.0, 1.95, 2.1] {
      for column in beat.band.first..=beat.band.last {
        tempo = per_minute(grid.tempo(column))
        (gain, _) =
          reference.long_ride(Swing { ..swing, rope }, crouch_shape, tempo, meters(beat.depth))
        factors.push(gain.pow(beat.seconds * tempo / 60.0))
      }
    }

    // The slowest of them only just doubles.
    expect factors.min() is some(least) and least.is_near(2.0, 1e-4)
  }
}
