import ../advice { Goal }
import ../band { Band }
import ../chart
import ../samples { crouch_at, sawtooth, square, still }
import ../shape
import ../swing { Swing }
import ./plot { pixels }
import ./svg { crowded, draw, is_hue_of, middle, sample_swing, view }
import ./theme { theme_for }
import ./viewer

test "each ring is on its crouch's pixel, and a number beside it is that tongue's" {
  (_, crouches, seen) = draw(shape.parse(square), crowded)
  rings = seen.rings()
  expect crouches.size > 5 and rings.size == crouches.size
  for i, crouch in crouches {
    (x, y) = middle(seen, crowded, crouch.row, crouch.column)
    expect rings[i].x().is_near(x, 0.06) and rings[i].y().is_near(y, 0.06)
    expect seen.meaning(seen.color_at(rings[i].x(), rings[i].y())) is :yes(_, _)
    expect is_hue_of(crouch, rings[i].attribute("stroke"))
  }

  numbers = seen.ring_numbers()
  expect numbers.size > 5
  for number in numbers {
    expect number.words == "{crouches[seen.nearest_ring(number)].growth.tongue}"
  }
}

test "with twenty tongues, each number is still nearest to its own ring" {
  grid = Grid { slowest: 2, fastest: 47, deepest: 0.4, width: 801, height: 101 }
  crouch_shape = shape.parse(square)
  map = chart.calculate(Swing { rope: 2.0, friction: 0.0 }, crouch_shape, grid)
  crouches = tongues.gentlest(map)
  seen = view(crouch_shape, map, crouches)
  numbers = seen.ring_numbers()
  expect numbers.size >= 10
  for number in numbers {
    expect number.words == "{crouches[seen.nearest_ring(number)].growth.tongue}"
  }
}

test "wherever the crouches are, a number is clear of the rest, and a lone ring has one" (
  places: List<(u8, u8)>,
) {
  // The pixels are about 5 wide and 12 high, and the crouches crowd into one of the corners.
  grid = Grid { slowest: 900, fastest: 1000, deepest: 1, width: 160, height: 40 }
  (first_column, first_row) = (each(0, 120), each(0, 28))
  crouches = List.filled_by(min(places.size, 12), i => {
    (column, row) = (first_column + Int(places[i].0) % 40, first_row + Int(places[i].1) % 12)
    crouch_at(grid, row, column, tongue: i + 1)
  })

  crouch_shape = shape.parse(still)
  map = chart.calculate(sample_swing, crouch_shape, grid)
  seen = view(crouch_shape, map, crouches)
  circles = seen.on_map(seen.all("circle"))
  (rings, badges) = (seen.on_map(seen.rings()), seen.on_map(seen.badges()))
  numbers = seen.ring_numbers()
  expect rings.size == crouches.size and numbers.size == badges.size
  for i, badge in badges {
    radius = badge.number("r")
    expect numbers[i].words == "{seen.nearest_ring(badge) + 1}"
    expect circles.count(other => other.distance(badge) < radius + other.number("r")) == 1
    expect seen.frame.has(badge.x() - radius, badge.y() - radius)
    expect seen.frame.has(badge.x() + radius, badge.y() + radius)
  }

  for i, ring in rings {
    is_lone = rings.count(other => other.distance(ring) < 80.0) == 1
    if is_lone { expect numbers.any(number => number.words == "{i + 1}") }
  }
}

test "each advised band is a bar across its own pixels, with an arrow at the advised tempo" {
  crouch_shape = shape.parse(sawtooth)
  grid = Grid { slowest: 14, fastest: 48, deepest: 1.5, width: each(120, 1000), height: 16 }
  (map, crouches, plain) = draw(crouch_shape, grid)
  goal = Goal { seconds: 15, slip: each(0, 1.5), riders: [2.1] }
  advised = advice.advise(sample_swing, crouch_shape, map, crouches, goal)
  seen = view(crouch_shape, map, crouches, advised)
  beats = advised.answers.filter_map(answer => answer.beat)

  // The last arrow is the key's.
  expect beats.size == 2 and seen.arrows().size == 3 and plain.arrows().is_empty()
  expect seen.text("Advised crouch").y().is_near(seen.arrows()[2].2, 10.0)
  half = seen.frame.width / F64(grid.width) / 2.0
  for i, beat in beats {
    (x, y) = middle(seen, grid, beat.row, beat.column)
    (arrow, arrow_x, arrow_y) = seen.arrows()[i]
    expect arrow_x.is_near(x, 0.06) and y - 4.0 < arrow_y < y
    expect arrow.attribute("fill") == css(palette.advice)

    from = middle(seen, grid, beat.row, beat.band.first).0 - half
    to = middle(seen, grid, beat.row, beat.band.last).0 + half
    lines = seen.all("line").filter(line => line.y().is_near(y, 0.06))
    expect lines.any(line => {
      line.number("x1").is_near(from, 0.06) and line.number("x2").is_near(to, 0.06)
    })
  }

  // The map and its rings are as they were.
  expect seen.patches == plain.patches
  expect seen.rings() == plain.rings()
}

test "wherever a bar is, no number covers it, and a ring with room below it keeps its number" (
  place: (u8, u8),
  rise: u8,
  shift: u8,
  reach: (u8, u8),
) {
  // The pixels are about 3 wide and 2 high.
  grid = Grid { slowest: 900, fastest: 1000, deepest: 1, width: 256, height: 256 }
  (column, row) = (Int(place.0), Int(place.1))
  crouch = crouch_at(grid, row, column, tongue: 1)
  advised = (column + Int(shift) % 21 - 10).clamp(0, 255)
  beat = Beat {
    row: min(row + Int(rise) % 16, 255),
    column: advised,
    tempo: crouch.tempo,
    depth: crouch.depth,
    band: Band {
      first: max(advised - Int(reach.0) % 20, 0),
      last: min(advised + Int(reach.1) % 20, 255),
    },
    seconds: 1.0,
  }

  drawn: Html = "{rings_and_bars(grid, [crouch], [bar_of(grid, beat)], theme_for(:screen))}"
  blank = chart.calculate(sample_swing, shape.parse(still), Grid { ..grid, width: 2, height: 2 })
  page: Html = "<svg width='9' height='9' viewBox='0 0 9 9'>{pixels(blank, :screen)}{drawn}</svg>"
  seen = viewer.view(page.xml())
  badges = seen.badges()
  expect badges.size == 1 or row < 20
  for badge in badges {
    (x, y, radius) = (badge.x(), badge.y(), badge.number("r"))
    expect seen.frame.has(x - radius, y - radius) and seen.frame.has(x + radius, y + radius)
    for line in seen.all("line") {
      near_x = x.clamp(line.number("x1"), line.number("x2"))
      near_y = y.clamp(line.y() + line.number("y1"), line.y() + line.number("y2"))
      expect (x - near_x).hypot(y - near_y) > radius + 3.0
    }

    (arrow, _, _) = seen.arrows()[0]
    for corner in viewer.numbers(arrow.attribute("points")).chunks(2) {
      expect (x - corner[0]).hypot(y - arrow.top - corner[1]) > radius
    }
  }
}
