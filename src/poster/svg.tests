// The helpers here draw whole posters, for the tests of each part.
import ../advice { Answer, Beat, Goal }
import ../band { Band }
import ../grid { Grid, meters, per_minute }
import ../samples { crouch_at, sawtooth, square, still }
import ./theme { css }
import ./viewer { Poster }

pub const sample_swing = Swing { rope: 2.0, friction: 0.01 }

// It has more tongues than fit on a line of cards, and both of its sides cut one off.
pub const crowded = Grid { slowest: 4.85, fastest: 36, deepest: 2, width: 150, height: 16 }

// The poster for the sample swing, as a visitor sees it.
pub fn view(
  crouch_shape: Shape,
  map: Chart,
  crouches: [Crouch],
  advised: Advice? = none,
  medium: Medium = :screen,
) -> Poster {
  viewer.view(poster(sample_swing, crouch_shape, map, crouches, advised, medium))
}

// Maps the sample swing, and views its poster.
pub fn draw(
  crouch_shape: Shape,
  grid: Grid,
  medium: Medium = :screen,
) -> (Chart, List<Crouch>, Poster) {
  map = chart.calculate(sample_swing, crouch_shape, grid)
  crouches = tongues.gentlest(map)
  (map, crouches, view(crouch_shape, map, crouches, medium: medium))
}

pub fn is_hue_of(crouch: Crouch, color: Str) -> Bool {
  List.filled_by(10, shade => css(palette.of_tongue(crouch.growth.tongue, shade))).has(color)
}

// Where the middle of a pixel is, if the pixels share the frame equally.
pub fn middle(seen: Poster, grid: Grid, row: Int, column: Int) -> (F64, F64) {
  x = seen.frame.left + seen.frame.width * (F64(column) + 0.5) / F64(grid.width)
  y = seen.frame.top + seen.frame.height * (1.0 - (F64(row) + 0.5) / F64(grid.height))
  (x, y)
}

// It has every part: rings and cards in every hue, bars, and answers with and without advice.
pub fn full_poster(medium: Medium) -> Poster {
  crouch_shape = shape.parse(square)
  (map, crouches, _) = draw(crouch_shape, crowded)
  goal = Goal { seconds: 20, slip: 2, riders: [] }
  advised = advice.advise(sample_swing, crouch_shape, map, crouches, goal)
  expect advised.answers.any(answer => answer.beat is none)
  expect advised.answers.any(answer => answer.beat is not none)
  view(crouch_shape, map, crouches, advised, medium)
}

// A poster with a card for each tongue. If there's a goal, those that are true have a crouch
// advised.
pub fn poster_with(is_advised: [Bool], goal: Goal?, medium: Medium) -> Poster {
  grid = Grid { slowest: 900, fastest: 1000, deepest: 1, width: 8, height: 4 }
  crouches = List.filled_by(is_advised.size, i => crouch_at(grid, 1 + i % 3, i % 8, tongue: i + 1))
  answers = List.filled_by(crouches.size, i => {
    Crouch { row, column, tempo, depth, .. } = crouches[i]
    band = Band { first: column, last: column }
    beat = Beat { row, column, tempo, depth, band, seconds: 1.0 }
    Answer { tongue: i + 1, beat: if is_advised[i] { beat } else { none } }
  })

  crouch_shape = shape.parse(still)
  map = chart.calculate(sample_swing, crouch_shape, grid)
  advised = goal.map(asked => Advice { goal: asked, answers })
  view(crouch_shape, map, crouches, advised, medium)
}

test "the poster rings each reported pixel, and gives its numbers" {
  swing = Swing { rope: 2.5, friction: 0.01 }
  crouch_shape = shape.parse(sawtooth)
  grid = Grid { slowest: 10, fastest: 45, deepest: 1, width: 89, height: 167 }
  map = chart.calculate(swing, crouch_shape, grid)
  crouches = tongues.gentlest(map)
  page = poster(swing, crouch_shape, map, crouches, advised: none, medium: :screen)
  expect crouches.size == 3 and page.count(`r="5"`) == 3
  for crouch in crouches {
    // Each pixel is 9 wide and 3 high.
    expect page.contains("cx=\"{88 + 9 * crouch.column}.5\" cy=\"{599 - 3 * crouch.row}.5\"")
    expect page.contains(">{meters(crouch.depth)} m deep<")
    expect page.contains(">{per_minute(crouch.tempo)} crouches a minute<")
  }

  expect page.contains(`points="920.0,154.0 1140.0,224.0 1140.0,154.0"`)
  expect page.contains("Too close to call")
}

test "each axis has its own title, and the shape's panel has standing at the top" {
  (_, _, seen) =
    draw(shape.parse(square), Grid { slowest: 8, fastest: 9, deepest: 1, width: 2, height: 2 })
  (tempo, depth) = (seen.text("Tempo (crouches a minute)"), seen.text("Depth of crouch (meters)"))
  expect tempo.x() > seen.frame.left and tempo.y() > seen.frame.top + seen.frame.height
  expect depth.x() < seen.frame.left and depth.y() < seen.frame.top + seen.frame.height

  [_, standing, _, crouching, ..] =
    viewer.numbers(seen.all("polyline")[0].attribute("points")) else panic("the shape isn't drawn")
  expect seen.text("standing").y() < standing < crouching < seen.text("full depth").y()
}
