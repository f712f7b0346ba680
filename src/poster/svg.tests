import ../advice { Goal }
import ../band { Band }
import ../grid { meters, per_minute }
import ../reference
import ../samples { crouch_at, sawtooth, square, still }
import ./viewer { Poster }

// The text between the first `start` and the next `end`.
fn within_marks(text: Str, start: Str, end: Str) -> Text {
  (_, some(rest)) = text.cut_text(start) else panic("{start} is missing")
  rest.cut_text(end).0
}

test "the paths paint each pixel once, in its own color" (moves: List<(u8, u8)>) {
  medium = each(Medium.all)
  grid = Grid { slowest: 10, fastest: 45, deepest: 1, width: 40, height: 9 }
  map = chart.calculate(Swing { rope: 2.0, friction: 0.01 }, reference.shape_of(moves), grid)
  var painted: List<List<Text>> = List.filled(9, List.filled(40, ""))
  for line in pixels(map, medium).text().lines().filter(line => line.starts_with("<path")) {
    color = within_marks(line, "fill='", "'")
    for run in within_marks(line, " d='M", "'").split('M') {
      [some(x), some(y), some(size), ..] = run
          .replace("h", " ")
          .replace("v", " ")
          .words()
          .map(word => word.to_int())
        else panic("not a rectangle")
      expect run.ends_with("v1h-{size}z")
      for column in x..x + size { painted[y][column].add(color) }
    }
  }

  expect painted
    == map.rows.reversed().map(row => row.map(pixel => css(palette.of_pixel(pixel, medium))))
}

test "an axis runs from the middle of its first pixel to the middle of its last" {
  grid = Grid { slowest: 10, fastest: 45, deepest: 1, width: 3, height: 3 }
  expect (x_at(grid, 0.0), x_at(grid, 1.0)) == (84.0 + 133.5, 885.0 - 133.5)
  expect (y_at(grid, 0.0), y_at(grid, 1.0)) == (601.0 - 83.5, 100.0 + 83.5)
}

test "the poster rings each reported pixel, and gives its numbers" {
  swing = Swing { rope: 2.5, friction: 0.01 }
  crouch_shape = shape.parse(sawtooth)
  grid = Grid { slowest: 10, fastest: 45, deepest: 1, width: 89, height: 167 }
  map = chart.calculate(swing, crouch_shape, grid)
  crouches = tongues.gentlest(map)
  page = poster(swing, crouch_shape, map, crouches, advised: none, medium: :screen)
  expect crouches.size == 3 and page.count(`r="5"`) == 3
  for crouch in crouches {
    // Each pixel is 9 wide and 3 high.
    expect page.contains("cx=\"{88 + 9 * crouch.column}.5\" cy=\"{599 - 3 * crouch.row}.5\"")
    expect page.contains(">{meters(crouch.depth)} m deep<")
    expect page.contains(">{per_minute(crouch.tempo)} crouches a minute<")
  }

  expect page.contains(`points="920.0,154.0 1140.0,224.0 1140.0,154.0"`)
  expect page.contains("Too close to call")
}

const sample_swing = Swing { rope: 2.0, friction: 0.01 }

fn view(
  crouch_shape: Shape,
  map: Chart,
  crouches: [Crouch],
  advised: Advice? = none,
  medium: Medium = :screen,
) -> Poster {
  viewer.view(poster(sample_swing, crouch_shape, map, crouches, advised, medium))
}

fn draw(
  crouch_shape: Shape,
  grid: Grid,
  medium: Medium = :screen,
) -> (Chart, List<Crouch>, Poster) {
  map = chart.calculate(sample_swing, crouch_shape, grid)
  crouches = tongues.gentlest(map)
  (map, crouches, view(crouch_shape, map, crouches, medium: medium))
}

// Where the middle of a pixel is, if the pixels share the frame equally.
fn middle(seen: Poster, grid: Grid, row: Int, column: Int) -> (F64, F64) {
  x = seen.frame.left + seen.frame.width * (F64(column) + 0.5) / F64(grid.width)
  y = seen.frame.top + seen.frame.height * (1.0 - (F64(row) + 0.5) / F64(grid.height))
  (x, y)
}

test "a visitor who goes by the axes and the key is told what a plain swing does" {
  crouch_shape = shape.parse(square)
  grid = Grid { slowest: 8, fastest: 48, deepest: 2, width: 150, height: 41 }
  (_, _, seen) = draw(crouch_shape, grid)
  var yeses = 0, noes = 0
  for (tempo, x) in seen.tempo_labels() {
    for (depth, y) in seen.depth_labels() {
      size = reference.trace(sample_swing, crouch_shape, tempo, depth).abs()
      limit = 1.0 + (-0.01 * 60.0 / tempo).exp()
      match seen.meaning(seen.color_at(x, y)) {
        :no => {
          expect size < limit
          noes += 1
        }
        :yes(_, _) => {
          expect size > limit
          yeses += 1
        }
        :too_close => expect size.is_near(limit, 0.3)
      }
    }
  }

  expect yeses >= 15 and noes >= 40
}

test "the key gives each pixel's color its true meaning" {
  // The first has more tongues than there are hues, and the last has none.
  grid = each(
    Grid { slowest: 4, fastest: 45, deepest: 2, width: 150, height: 16 },
    Grid { slowest: 38, fastest: 44, deepest: 0.3, width: 12, height: 40 },
    Grid { slowest: 30, fastest: 45, deepest: 1, width: 3, height: 2 },
  )
  (map, _, seen) = draw(shape.parse(square), grid, each(Medium.all))
  var meanings = Map<Text, viewer.Meaning>()
  for row, verdicts in map.rows {
    for column, verdict in verdicts {
      (x, y) = middle(seen, grid, row, column)
      color = seen.color_at(x, y)
      meaning = copy meanings.get_or_insert_by(color, () => seen.meaning(color))
      expect match verdict {
        :no_growth => meaning == :no
        :too_close => meaning == :too_close
        :grows(growth) =>
          meaning is :yes(from, below) and from <= 100.0 * (growth.gain - 1.0) < below
      }
    }
  }
}

type SmallSide = Int where 2 <= it <= 30

test "each label on an axis is between the pixels that have its tempo or depth" (
  ranges: Grid,
  width: SmallSide,
  height: SmallSide,
) {
  grid = Grid { ..ranges, width, height }
  map = chart.calculate(Swing { rope: 100.0, friction: 0.0 }, shape.parse(still), grid)
  seen = view(shape.parse(square), map, [])
  (tempos, depths) = (seen.tempo_labels(), seen.depth_labels())
  expect tempos.size >= 2 and depths.size >= 2

  // A position is rounded to a tenth.
  for column in 0..width {
    (pixel_x, _) = middle(seen, grid, 0, column)
    for (tempo, x) in tempos {
      if x < pixel_x - 0.06 { expect tempo <= per_minute(grid.tempo(column)) }
      if x > pixel_x + 0.06 { expect tempo >= per_minute(grid.tempo(column)) }
    }
  }

  for row in 0..height {
    (_, pixel_y) = middle(seen, grid, row, 0)
    for (depth, y) in depths {
      if y > pixel_y + 0.06 { expect depth <= meters(grid.depth(row)) }
      if y < pixel_y - 0.06 { expect depth >= meters(grid.depth(row)) }
    }
  }
}

test "each axis has its own title, and the shape's panel has standing at the top" {
  (_, _, seen) =
    draw(shape.parse(square), Grid { slowest: 8, fastest: 9, deepest: 1, width: 2, height: 2 })
  (tempo, depth) = (seen.text("Tempo (crouches a minute)"), seen.text("Depth of crouch (meters)"))
  expect tempo.x() > seen.frame.left and tempo.y() > seen.frame.top + seen.frame.height
  expect depth.x() < seen.frame.left and depth.y() < seen.frame.top + seen.frame.height

  [_, standing, _, crouching, ..] =
    viewer.numbers(seen.all("polyline")[0].attribute("points")) else panic("the shape isn't drawn")
  expect seen.text("standing").y() < standing < crouching < seen.text("full depth").y()
}

// It has more tongues than fit on a line of cards, and both of its sides cut one off.
const crowded = Grid { slowest: 4.85, fastest: 36, deepest: 2, width: 150, height: 16 }

test "each ring is on its crouch's pixel, and a number beside it is that tongue's" {
  (_, crouches, seen) = draw(shape.parse(square), crowded)
  rings = seen.rings()
  expect crouches.size > 5 and rings.size == crouches.size
  for i, crouch in crouches {
    (x, y) = middle(seen, crowded, crouch.row, crouch.column)
    expect rings[i].x().is_near(x, 0.06) and rings[i].y().is_near(y, 0.06)
    expect seen.meaning(seen.color_at(rings[i].x(), rings[i].y())) is :yes(_, _)
    expect is_hue_of(crouch, rings[i].attribute("stroke"))
  }

  numbers = seen.ring_numbers()
  expect numbers.size > 5
  for number in numbers {
    expect number.words == "{crouches[seen.nearest_ring(number)].growth.tongue}"
  }
}

test "with twenty tongues, each number is still nearest to its own ring" {
  grid = Grid { slowest: 2, fastest: 47, deepest: 0.4, width: 801, height: 101 }
  crouch_shape = shape.parse(square)
  map = chart.calculate(Swing { rope: 2.0, friction: 0.0 }, crouch_shape, grid)
  crouches = tongues.gentlest(map)
  seen = view(crouch_shape, map, crouches)
  numbers = seen.ring_numbers()
  expect numbers.size >= 10
  for number in numbers {
    expect number.words == "{crouches[seen.nearest_ring(number)].growth.tongue}"
  }
}

test "wherever the crouches are, a number is clear of the rest, and a lone ring has one" (
  places: List<(u8, u8)>,
) {
  // The pixels are about 5 wide and 12 high, and the crouches crowd into one of the corners.
  grid = Grid { slowest: 900, fastest: 1000, deepest: 1, width: 160, height: 40 }
  (first_column, first_row) = (each(0, 120), each(0, 28))
  crouches = List.filled_by(min(places.size, 12), i => {
    (column, row) = (first_column + Int(places[i].0) % 40, first_row + Int(places[i].1) % 12)
    crouch_at(grid, row, column, tongue: i + 1)
  })

  crouch_shape = shape.parse(still)
  map = chart.calculate(sample_swing, crouch_shape, grid)
  seen = view(crouch_shape, map, crouches)
  circles = seen.on_map(seen.all("circle"))
  (rings, badges) = (seen.on_map(seen.rings()), seen.on_map(seen.badges()))
  numbers = seen.ring_numbers()
  expect rings.size == crouches.size and numbers.size == badges.size
  for i, badge in badges {
    radius = badge.number("r")
    expect numbers[i].words == "{seen.nearest_ring(badge) + 1}"
    expect circles.count(other => other.distance(badge) < radius + other.number("r")) == 1
    expect seen.frame.has(badge.x() - radius, badge.y() - radius)
    expect seen.frame.has(badge.x() + radius, badge.y() + radius)
  }

  for i, ring in rings {
    is_lone = rings.count(other => other.distance(ring) < 80.0) == 1
    if is_lone { expect numbers.any(number => number.words == "{i + 1}") }
  }
}

fn is_hue_of(crouch: Crouch, color: Str) -> Bool {
  List.filled_by(10, shade => css(palette.of_tongue(crouch.growth.tongue, shade))).has(color)
}

test "each crouch has a card of its own on the page, with its own numbers" {
  (_, crouches, seen) = draw(shape.parse(square), crowded)
  title = seen.text("The gentlest successful crouch in each tongue:")
  badges = seen.all("circle").filter(circle => circle.y() > title.y())
  expect badges.size == crouches.size
  expect crouches[0].column == 149 and crouches[crouches.size - 1].column == 0
  for i, crouch in crouches {
    card = viewer.Area { left: badges[i].x(), top: badges[i].y(), width: 200.0, height: 50.0 }
    tongue = crouch.growth.tongue
    note = if crouch.column is 0 | 149 { ", at the map's side" } else { "" }
    expect seen.all("text").filter(text => card.has(text.x(), text.y())).map(text => text.words)
      == [
        "{tongue}",
        "{meters(crouch.depth)} m deep",
        "{per_minute(crouch.tempo)} crouches a minute",
        "{tongue} {if tongue == 1 { "pass" } else { "passes" }} per crouch{note}",
      ]
    expect is_hue_of(crouch, badges[i].attribute("fill"))
    expect seen.page.has(card.left + card.width, card.top + card.height)
  }
}

test "a poster says that nothing grows just when that's so" {
  (text, grows) = each((square, true), (still, false))
  (_, _, seen) = draw(shape.parse(text), crowded)
  expect seen.all("text").any(each => each.words == "No pixel of this map clearly grows.") != grows
}

test "each advised band is a bar across its own pixels, with an arrow at the advised tempo" {
  crouch_shape = shape.parse(sawtooth)
  grid = Grid { slowest: 14, fastest: 48, deepest: 1.5, width: each(120, 1000), height: 16 }
  (map, crouches, plain) = draw(crouch_shape, grid)
  goal = Goal { seconds: 15, slip: each(0, 1.5), riders: [2.1] }
  advised = advice.advise(sample_swing, crouch_shape, map, crouches, goal)
  seen = view(crouch_shape, map, crouches, advised)
  beats = advised.answers.filter_map(answer => answer.beat)

  // The last arrow is the key's.
  expect beats.size == 2 and seen.arrows().size == 3 and plain.arrows().is_empty()
  expect seen.text("Advised crouch").y().is_near(seen.arrows()[2].2, 10.0)
  half = seen.frame.width / F64(grid.width) / 2.0
  for i, beat in beats {
    (x, y) = middle(seen, grid, beat.row, beat.column)
    (arrow, arrow_x, arrow_y) = seen.arrows()[i]
    expect arrow_x.is_near(x, 0.06) and y - 4.0 < arrow_y < y
    expect arrow.attribute("fill") == css(palette.advice)

    from = middle(seen, grid, beat.row, beat.band.first).0 - half
    to = middle(seen, grid, beat.row, beat.band.last).0 + half
    lines = seen.all("line").filter(line => line.y().is_near(y, 0.06))
    expect lines.any(line => {
      line.number("x1").is_near(from, 0.06) and line.number("x2").is_near(to, 0.06)
    })
  }

  // The map and its rings are as they were.
  expect seen.patches == plain.patches
  expect seen.rings() == plain.rings()
}

test "wherever a bar is, no number covers it, and a ring with room below it keeps its number" (
  place: (u8, u8),
  rise: u8,
  shift: u8,
  reach: (u8, u8),
) {
  // The pixels are about 3 wide and 2 high.
  grid = Grid { slowest: 900, fastest: 1000, deepest: 1, width: 256, height: 256 }
  (column, row) = (Int(place.0), Int(place.1))
  crouch = crouch_at(grid, row, column, tongue: 1)
  advised = (column + Int(shift) % 21 - 10).clamp(0, 255)
  beat = Beat {
    row: min(row + Int(rise) % 16, 255),
    column: advised,
    tempo: crouch.tempo,
    depth: crouch.depth,
    band: Band {
      first: max(advised - Int(reach.0) % 20, 0),
      last: min(advised + Int(reach.1) % 20, 255),
    },
    seconds: 1.0,
  }

  drawn: Html = "{markers(grid, [crouch], [bar_of(grid, beat)], theme_for(:screen))}"
  blank = chart.calculate(sample_swing, shape.parse(still), Grid { ..grid, width: 2, height: 2 })
  page: Html = "<svg width='9' height='9' viewBox='0 0 9 9'>{pixels(blank, :screen)}{drawn}</svg>"
  seen = viewer.view(page.xml())
  badges = seen.badges()
  expect badges.size == 1 or row < 20
  for badge in badges {
    (x, y, radius) = (badge.x(), badge.y(), badge.number("r"))
    expect seen.frame.has(x - radius, y - radius) and seen.frame.has(x + radius, y + radius)
    for line in seen.all("line") {
      near_x = x.clamp(line.number("x1"), line.number("x2"))
      near_y = y.clamp(line.y() + line.number("y1"), line.y() + line.number("y2"))
      expect (x - near_x).hypot(y - near_y) > radius + 3.0
    }

    (arrow, _, _) = seen.arrows()[0]
    for corner in viewer.numbers(arrow.attribute("points")).chunks(2) {
      expect (x - corner[0]).hypot(y - arrow.top - corner[1]) > radius
    }
  }
}

// It has every part: rings and cards in every hue, bars, and answers with and without advice.
fn full_poster(medium: Medium) -> Poster {
  crouch_shape = shape.parse(square)
  (map, crouches, _) = draw(crouch_shape, crowded)
  goal = Goal { seconds: 20, slip: 2, riders: [] }
  advised = advice.advise(sample_swing, crouch_shape, map, crouches, goal)
  expect advised.answers.any(answer => answer.beat is none)
  expect advised.answers.any(answer => answer.beat is not none)
  view(crouch_shape, map, crouches, advised, medium)
}

fn without_colors(element: viewer.Element) -> viewer.Element {
  var bare = viewer.Element { ..element, fill: "" }
  bare.attributes.retain((name, _) => name is not "fill" | "stroke")

  // A number's outline is only on paper.
  if bare.tag == "circle" and element.fill != "none" {
    _ = bare.attributes.swap_remove("stroke-width")
  }

  bare
}

test "a poster for paper has the screen's layout and words" {
  (paper, screen) = (full_poster(:paper), full_poster(:screen))

  // Only its stated size differs.
  var resized = copy paper.elements
  for name in ["width", "height"] {
    resized[0].attributes[name] = screen.elements[0].attribute(name)
  }

  expect resized.map(without_colors) == screen.elements.map(without_colors)
}

test "on paper the page is white, and every word and line is dark" {
  seen = full_poster(:paper)
  expect seen.page_color() == "#ffffff"
  for text in seen.all("text") { expect viewer.contrast(text.fill, "#ffffff") > 7.0 }

  // A bar's bright core is drawn inside its dark outline.
  for element in seen.elements {
    stroke = element.attributes.get("stroke") else continue
    expect viewer.contrast(stroke, "#ffffff") > 7.0 or stroke == css(palette.advice)
  }
}

test "on paper each ring, number and bar stands out from the page" {
  seen = full_poster(:paper)
  for mark in seen.all("circle") + seen.all("polygon") {
    expect viewer.contrast(mark.attribute("stroke"), "#ffffff") > 7.0
  }

  // A ring lies on a tongue's tip, among pixels that are too close to call.
  for ring in seen.rings() {
    expect viewer.contrast(ring.attribute("stroke"), css(Medium.paper.too_close)) > 3.0
  }

  groups = seen.all("g").filter(group => group.attributes.has("stroke"))
  expect groups.size == 2 * seen.arrows().size
  for pair in groups.chunks(2) {
    (outline, core) = (pair[0], pair[1])
    expect viewer.contrast(outline.attribute("stroke"), "#ffffff") > 7.0
    expect outline.number("stroke-width") >= core.number("stroke-width") + 3.0
  }
}

// A poster with a card for each tongue. If there's a goal, those that are true have a crouch
// advised.
fn poster_with(is_advised: [Bool], goal: Goal?, medium: Medium) -> Poster {
  grid = Grid { slowest: 900, fastest: 1000, deepest: 1, width: 8, height: 4 }
  crouches = List.filled_by(is_advised.size, i => crouch_at(grid, 1 + i % 3, i % 8, tongue: i + 1))
  answers = List.filled_by(crouches.size, i => {
    Crouch { row, column, tempo, depth, .. } = crouches[i]
    band = Band { first: column, last: column }
    beat = Beat { row, column, tempo, depth, band, seconds: 1.0 }
    Answer { tongue: i + 1, beat: if is_advised[i] { beat } else { none } }
  })

  crouch_shape = shape.parse(still)
  map = chart.calculate(sample_swing, crouch_shape, grid)
  advised = goal.map(asked => Advice { goal: asked, answers })
  view(crouch_shape, map, crouches, advised, medium)
}

test "whatever is on it, a poster for paper fills the width of a sheet, and no more" (
  is_advised: List<Bool>,
  goal: Goal?,
) {
  // A4 is narrower than Letter, and Letter is shorter. This leaves half an inch on each side.
  whole = poster_with(is_advised, goal, :paper).all("svg")[0]
  expect 170.0 < whole.millimeters("width") <= 210.0 - 25.4
  if is_advised.size <= 12 { expect whole.millimeters("height") <= 279.4 - 25.4 }
}

test "a poster for the screen has a pixel for each of its units" (
  is_advised: List<Bool>,
  goal: Goal?,
) {
  seen = poster_with(is_advised, goal, :screen)
  expect seen.all("svg")[0].area() == seen.page
}

test "a poster says when its times hold just if it advises a crouch, clear of all else" (
  is_advised: List<Bool>,
  goal: Goal?,
) {
  seen = poster_with(is_advised, goal, each(Medium.all))
  if goal is none or not is_advised.has(true) {
    expect seen.all("text").all(text => not text.words.contains("in step"))
    return
  }

  line = seen.text(
    "The times hold once the swing is in step with the crouching. "
      + "A start that's out of step can take much longer."
  )
  expect viewer.contrast(line.fill, seen.page_color()) > 7.0

  // Its letters reach less than their size above the baseline, and are half that wide on average.
  size = line.number("font-size")
  expect size >= 14.0 and line.x() == seen.frame.left
  expect seen.page.has(line.x() + 0.6 * size * F64(line.words.size), line.y() + size)
  for circle in seen.all("circle") { expect circle.y() + circle.number("r") < line.y() - size }
  expect seen.all("text").count(text => text.y() + 8.0 > line.y() - size) == 1
}
