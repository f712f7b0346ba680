import ../advice { Goal }
import ../band { Band }
import ../grid { meters, per_minute }
import ../samples { crouch_at, sawtooth, square, still }
import ./viewer { Poster }

pub const sample_swing = Swing { rope: 2.0, friction: 0.01 }

// It has more tongues than fit on a line of cards, and both of its sides cut one off.
pub const crowded = Grid { slowest: 4.85, fastest: 36, deepest: 2, width: 150, height: 16 }

// The poster for the sample swing, as a visitor sees it.
pub fn view(
  crouch_shape: Shape,
  map: Chart,
  crouches: [Crouch],
  advised: Advice? = none,
  medium: Medium = :screen,
) -> Poster {
  viewer.view(poster(sample_swing, crouch_shape, map, crouches, advised, medium))
}

// Maps the sample swing, and views its poster.
pub fn draw(
  crouch_shape: Shape,
  grid: Grid,
  medium: Medium = :screen,
) -> (Chart, List<Crouch>, Poster) {
  map = chart.calculate(sample_swing, crouch_shape, grid)
  crouches = tongues.gentlest(map)
  (map, crouches, view(crouch_shape, map, crouches, medium: medium))
}

pub fn is_hue_of(crouch: Crouch, color: Str) -> Bool {
  List.filled_by(10, shade => css(palette.of_tongue(crouch.growth.tongue, shade))).has(color)
}

// Where the middle of a pixel is, if the pixels share the frame equally.
pub fn middle(seen: Poster, grid: Grid, row: Int, column: Int) -> (F64, F64) {
  x = seen.frame.left + seen.frame.width * (F64(column) + 0.5) / F64(grid.width)
  y = seen.frame.top + seen.frame.height * (1.0 - (F64(row) + 0.5) / F64(grid.height))
  (x, y)
}

test "the poster rings each reported pixel, and gives its numbers" {
  swing = Swing { rope: 2.5, friction: 0.01 }
  crouch_shape = shape.parse(sawtooth)
  grid = Grid { slowest: 10, fastest: 45, deepest: 1, width: 89, height: 167 }
  map = chart.calculate(swing, crouch_shape, grid)
  crouches = tongues.gentlest(map)
  page = poster(swing, crouch_shape, map, crouches, advised: none, medium: :screen)
  expect crouches.size == 3 and page.count(`r="5"`) == 3
  for crouch in crouches {
    // Each pixel is 9 wide and 3 high.
    expect page.contains("cx=\"{88 + 9 * crouch.column}.5\" cy=\"{599 - 3 * crouch.row}.5\"")
    expect page.contains(">{meters(crouch.depth)} m deep<")
    expect page.contains(">{per_minute(crouch.tempo)} crouches a minute<")
  }

  expect page.contains(`points="920.0,154.0 1140.0,224.0 1140.0,154.0"`)
  expect page.contains("Too close to call")
}

test "the key gives each pixel's color its true meaning" {
  // The first has more tongues than there are hues, and the last has none.
  grid = each(
    Grid { slowest: 4, fastest: 45, deepest: 2, width: 150, height: 16 },
    Grid { slowest: 38, fastest: 44, deepest: 0.3, width: 12, height: 40 },
    Grid { slowest: 30, fastest: 45, deepest: 1, width: 3, height: 2 },
  )
  (map, _, seen) = draw(shape.parse(square), grid, each(Medium.all))
  var meanings = Map<Text, viewer.Meaning>()
  for row, verdicts in map.rows {
    for column, verdict in verdicts {
      (x, y) = middle(seen, grid, row, column)
      color = seen.color_at(x, y)
      meaning = copy meanings.get_or_insert_by(color, () => seen.meaning(color))
      expect match verdict {
        :no_growth => meaning == :no
        :too_close => meaning == :too_close
        :grows(growth) =>
          meaning is :yes(from, below) and from <= 100.0 * (growth.gain - 1.0) < below
      }
    }
  }
}

test "each axis has its own title, and the shape's panel has standing at the top" {
  (_, _, seen) =
    draw(shape.parse(square), Grid { slowest: 8, fastest: 9, deepest: 1, width: 2, height: 2 })
  (tempo, depth) = (seen.text("Tempo (crouches a minute)"), seen.text("Depth of crouch (meters)"))
  expect tempo.x() > seen.frame.left and tempo.y() > seen.frame.top + seen.frame.height
  expect depth.x() < seen.frame.left and depth.y() < seen.frame.top + seen.frame.height

  [_, standing, _, crouching, ..] =
    viewer.numbers(seen.all("polyline")[0].attribute("points")) else panic("the shape isn't drawn")
  expect seen.text("standing").y() < standing < crouching < seen.text("full depth").y()
}

test "each crouch has a card of its own on the page, with its own numbers" {
  (_, crouches, seen) = draw(shape.parse(square), crowded)
  title = seen.text("The gentlest successful crouch in each tongue:")
  badges = seen.all("circle").filter(circle => circle.y() > title.y())
  expect badges.size == crouches.size
  expect crouches[0].column == 149 and crouches[crouches.size - 1].column == 0
  for i, crouch in crouches {
    card = viewer.Area { left: badges[i].x(), top: badges[i].y(), width: 200.0, height: 50.0 }
    tongue = crouch.growth.tongue
    note = if crouch.column is 0 | 149 { ", at the map's side" } else { "" }
    expect seen.all("text").filter(text => card.has(text.x(), text.y())).map(text => text.words)
      == [
        "{tongue}",
        "{meters(crouch.depth)} m deep",
        "{per_minute(crouch.tempo)} crouches a minute",
        "{tongue} {if tongue == 1 { "pass" } else { "passes" }} per crouch{note}",
      ]
    expect is_hue_of(crouch, badges[i].attribute("fill"))
    expect seen.page.has(card.left + card.width, card.top + card.height)
  }
}

test "a poster says that nothing grows just when that's so" {
  (text, grows) = each((square, true), (still, false))
  (_, _, seen) = draw(shape.parse(text), crowded)
  expect seen.all("text").any(each => each.words == "No pixel of this map clearly grows.") != grows
}

// It has every part: rings and cards in every hue, bars, and answers with and without advice.
fn full_poster(medium: Medium) -> Poster {
  crouch_shape = shape.parse(square)
  (map, crouches, _) = draw(crouch_shape, crowded)
  goal = Goal { seconds: 20, slip: 2, riders: [] }
  advised = advice.advise(sample_swing, crouch_shape, map, crouches, goal)
  expect advised.answers.any(answer => answer.beat is none)
  expect advised.answers.any(answer => answer.beat is not none)
  view(crouch_shape, map, crouches, advised, medium)
}

fn without_colors(element: viewer.Element) -> viewer.Element {
  var bare = viewer.Element { ..element, fill: "" }
  bare.attributes.retain((name, _) => name is not "fill" | "stroke")

  // A number's outline is only on paper.
  if bare.tag == "circle" and element.fill != "none" {
    _ = bare.attributes.swap_remove("stroke-width")
  }

  bare
}

test "a poster for paper has the screen's layout and words" {
  (paper, screen) = (full_poster(:paper), full_poster(:screen))

  // Only its stated size differs.
  var resized = copy paper.elements
  for name in ["width", "height"] {
    resized[0].attributes[name] = screen.elements[0].attribute(name)
  }

  expect resized.map(without_colors) == screen.elements.map(without_colors)
}

test "on paper the page is white, and every word and line is dark" {
  seen = full_poster(:paper)
  expect seen.page_color() == "#ffffff"
  for text in seen.all("text") { expect viewer.contrast(text.fill, "#ffffff") > 7.0 }

  // A bar's bright core is drawn inside its dark outline.
  for element in seen.elements {
    stroke = element.attributes.get("stroke") else continue
    expect viewer.contrast(stroke, "#ffffff") > 7.0 or stroke == css(palette.advice)
  }
}

test "on paper each ring, number and bar stands out from the page" {
  seen = full_poster(:paper)
  for mark in seen.all("circle") + seen.all("polygon") {
    expect viewer.contrast(mark.attribute("stroke"), "#ffffff") > 7.0
  }

  // A ring lies on a tongue's tip, among pixels that are too close to call.
  for ring in seen.rings() {
    expect viewer.contrast(ring.attribute("stroke"), css(Medium.paper.too_close)) > 3.0
  }

  groups = seen.all("g").filter(group => group.attributes.has("stroke"))
  expect groups.size == 2 * seen.arrows().size
  for pair in groups.chunks(2) {
    (outline, core) = (pair[0], pair[1])
    expect viewer.contrast(outline.attribute("stroke"), "#ffffff") > 7.0
    expect outline.number("stroke-width") >= core.number("stroke-width") + 3.0
  }
}

// A poster with a card for each tongue. If there's a goal, those that are true have a crouch
// advised.
fn poster_with(is_advised: [Bool], goal: Goal?, medium: Medium) -> Poster {
  grid = Grid { slowest: 900, fastest: 1000, deepest: 1, width: 8, height: 4 }
  crouches = List.filled_by(is_advised.size, i => crouch_at(grid, 1 + i % 3, i % 8, tongue: i + 1))
  answers = List.filled_by(crouches.size, i => {
    Crouch { row, column, tempo, depth, .. } = crouches[i]
    band = Band { first: column, last: column }
    beat = Beat { row, column, tempo, depth, band, seconds: 1.0 }
    Answer { tongue: i + 1, beat: if is_advised[i] { beat } else { none } }
  })

  crouch_shape = shape.parse(still)
  map = chart.calculate(sample_swing, crouch_shape, grid)
  advised = goal.map(asked => Advice { goal: asked, answers })
  view(crouch_shape, map, crouches, advised, medium)
}

test "whatever is on it, a poster for paper fills the width of a sheet, and no more" (
  is_advised: List<Bool>,
  goal: Goal?,
) {
  // A4 is narrower than Letter, and Letter is shorter. This leaves half an inch on each side.
  whole = poster_with(is_advised, goal, :paper).all("svg")[0]
  expect 170.0 < whole.millimeters("width") <= 210.0 - 25.4
  if is_advised.size <= 12 { expect whole.millimeters("height") <= 279.4 - 25.4 }
}

test "a poster for the screen has a pixel for each of its units" (
  is_advised: List<Bool>,
  goal: Goal?,
) {
  seen = poster_with(is_advised, goal, :screen)
  expect seen.all("svg")[0].area() == seen.page
}

test "a poster says when its times hold just if it advises a crouch, clear of all else" (
  is_advised: List<Bool>,
  goal: Goal?,
) {
  seen = poster_with(is_advised, goal, each(Medium.all))
  if goal is none or not is_advised.has(true) {
    expect seen.all("text").all(text => not text.words.contains("in step"))
    return
  }

  line = seen.text(
    "The times hold once the swing is in step with the crouching. "
      + "A start that's out of step can take much longer."
  )
  expect viewer.contrast(line.fill, seen.page_color()) > 7.0

  // Its letters reach less than their size above the baseline, and are half that wide on average.
  size = line.number("font-size")
  expect size >= 14.0 and line.x() == seen.frame.left
  expect seen.page.has(line.x() + 0.6 * size * F64(line.words.size), line.y() + size)
  for circle in seen.all("circle") { expect circle.y() + circle.number("r") < line.y() - size }
  expect seen.all("text").count(text => text.y() + 8.0 > line.y() - size) == 1
}
