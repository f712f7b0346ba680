import ../advice { Goal }
import ./svg { full_poster, poster_with }
import ./viewer

fn without_colors(element: viewer.Element) -> viewer.Element {
  var bare = viewer.Element { ..element, fill: "" }
  bare.attributes.retain((name, _) => name is not "fill" | "stroke")

  // A number's outline is only on paper.
  if bare.tag == "circle" and element.fill != "none" {
    _ = bare.attributes.swap_remove("stroke-width")
  }

  bare
}

expect css(Color { red: 1, green: 171, blue: 255 }) == "#01abff"

test "a poster for paper has the screen's layout and words" {
  (paper, screen) = (full_poster(:paper), full_poster(:screen))

  // Only its stated size differs.
  var resized = copy paper.elements
  for name in ["width", "height"] {
    resized[0].attributes[name] = screen.elements[0].attribute(name)
  }

  expect resized.map(without_colors) == screen.elements.map(without_colors)
}

test "on paper the page is white, and every word and line is dark" {
  seen = full_poster(:paper)
  expect seen.page_color() == "#ffffff"
  for text in seen.all("text") { expect viewer.contrast(text.fill, "#ffffff") > 7.0 }

  // A bar's bright core is drawn inside its dark outline.
  for element in seen.elements {
    stroke = element.attributes.get("stroke") else continue
    expect viewer.contrast(stroke, "#ffffff") > 7.0 or stroke == css(palette.advice)
  }
}

test "on paper each ring, number and bar stands out from the page" {
  seen = full_poster(:paper)
  for mark in seen.all("circle") + seen.all("polygon") {
    expect viewer.contrast(mark.attribute("stroke"), "#ffffff") > 7.0
  }

  // A ring lies on a tongue's tip, among pixels that are too close to call.
  for ring in seen.rings() {
    expect viewer.contrast(ring.attribute("stroke"), css(Medium.paper.too_close)) > 3.0
  }

  groups = seen.all("g").filter(group => group.attributes.has("stroke"))
  expect groups.size == 2 * seen.arrows().size
  for pair in groups.chunks(2) {
    (outline, core) = (pair[0], pair[1])
    expect viewer.contrast(outline.attribute("stroke"), "#ffffff") > 7.0
    expect outline.number("stroke-width") >= core.number("stroke-width") + 3.0
  }
}

test "whatever is on it, a poster for paper fills the width of a sheet, and no more" (
  is_advised: List<Bool>,
  goal: Goal?,
) {
  // A4 is narrower than Letter, and Letter is shorter. This leaves half an inch on each side.
  whole = poster_with(is_advised, goal, :paper).all("svg")[0]
  expect 170.0 < whole.millimeters("width") <= 210.0 - 25.4
  if is_advised.size <= 12 { expect whole.millimeters("height") <= 279.4 - 25.4 }
}

test "a poster for the screen has a pixel for each of its units" (
  is_advised: List<Bool>,
  goal: Goal?,
) {
  seen = poster_with(is_advised, goal, :screen)
  expect seen.all("svg")[0].area() == seen.page
}
