// Reads a poster as a visitor would, by what's drawn where. It only sees the SVG's text, and knows
// none of the positions or colors that the program chose.

// `left` and `top` are how far the enclosing groups have moved it. `fill` is its own, or theirs.
pub data Element {
  tag: Text,
  attributes: Map<Text, Text>,
  words: Text,
  left: F64,
  top: F64,
  fill: Text,
}

pub fn Element.attribute(self, name: Str) -> Text { @attributes.get(name) else "" }

pub fn number(text: Str) -> F64 { text.to_float() else panic("{text} isn't a number") }

pub fn Element.number(self, name: Str) -> F64 { number(@attributes.get(name) else "0") }

pub fn Element.x(self) -> F64 {
  @left + @number(if @tag == "circle" { "cx" } else { "x" })
}

pub fn Element.y(self) -> F64 {
  @top + @number(if @tag == "circle" { "cy" } else { "y" })
}

pub fn Element.distance(self, other: Element) -> F64 { (@x() - other.x()).hypot(@y() - other.y()) }

pub fn numbers(text: Str) -> List<F64> {
  text.split_in(ascii_set(" ,()Mhvz")).filter_map(word => word.to_float())
}

fn attributes_of(tag: Str) -> Map<Text, Text> {
  quoted = tag.replace("'", "\"")
  parts = quoted.split('"').list()
  var attributes = Map<Text, Text>()
  for i in 1..parts.size by 2 {
    name = parts[i - 1].words().last() else panic("a value has no name")
    attributes[name.trim_suffix("=")] = parts[i]
  }

  attributes
}

// In the order that they're drawn.
fn elements_of(page: Str) -> List<Element> {
  var elements = List<Element>(), open = List<Element>()
  for piece in page.split('<').list()[1..] {
    (inside, some(words)) = piece.cut('>') else panic("a tag isn't closed")
    tag = inside.words().first() else panic("a tag is empty")
    if tag.strip_prefix("/") is some(closed) {
      expect open.pop() is some(element) and element.tag == closed
      continue
    }

    var element = Element {
      tag,
      attributes: attributes_of(inside),
      words: words.replace("&#39;", "'"),
      left: 0.0,
      top: 0.0,
      fill: "",
    }

    if open.last() is some(parent) {
      element.left = parent.left
      element.top = parent.top
      element.fill = parent.fill
    }

    if element.attributes.get("fill") is some(fill) { element.fill = fill }

    if numbers(element.attribute("transform")) is [right, down, ..] {
      element.left += right
      element.top += down
    }

    if not inside.ends_with("/") { open.push(element) }
    elements.push(element)
  }

  expect open.is_empty()
  elements
}

// A rectangle on the page.
pub data Area { left: F64, top: F64, width: F64, height: F64 }

pub fn Area.has(self, x: F64, y: F64) -> Bool {
  @left <= x < @left + @width and @top <= y < @top + @height
}

pub fn Element.area(self) -> Area {
  Area { left: @x(), top: @y(), width: @number("width"), height: @number("height") }
}

// Whether an element that's drawn later lies over the middle of this one.
fn is_hidden(elements: [Element], at: Int) -> Bool {
  area = elements[at].area()
  (x, y) = (area.left + area.width / 2.0, area.top + area.height / 2.0)
  elements[at + 1..].any(later => {
    is_solid = later.tag == "svg" or (later.tag == "rect" and later.attribute("fill") != "none")
    is_solid and (is_backdrop(later) or later.area().has(x, y))
  })
}

fn is_backdrop(element: Element) -> Bool { element.attribute("width") == "100%" }

// A length with no unit is in pixels, of which an inch has 96.
pub fn Element.millimeters(self, name: Str) -> F64 {
  length = @attribute(name)
  if length.strip_suffix("mm") is some(digits) {
    number(digits)
  } else {
    number(length) * 25.4 / 96.0
  }
}

pub data Poster { elements: List<Element>, page: Area, frame: Area, patches: List<(Area, Text)> }

pub fn view(page: Str) -> Poster {
  elements = elements_of(page)
  [whole, map] = elements.filter(element => element.tag == "svg") else panic("there's no map")
  [left, top, width, height] = numbers(whole.attribute("viewBox")) else panic("no viewBox")
  expect left == 0.0 and top == 0.0

  // Its stated size is in proportion, to a hundredth of a millimeter.
  expect whole.millimeters("height").is_near(whole.millimeters("width") * height / width, 0.01)

  for at, element in elements {
    if at > 0 and element.tag is "svg" | "rect" | "circle" | "text" and not is_backdrop(element) {
      expect not is_hidden(elements, at)
    }
  }

  // The map's own units are stretched to fill its frame.
  expect map.attribute("preserveAspectRatio") == "none"
  frame = map.area()
  [first_x, first_y, across, down] = numbers(map.attribute("viewBox")) else panic("no viewBox")
  (x_scale, y_scale) = (frame.width / across, frame.height / down)
  var patches = List<(Area, Text)>()
  for path in elements.filter(element => element.tag == "path" and element.attributes.has("fill")) {
    for sides in numbers(path.attribute("d")).chunks(5) {
      area = Area {
        left: frame.left + (sides[0] - first_x) * x_scale,
        top: frame.top + (sides[1] - first_y) * y_scale,
        width: sides[2] * x_scale,
        height: sides[3] * y_scale,
      }

      patches.push((area, path.attribute("fill")))
    }
  }

  Poster { elements, page: Area { left, top, width, height }, frame, patches }
}

pub fn Poster.all(self, tag: Str) -> List<Element> { @elements.filter(each => each.tag == tag) }

pub fn Poster.text(self, words: Str) -> Element {
  [found] = @all("text").filter(text => text.words == words) else panic("not one {words}")
  found
}

// A ring is a hollow circle.
pub fn Poster.rings(self) -> List<Element> { @all("circle").filter(each => each.fill == "none") }

// The disks that the tongues' numbers are written on, on the map or below it.
pub fn Poster.badges(self) -> List<Element> { @all("circle").filter(each => each.fill != "none") }

pub fn Poster.on_map(self, elements: [Element]) -> List<Element> {
  elements.filter(each => @frame.has(each.x(), each.y()))
}

// The words on the map, which are the rings' numbers.
pub fn Poster.ring_numbers(self) -> List<Element> { @on_map(@all("text")) }

// The place among `rings()` of the one that a visitor would take this to belong to.
pub fn Poster.nearest_ring(self, element: Element) -> Int {
  @rings().find_min_by(ring => ring.distance(element)) else panic("there are no rings")
}

// Each arrowhead that's drawn, with the x and the y of its point.
pub fn Poster.arrows(self) -> List<(Element, F64, F64)> {
  @all("polygon").map(arrow => {
    [x, y, ..] = numbers(arrow.attribute("points")) else panic("it has no points")
    (arrow, arrow.left + x, arrow.top + y)
  })
}

pub fn Poster.color_at(self, x: F64, y: F64) -> Text {
  [(_, color)] = @patches.filter(((area, _)) => area.has(x, y)) else panic("not painted once")
  color
}

pub fn Poster.page_color(self) -> Text {
  [backdrop] = @elements.filter(is_backdrop) else panic("not one backdrop")
  backdrop.fill
}

fn luminance(color: Str) -> F64 {
  [red, green, blue] = [1, 3, 5].map(at => {
    level = F64(color[at..at + 2].parse_digits(16) else panic("{color} isn't a color")) / 255.0
    if level <= 0.04045 { level / 12.92 } else { ((level + 0.055) / 1.055).pow(2.4) }
  }) else panic("there are three")

  0.2126 * red + 0.7152 * green + 0.0722 * blue
}

// WCAG's ratio, from 1 to 21. It asks for 3 for a line, and at its strictest 7 for small words.
pub fn contrast(a: Str, b: Str) -> F64 {
  (max(luminance(a), luminance(b)) + 0.05) / (min(luminance(a), luminance(b)) + 0.05)
}

// What the key says of a color. A gain is in percent, from one label up to the next.
pub type Meaning = no | too_close | yes(from: F64, below: F64)

pub fn Poster.meaning(self, color: Str) -> Meaning {
  [swatch] = @all("rect").filter(rect => rect.attribute("fill") == color and not is_backdrop(rect))
    else panic("{color} isn't in the key once")
  area = swatch.area()
  beside = Area { ..area, left: area.left + area.width }
  if @all("text").first_where(text => beside.has(text.x(), text.y())) is some(label) {
    return match label.words {
      "No" => :no
      "Too close to call" => :too_close
      else => panic("the key says {label.words}")
    }
  }

  title = @text("Yes, by this % each crouch:")
  scale = @all("text").filter(text => text.x() >= title.x() and title.y() < text.y() < area.top)
  from = scale.first_where(text => text.x() == area.left) else panic("a shade has no label")
  next = scale.first_where(text => text.x() == area.left + area.width)
  :yes(number(from.words), next.map(text => number(text.words)) else F64.infinity())
}

// The numbers just below the map, each with its x. Each is centered under a tick.
pub fn Poster.tempo_labels(self) -> List<(F64, F64)> {
  bottom = @frame.top + @frame.height
  labels = @all("text").filter(text => bottom < text.y() < bottom + 30.0)
  expect labels.all(text => text.attribute("text-anchor") == "middle")
  expect labels.all(text => @has_tick_at(text.x(), bottom))
  labels.map(text => (number(text.words), text.x()))
}

// The numbers just to the left of the map, each with its y. Each is beside a tick.
pub fn Poster.depth_labels(self) -> List<(F64, F64)> {
  labels = @all("text").filter(text => @frame.left - 30.0 < text.x() < @frame.left)
  expect labels.all(text => @has_tick_at(@frame.left, text.y()))
  labels.map(text => (number(text.words), text.y()))
}

fn Poster.has_tick_at(self, x: F64, y: F64) -> Bool {
  @all("path")
    .any(path => path.attributes.has("stroke") and numbers(path.attribute("d"))[..2] == [x, y])
}
