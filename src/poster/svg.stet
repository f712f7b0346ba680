// The chart as a poster, with axes, a key, the gentlest crouches and any advice.
import markup
import ../advice { Advice, Answer, Beat }
import ../chart { Chart }
import ../grid { Grid }
import ../palette { Color, Medium }
import ../report
import ../shape { Shape }
import ../swing { Swing }
import ../ticks
import ../tongues { Crouch }
import ./theme { Theme, css, hairline, ink, mark_color, theme_for }

// A chart of any size is stretched to fill this frame. The default one fits it pixel for pixel.
const left = 84
const top = 100
const frame_width = 801
const frame_height = 501
const bottom = top + frame_height

const page_width = 1170
const panel_left = 920
const panel_width = 220

const cards_top = bottom + 112
const cards_per_line = 4
const card_width = 268
const card_height = 72

const answer_height = 30
const caveat_height = 42
const longest_heading = 110  // characters

// The pixels of a row from `start` up to `end`, which all have one color.
data Run { start: Size, end: Size, color: Color }

// The runs of the row that's y pixels from the top.
fn runs_at(chart: Chart, y: Int, medium: Medium) -> List<Run> {
  require 0 <= y < chart.grid.height
  spec row = chart.rows[chart.grid.height - 1 - y]

  // They cover the row from side to side, with no gap and no overlap.
  claim result.size > 0 and result[0].start == 0 and result[result.size - 1].end == chart.grid.width
  claim every i in 1..result.size { result[i].start == result[i - 1].end }

  // Each pixel has the color of its own verdict.
  claim every run in result {
    run.start < run.end <= row.size
      and every x in run.start..run.end { run.color == palette.of_pixel(row[x], medium) }
  }

  colors = chart.rows[chart.grid.from_top(y)].map(pixel => palette.of_pixel(pixel, medium))
  var runs = List<Run>(), start = 0
  for end in 1..=colors.size {
    if end < colors.size and colors[end] == colors[start] { continue }
    runs.push(Run { start, end, color: colors[start] })
    start = end
  }

  runs
}

// Draws a path for each color, made of a rectangle for each run of it along a row.
fn pixels(chart: Chart, medium: Medium) -> Html {
  var outlines = Map<Color, Text>()
  for y in reverse 0..chart.grid.height {
    for run in runs_at(chart, y, medium) {
      size = run.end - run.start
      outlines.get_or_insert(run.color, "").add("M{run.start} {y}h{size}v1h-{size}z")
    }
  }

  var paths = List<Html>()
  for color, outline in outlines { paths.push("<path fill='{css(color)}' d='{outline}'/>\n") }
  """
    <svg x="{left}" y="{top}" width="{frame_width}" height="{frame_height}"
      viewBox="0 0 {chart.grid.width} {chart.grid.height}" preserveAspectRatio="none"
      shape-rendering="crispEdges">
    {paths}</svg>
    """
}

// `along` is 0 at the middle of the first pixel, and 1 at the middle of the last.
fn x_at(grid: Grid, along: F64) -> F64 {
  F64(left) + (0.5 + along * F64(grid.width - 1)) * F64(frame_width) / F64(grid.width)
}

fn y_at(grid: Grid, along: F64) -> F64 {
  F64(bottom) - (0.5 + along * F64(grid.height - 1)) * F64(frame_height) / F64(grid.height)
}

fn axes(grid: Grid, theme: Theme) -> Html {
  color = theme.faint
  var marks = List<Html>()
  for tick in ticks.of_tempos(grid.slowest, grid.fastest) {
    x = x_at(grid, tick.along).to_fixed(1)
    marks.push("<path d='M{x} {bottom}v6' stroke='{color}'/>")
    marks.push("<text x='{x}' y='{bottom + 22}' text-anchor='middle'>{tick.label}</text>\n")
  }

  for tick in ticks.of_depths(grid.deepest) {
    y = y_at(grid, tick.along).to_fixed(1)
    marks.push("<path d='M{left} {y}h-6' stroke='{color}'/>")
    marks.push("<text x='{left - 10}' y='{y}' dy='4' text-anchor='end'>{tick.label}</text>\n")
  }

  """
    <rect x="{left - 1}" y="{top - 1}" width="{frame_width + 2}" height="{frame_height + 2}"
      fill="none" stroke="{hairline}"/>
    <g font-size="12">{marks}</g>
    <g font-size="15" text-anchor="middle">
      <text x="{left + frame_width / 2}" y="{bottom + 48}">Tempo (crouches a minute)</text>
      <text transform="translate(22 {top + frame_height / 2}) rotate(-90)">Depth of crouch (meters)</text>
    </g>
    """
}

fn heading(x: Int, y: Int, words: Str, theme: Theme) -> Html {
  "<text x='{x}' y='{y}' font-size='16' font-weight='bold' fill='{theme.bold}'>{words}</text>"
}

// A tongue's number on a disk of its color.
fn badge(tongue: Int, theme: Theme) -> Html {
  color = mark_color(tongue)
  disk: Html = if theme.badge_outline is some(outline) {
    "<circle r='11' fill='{color}' stroke='{outline}' stroke-width='1.5'/>"
  } else {
    "<circle r=\"11\" fill=\"{color}\"/>"
  }

  """
    {disk}
    <text y="4.5" font-size="13" font-weight="bold" text-anchor="middle" fill="{ink}">{tongue}</text>
    """
}

data Spot { x: F64, y: F64 }

fn Spot.distance(self, other: Spot) -> F64 { (@x - other.x).hypot(@y - other.y) }

// An advised band, from the outer edge of its first pixel to that of its last, and its own pixel.
data Bar { from: F64, to: F64, advised: Spot }

fn bar_of(grid: Grid, beat: Beat) -> Bar {
  last_column = F64(grid.width - 1)
  Bar {
    from: x_at(grid, (F64(beat.band.first) - 0.5) / last_column),
    to: x_at(grid, (F64(beat.band.last) + 0.5) / last_column),
    advised: Spot {
      x: x_at(grid, F64(beat.column) / last_column),
      y: y_at(grid, F64(beat.row) / F64(grid.height - 1)),
    },
  }
}

// The upright ends and the arrowhead show even a band that's thinner than a line, and the dark
// outline sets it off from the bright shades.
fn Bar.drawing(self) -> Html {
  (from, to, x) = (@from.to_fixed(1), @to.to_fixed(1), @advised.x.to_fixed(1))
  strokes: Html = """
    <line x1="{from}" x2="{to}"/><line x1="{from}" x2="{from}" y1="-5" y2="5"/><line x1="{to}" x2="{to}" y1="-5" y2="5"/>
    """
  color = css(palette.advice)
  """
    <g transform="translate(0 {@advised.y.to_fixed(1)})" stroke-linecap="square">
      <g stroke="{ink}" stroke-width="7">{strokes}</g>
      <g stroke="{color}" stroke-width="4">{strokes}</g>
      <polygon points="{x},-3 {(@advised.x - 7.0).to_fixed(1)},-17 {(@advised.x + 7.0).to_fixed(1)},-17"
        fill="{color}" stroke="{ink}" stroke-width="1.5"/>
    </g>

    """
}

// Whether a number at this spot would cover some of the bar, its ends or its arrowhead.
fn Bar.is_under(self, spot: Spot) -> Bool {
  @from - 20.0 < spot.x < @to + 20.0 and @advised.y - 30.0 < spot.y < @advised.y + 20.0
}

// A place to the right or the left of a ring for its number, or below it if a bar is in the way.
// It's inside the frame, clear of the bars and the other numbers, and plainly nearer to this ring
// than to any other.
fn spot_for_badge(ring: Spot, rings: [Spot], badges: [Spot], bars: [Bar]) -> Spot? {
  y = ring.y.clamp(F64(top + 13), F64(bottom - 13))
  var spots: List<Spot> = [Spot { x: ring.x + 22.0, y }, Spot { x: ring.x - 22.0, y }]
  if spots.any(spot => bars.any(bar => bar.is_under(spot))) and y + 22.0 <= F64(bottom - 13) {
    x = ring.x.clamp(F64(left + 15), F64(left + frame_width - 15))
    spots.push(Spot { x, y: ring.y + 22.0 })
  }

  spots.first_where(spot => {
    F64(left + 14) < spot.x < F64(left + frame_width - 14)
      and bars.all(bar => not bar.is_under(spot))
      and badges.all(other => spot.distance(other) >= 24.0)
      and rings.count(other => spot.distance(other) < 30.0) == 1
  })
}

// Draws the bars, and then rings each reported pixel, and numbers it if there's room.
fn markers(grid: Grid, crouches: [Crouch], bars: [Bar], theme: Theme) -> List<Html> {
  rings = crouches.map(crouch => Spot {
    x: x_at(grid, F64(crouch.column) / F64(grid.width - 1)),
    y: y_at(grid, F64(crouch.row) / F64(grid.height - 1)),
  })

  var marks = bars.map(bar => bar.drawing()), badges = List<Spot>()
  for i, ring in rings {
    tongue = crouches[i].growth.tongue
    color = theme.ring else mark_color(tongue)
    marks.push("""
      <circle cx="{ring.x.to_fixed(1)}" cy="{ring.y.to_fixed(1)}" r="5" fill="none" stroke="{color}" stroke-width="2"/>
      """)
    spot = spot_for_badge(ring, rings, badges, bars) else continue
    badges.push(spot)
    place = "{spot.x.to_fixed(1)} {spot.y.to_fixed(1)}"
    marks.push("<g transform='translate({place})'>{badge(tongue, theme)}</g>\n")
  }

  marks
}

fn shape_panel(shape: Shape, theme: Theme) -> Html {
  line = shape.points
    .map(point => {
      x = F64(panel_left) + F64(panel_width) * point.phase
      y = F64(top + 54) + 70.0 * point.level
      "{x.to_fixed(1)},{y.to_fixed(1)}"
    })
    .join(" ")
  """
    {heading(panel_left, top + 14, "One crouch", theme)}
    <path d="M{panel_left} {top + 54}h{panel_width}m0 70h-{panel_width}" stroke="{hairline}"/>
    <polyline points="{line}" fill="none" stroke="{theme.bold}" stroke-width="2.5" stroke-linejoin="round"/>
    <text x="{panel_left}" y="{top + 45}" font-size="12">standing</text>
    <text x="{panel_left}" y="{top + 142}" font-size="12">full depth</text>
    <text x="{panel_left + panel_width}" y="{top + 142}" font-size="12" text-anchor="end">time →</text>
    """
}

fn swatch(y: Int, color: Color, words: Str) -> Html {
  """
    <rect x="{panel_left}" y="{y}" width="22" height="16" fill="{css(color)}" stroke="{hairline}"/>
    <text x="{panel_left + 32}" y="{y + 13}">{words}</text>
    """
}

// The hues repeat, so the key shows each only once.
fn key(crouches: [Crouch], medium: Medium, theme: Theme) -> List<Html> {
  var parts: List<Html> = [
    heading(panel_left, top + 196, "Does the swing climb?", theme),
    swatch(top + 212, medium.no_growth, "No"),
    swatch(top + 238, medium.too_close, "Too close to call"),
  ]
  if crouches.is_empty() { return parts }

  parts.push("<text x='{panel_left}' y='{top + 284}'>Yes, by this % each crouch:</text>")
  cell = panel_width / palette.shade_starts.size
  for shade, percent in palette.shade_starts {
    x = panel_left + cell * shade
    parts.push("<text x='{x}' y='{top + 306}' font-size='11'>{percent}</text>")
    var hues = Set<Color>()
    for crouch in crouches {
      color = palette.of_tongue(crouch.growth.tongue, shade)
      if hues.has(color) { continue }
      y = top + 312 + 18 * hues.size
      parts.push("<rect x='{x}' y='{y}' width='{cell}' height='15' fill='{css(color)}'/>")
      hues.add(color)
    }
  }

  parts
}

fn bar_key() -> Html {
  (x, y) = (F64(panel_left), top + 440)
  """
    {Bar { from: x + 2.0, to: x + 42.0, advised: Spot { x: x + 22.0, y: F64(y) } }.drawing()}
    <text x="{panel_left + 56}" y="{y}">Advised crouch</text>
    <text x="{panel_left}" y="{y + 26}" font-size="12">Aim for the arrow's tempo.</text>
    <text x="{panel_left}" y="{y + 42}" font-size="12">The bar allows for being off tempo.</text>
    """
}

fn card(grid: Grid, crouch: Crouch, index: Int, theme: Theme) -> Html {
  x = left + 11 + card_width * (index % cards_per_line)
  y = cards_top + card_height * (index / cards_per_line)
  passes = crouch.growth.tongue.with_noun("pass", "passes")
  note = if report.is_at_side(grid, crouch) { ", at the map's side" } else { "" }
  """
    <g transform="translate({x} {y})">{badge(crouch.growth.tongue, theme)}
      <text x="20" y="5" font-size="16" fill="{theme.bold}">{report.brief(crouch.depth)} m deep</text>
      <text x="20" y="24">{report.brief(crouch.tempo)} crouches a minute</text>
      <text x="20" y="41" font-size="12" fill="{theme.faint}">{passes} per crouch{note}</text>
    </g>

    """
}

// The report's columns, each of which ends at a fixed place.
fn table_cells(cells: [Text; 4]) -> List<Html> {
  List.filled_by(4, i => "<text x='{160 + 140 * i}' y='5' text-anchor='end'>{cells[i]}</text>")
}

fn answer_cells(grid: Grid, answer: Answer, theme: Theme) -> Html {
  beat = answer.beat else return "<text x='70' y='5'>{report.no_advice_message}</text>"
  mark: Html = if beat.band.is_at_side(grid) {
    "<text x='610' y='5'>{report.side_mark}</text>"
  } else {
    ""
  }

  cells = table_cells(report.beat_cells(grid, beat))
  "<g font-size='16' fill='{theme.bold}'>{cells}</g>{mark}"
}

fn caveat(y: Int) -> Html {
  """
    <text x="{left}" y="{y}" font-size="15">The times hold once the swing is in step with the crouching. A start that's out of step can take much longer.</text>

    """
}

// What was asked, each tongue's answer, and when the times hold, from `y` down. Returns the y below
// them too.
fn advice_table(
  swing: Swing,
  grid: Grid,
  advice: Advice,
  y: Int,
  theme: Theme,
) -> (List<Html>, Int) {
  asked = report.describe_goal(swing, advice.goal)
  split = if asked.size > longest_heading { asked.find('(') } else { none }
  lines: List<Text> = if split is some(at) { [asked[..at].trim(), asked[at..]] } else { [asked] }
  var parts = List.filled_by(lines.size, i => heading(left, y + 20 + 22 * i, lines[i], theme))
  var line_y = y + 22 * (lines.size + 1)
  parts.push("""
    <g transform="translate({left + 11} {line_y})" font-size="12" fill="{theme.faint}">
      <text x="-11" y="5">Tongue</text>{table_cells(report.beat_titles)}
    </g>

    """)
  for answer in advice.answers {
    line_y += answer_height
    cells: Html = "{badge(answer.tongue, theme)}{answer_cells(grid, answer, theme)}"
    parts.push("<g transform='translate({left + 11} {line_y})'>{cells}</g>\n")
  }

  if advice.answers.any(answer => answer.beat is not none) {
    line_y += caveat_height
    parts.push(caveat(line_y))
  }

  (parts, line_y + answer_height + 6)
}

// The width and the height that the file states.
fn stated_size(page_height: Int, theme: Theme) -> (Text, Text) {
  printed_width = theme.printed_width else return ("{page_width}", "{page_height}")
  printed_height = F64(printed_width * page_height) / F64(page_width)
  ("{printed_width}mm", "{printed_height.to_fixed(2)}mm")
}

pub fn poster(
  swing: Swing,
  shape: Shape,
  chart: Chart,
  crouches: [Crouch],
  advised: Advice?,
  medium: Medium,
) -> Text {
  theme = theme_for(medium)
  cards = List.filled_by(crouches.size, index => card(chart.grid, crouches[index], index, theme))
  summary = if crouches.is_empty() { report.no_growth_message } else { report.table_title }
  cards_bottom = cards_top + card_height * crouches.size.ceil_div(cards_per_line)
  (answers, page_height) = if advised is some(advice) {
    advice_table(swing, chart.grid, advice, cards_bottom, theme)
  } else {
    (List<Html>(), cards_bottom)
  }

  beats = advised.map(advice => advice.answers.filter_map(answer => answer.beat)) else []
  bars = beats.map(beat => bar_of(chart.grid, beat))
  bar_entry: Html = if bars.is_empty() { "" } else { bar_key() }
  (width, height) = stated_size(page_height, theme)
  page: Html = """
    <svg xmlns="http://www.w3.org/2000/svg" width="{width}" height="{height}"
      viewBox="0 0 {page_width} {page_height}" font-family="Helvetica, Arial, sans-serif"
      font-size="14" fill="{theme.plain}">
    <title>When pumping works</title>
    <rect width="100%" height="100%" fill="{theme.page}"/>
    <text x="{left}" y="50" font-size="30" font-weight="bold" fill="{theme.bold}">When pumping works</text>
    <text x="{left}" y="78" font-size="15">{report.describe(swing)}</text>
    {pixels(chart, medium)}
    {axes(chart.grid, theme)}
    {markers(chart.grid, crouches, bars, theme)}
    {shape_panel(shape, theme)}
    {key(crouches, medium, theme)}{bar_entry}
    {heading(left, cards_top - 28, summary, theme)}
    {cards}{answers}
    </svg>

    """
  page.xml()
}
