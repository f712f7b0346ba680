// The chart as a poster, with axes, a key, the gentlest crouches and any advice.
import markup
import ../advice { Advice, Answer, Beat }
import ../chart { Chart }
import ../grid { Grid }
import ../palette { Color, Medium }
import ../report
import ../shape { Shape }
import ../swing { Swing }
import ../tongues { Crouch }
import ./layout { Spot, bottom, heading, left, top }
import ./marks { Bar, badge }
import ./plot
import ./theme { Theme, css, hairline, theme_for }

const page_width = 1170
const panel_left = 920
const panel_width = 220

const cards_top = bottom + 112
const cards_per_line = 4
const card_width = 268
const card_height = 72

const answer_height = 30
const caveat_height = 42
const longest_heading = 110  // characters

fn shape_panel(shape: Shape, theme: Theme) -> Html {
  line = shape.points
    .map(point => {
      x = F64(panel_left) + F64(panel_width) * point.phase
      y = F64(top + 54) + 70.0 * point.level
      "{x.to_fixed(1)},{y.to_fixed(1)}"
    })
    .join(" ")
  """
    {heading(panel_left, top + 14, "One crouch", theme)}
    <path d="M{panel_left} {top + 54}h{panel_width}m0 70h-{panel_width}" stroke="{hairline}"/>
    <polyline points="{line}" fill="none" stroke="{theme.bold}" stroke-width="2.5" stroke-linejoin="round"/>
    <text x="{panel_left}" y="{top + 45}" font-size="12">standing</text>
    <text x="{panel_left}" y="{top + 142}" font-size="12">full depth</text>
    <text x="{panel_left + panel_width}" y="{top + 142}" font-size="12" text-anchor="end">time →</text>
    """
}

fn swatch(y: Int, color: Color, words: Str) -> Html {
  """
    <rect x="{panel_left}" y="{y}" width="22" height="16" fill="{css(color)}" stroke="{hairline}"/>
    <text x="{panel_left + 32}" y="{y + 13}">{words}</text>
    """
}

// The hues repeat, so the key shows each only once.
fn key(crouches: [Crouch], medium: Medium, theme: Theme) -> List<Html> {
  var parts: List<Html> = [
    heading(panel_left, top + 196, "Does the swing climb?", theme),
    swatch(top + 212, medium.no_growth, "No"),
    swatch(top + 238, medium.too_close, "Too close to call"),
  ]
  if crouches.is_empty() { return parts }

  parts.push("<text x='{panel_left}' y='{top + 284}'>Yes, by this % each crouch:</text>")
  cell = panel_width / palette.shade_starts.size
  for shade, percent in palette.shade_starts {
    x = panel_left + cell * shade
    parts.push("<text x='{x}' y='{top + 306}' font-size='11'>{percent}</text>")
    var hues = Set<Color>()
    for crouch in crouches {
      color = palette.of_tongue(crouch.growth.tongue, shade)
      if hues.has(color) { continue }
      y = top + 312 + 18 * hues.size
      parts.push("<rect x='{x}' y='{y}' width='{cell}' height='15' fill='{css(color)}'/>")
      hues.add(color)
    }
  }

  parts
}

fn bar_key() -> Html {
  (x, y) = (F64(panel_left), top + 440)
  """
    {Bar { from: x + 2.0, to: x + 42.0, advised: Spot { x: x + 22.0, y: F64(y) } }.drawing()}
    <text x="{panel_left + 56}" y="{y}">Advised crouch</text>
    <text x="{panel_left}" y="{y + 26}" font-size="12">Aim for the arrow's tempo.</text>
    <text x="{panel_left}" y="{y + 42}" font-size="12">The bar allows for being off tempo.</text>
    """
}

fn card(grid: Grid, crouch: Crouch, index: Int, theme: Theme) -> Html {
  x = left + 11 + card_width * (index % cards_per_line)
  y = cards_top + card_height * (index / cards_per_line)
  passes = crouch.growth.tongue.with_noun("pass", "passes")
  note = if report.is_at_side(grid, crouch) { ", at the map's side" } else { "" }
  """
    <g transform="translate({x} {y})">{badge(crouch.growth.tongue, theme)}
      <text x="20" y="5" font-size="16" fill="{theme.bold}">{report.brief(crouch.depth)} m deep</text>
      <text x="20" y="24">{report.brief(crouch.tempo)} crouches a minute</text>
      <text x="20" y="41" font-size="12" fill="{theme.faint}">{passes} per crouch{note}</text>
    </g>

    """
}

// The report's columns, each of which ends at a fixed place.
fn table_cells(cells: [Text; 4]) -> List<Html> {
  List.filled_by(4, i => "<text x='{160 + 140 * i}' y='5' text-anchor='end'>{cells[i]}</text>")
}

fn answer_cells(grid: Grid, answer: Answer, theme: Theme) -> Html {
  beat = answer.beat else return "<text x='70' y='5'>{report.no_advice_message}</text>"
  mark: Html = if beat.band.is_at_side(grid) {
    "<text x='610' y='5'>{report.side_mark}</text>"
  } else {
    ""
  }

  cells = table_cells(report.beat_cells(grid, beat))
  "<g font-size='16' fill='{theme.bold}'>{cells}</g>{mark}"
}

fn caveat(y: Int) -> Html {
  """
    <text x="{left}" y="{y}" font-size="15">The times hold once the swing is in step with the crouching. A start that's out of step can take much longer.</text>

    """
}

// What was asked, each tongue's answer, and when the times hold, from `y` down. Returns the y below
// them too.
fn advice_table(
  swing: Swing,
  grid: Grid,
  advice: Advice,
  y: Int,
  theme: Theme,
) -> (List<Html>, Int) {
  asked = report.describe_goal(swing, advice.goal)
  split = if asked.size > longest_heading { asked.find('(') } else { none }
  lines: List<Text> = if split is some(at) { [asked[..at].trim(), asked[at..]] } else { [asked] }
  var parts = List.filled_by(lines.size, i => heading(left, y + 20 + 22 * i, lines[i], theme))
  var line_y = y + 22 * (lines.size + 1)
  parts.push("""
    <g transform="translate({left + 11} {line_y})" font-size="12" fill="{theme.faint}">
      <text x="-11" y="5">Tongue</text>{table_cells(report.beat_titles)}
    </g>

    """)
  for answer in advice.answers {
    line_y += answer_height
    cells: Html = "{badge(answer.tongue, theme)}{answer_cells(grid, answer, theme)}"
    parts.push("<g transform='translate({left + 11} {line_y})'>{cells}</g>\n")
  }

  if advice.answers.any(answer => answer.beat is not none) {
    line_y += caveat_height
    parts.push(caveat(line_y))
  }

  (parts, line_y + answer_height + 6)
}

// The width and the height that the file states.
fn stated_size(page_height: Int, theme: Theme) -> (Text, Text) {
  printed_width = theme.printed_width else return ("{page_width}", "{page_height}")
  printed_height = F64(printed_width * page_height) / F64(page_width)
  ("{printed_width}mm", "{printed_height.to_fixed(2)}mm")
}

pub fn poster(
  swing: Swing,
  shape: Shape,
  chart: Chart,
  crouches: [Crouch],
  advised: Advice?,
  medium: Medium,
) -> Text {
  theme = theme_for(medium)
  cards = List.filled_by(crouches.size, index => card(chart.grid, crouches[index], index, theme))
  summary = if crouches.is_empty() { report.no_growth_message } else { report.table_title }
  cards_bottom = cards_top + card_height * crouches.size.ceil_div(cards_per_line)
  (answers, page_height) = if advised is some(advice) {
    advice_table(swing, chart.grid, advice, cards_bottom, theme)
  } else {
    (List<Html>(), cards_bottom)
  }

  beats = advised.map(advice => advice.answers.filter_map(answer => answer.beat)) else []
  bars = beats.map(beat => marks.bar_of(chart.grid, beat))
  bar_entry: Html = if bars.is_empty() { "" } else { bar_key() }
  (width, height) = stated_size(page_height, theme)
  page: Html = """
    <svg xmlns="http://www.w3.org/2000/svg" width="{width}" height="{height}"
      viewBox="0 0 {page_width} {page_height}" font-family="Helvetica, Arial, sans-serif"
      font-size="14" fill="{theme.plain}">
    <title>When pumping works</title>
    <rect width="100%" height="100%" fill="{theme.page}"/>
    <text x="{left}" y="50" font-size="30" font-weight="bold" fill="{theme.bold}">When pumping works</text>
    <text x="{left}" y="78" font-size="15">{report.describe(swing)}</text>
    {plot.pixels(chart, medium)}
    {plot.axes(chart.grid, theme)}
    {marks.rings_and_bars(chart.grid, crouches, bars, theme)}
    {shape_panel(shape, theme)}
    {key(crouches, medium, theme)}{bar_entry}
    {heading(left, cards_top - 28, summary, theme)}
    {cards}{answers}
    </svg>

    """
  page.xml()
}
