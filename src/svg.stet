// The chart as a poster, with axes.
import markup
import ./chart { Chart }
import ./grid { Grid }
import ./palette { Color }
import ./report
import ./swing { Swing }
import ./ticks

// A chart of any size is stretched to fill this frame. The default one fits it pixel for pixel.
const left = 84
const top = 100
const frame_width = 801
const frame_height = 501
const bottom = top + frame_height

const page_width = 1170

fn css(color: Color) -> Text {
  "#{Int(color.red).hex(2)}{Int(color.green).hex(2)}{Int(color.blue).hex(2)}"
}

// Draws a path for each color, made of a rectangle for each run of it along a row.
fn pixels(chart: Chart) -> Html {
  var outlines = Map<Color, Text>()
  for row, verdicts in chart.rows {
    colors = verdicts.map(palette.of_pixel)
    y = chart.grid.from_top(row)
    var x = 0
    for run in colors.chunks_by(color => color) {
      outlines.get_or_insert(run[0], "").add("M{x} {y}h{run.size}v1h-{run.size}z")
      x += run.size
    }
  }

  var paths = List<Html>()
  for color, outline in outlines { paths.push("<path fill='{css(color)}' d='{outline}'/>\n") }
  """
    <svg x="{left}" y="{top}" width="{frame_width}" height="{frame_height}"
      viewBox="0 0 {chart.grid.width} {chart.grid.height}" preserveAspectRatio="none"
      shape-rendering="crispEdges">
    {paths}</svg>
    """
}

// `along` is 0 at the middle of the first pixel, and 1 at the middle of the last.
fn x_at(grid: Grid, along: F64) -> F64 {
  F64(left) + (0.5 + along * F64(grid.width - 1)) * F64(frame_width) / F64(grid.width)
}

fn y_at(grid: Grid, along: F64) -> F64 {
  F64(bottom) - (0.5 + along * F64(grid.height - 1)) * F64(frame_height) / F64(grid.height)
}

fn axes(grid: Grid) -> Html {
  var marks = List<Html>()
  for tick in ticks.of_tempos(grid.slowest, grid.fastest) {
    x = x_at(grid, tick.along).to_fixed(1)
    marks.push("<path d='M{x} {bottom}v6' stroke='#8794b3'/>")
    marks.push("<text x='{x}' y='{bottom + 22}' text-anchor='middle'>{tick.label}</text>\n")
  }

  for tick in ticks.of_depths(grid.deepest) {
    y = y_at(grid, tick.along).to_fixed(1)
    marks.push("<path d='M{left} {y}h-6' stroke='#8794b3'/>")
    marks.push("<text x='{left - 10}' y='{y}' dy='4' text-anchor='end'>{tick.label}</text>\n")
  }

  """
    <rect x="{left - 1}" y="{top - 1}" width="{frame_width + 2}" height="{frame_height + 2}"
      fill="none" stroke="#34405e"/>
    <g font-size="12">{marks}</g>
    <g font-size="15" text-anchor="middle">
      <text x="{left + frame_width / 2}" y="{bottom + 48}">Tempo (crouches a minute)</text>
      <text transform="translate(22 {top + frame_height / 2}) rotate(-90)">Depth of crouch (meters)</text>
    </g>
    """
}

pub fn poster(swing: Swing, chart: Chart) -> Text {
  page_height = bottom + 72
  page: Html = """
    <svg xmlns="http://www.w3.org/2000/svg" width="{page_width}" height="{page_height}"
      viewBox="0 0 {page_width} {page_height}" font-family="Helvetica, Arial, sans-serif"
      font-size="14" fill="#b9c3da">
    <title>When pumping works</title>
    <rect width="100%" height="100%" fill="#090d19"/>
    <text x="{left}" y="50" font-size="30" font-weight="bold" fill="#f2f5fb">When pumping works</text>
    <text x="{left}" y="78" font-size="15">{report.describe(swing)}</text>
    {pixels(chart)}
    {axes(chart.grid)}
    </svg>

    """
  page.xml()
}
