// Paints the map's pixels, and labels its axes.
import markup
import ../chart { Chart }
import ../grid { Grid }
import ../palette { Color, Medium }
import ../ticks
import ./layout { bottom, frame_height, frame_width, left, top, x_at, y_at }
import ./theme { Theme, css, hairline }

// The pixels of a row from `start` up to `end`, which all have one color.
data Run { start: Size, end: Size, color: Color }

// The runs of the row that's y pixels from the top.
fn runs_at(chart: Chart, y: Int, medium: Medium) -> List<Run> {
  require 0 <= y < chart.grid.height
  spec row = chart.rows[chart.grid.height - 1 - y]

  // They cover the row from side to side, with no gap and no overlap.
  claim result.size > 0 and result[0].start == 0 and result[result.size - 1].end == chart.grid.width
  claim every i in 1..result.size { result[i].start == result[i - 1].end }

  // Each pixel has the color of its own verdict.
  claim every run in result {
    run.start < run.end <= row.size
      and every x in run.start..run.end { run.color == palette.of_pixel(row[x], medium) }
  }

  colors = chart.rows[chart.grid.from_top(y)].map(pixel => palette.of_pixel(pixel, medium))
  var runs = List<Run>(), start = 0
  for end in 1..=colors.size {
    if end < colors.size and colors[end] == colors[start] { continue }
    runs.push(Run { start, end, color: colors[start] })
    start = end
  }

  runs
}

// Draws a path for each color, made of a rectangle for each run of it along a row.
internal fn pixels(chart: Chart, medium: Medium) -> Html {
  var outlines = Map<Color, Text>()
  for y in reverse 0..chart.grid.height {
    for run in runs_at(chart, y, medium) {
      size = run.end - run.start
      outlines.get_or_insert(run.color, "").add("M{run.start} {y}h{size}v1h-{size}z")
    }
  }

  var paths = List<Html>()
  for color, outline in outlines { paths.push("<path fill='{css(color)}' d='{outline}'/>\n") }
  """
    <svg x="{left}" y="{top}" width="{frame_width}" height="{frame_height}"
      viewBox="0 0 {chart.grid.width} {chart.grid.height}" preserveAspectRatio="none"
      shape-rendering="crispEdges">
    {paths}</svg>
    """
}

internal fn axes(grid: Grid, theme: Theme) -> Html {
  color = theme.faint
  var marks = List<Html>()
  for tick in ticks.of_tempos(grid.slowest, grid.fastest) {
    x = x_at(grid, tick.along).to_fixed(1)
    marks.push("<path d='M{x} {bottom}v6' stroke='{color}'/>")
    marks.push("<text x='{x}' y='{bottom + 22}' text-anchor='middle'>{tick.label}</text>\n")
  }

  for tick in ticks.of_depths(grid.deepest) {
    y = y_at(grid, tick.along).to_fixed(1)
    marks.push("<path d='M{left} {y}h-6' stroke='{color}'/>")
    marks.push("<text x='{left - 10}' y='{y}' dy='4' text-anchor='end'>{tick.label}</text>\n")
  }

  """
    <rect x="{left - 1}" y="{top - 1}" width="{frame_width + 2}" height="{frame_height + 2}"
      fill="none" stroke="{hairline}"/>
    <g font-size="12">{marks}</g>
    <g font-size="15" text-anchor="middle">
      <text x="{left + frame_width / 2}" y="{bottom + 48}">Tempo (crouches a minute)</text>
      <text transform="translate(22 {top + frame_height / 2}) rotate(-90)">Depth of crouch (meters)</text>
    </g>
    """
}
