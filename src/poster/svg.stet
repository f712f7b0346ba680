// Puts the poster together: the map with its axes and marks, a panel beside it, and the results
// below.
import markup
import ../advice { Advice }
import ../chart { Chart }
import ../palette { Medium }
import ../report
import ../shape { Shape }
import ../swing { Swing }
import ../tongues { Crouch }
import ./layout { left }
import ./marks
import ./panel
import ./plot
import ./results
import ./theme { Theme, theme_for }

const page_width = 1170

// The width and the height that the file states.
fn stated_size(page_height: Int, theme: Theme) -> (Text, Text) {
  printed_width = theme.printed_width else return ("{page_width}", "{page_height}")
  printed_height = F64(printed_width * page_height) / F64(page_width)
  ("{printed_width}mm", "{printed_height.to_fixed(2)}mm")
}

pub fn poster(
  swing: Swing,
  shape: Shape,
  chart: Chart,
  crouches: [Crouch],
  advised: Advice?,
  medium: Medium,
) -> Text {
  theme = theme_for(medium)
  (cards, cards_bottom) = results.cards(chart.grid, crouches, theme)
  (answers, page_height) = if advised is some(advice) {
    results.advice_table(swing, chart.grid, advice, cards_bottom, theme)
  } else {
    (List<Html>(), cards_bottom)
  }

  beats = advised.map(advice => advice.answers.filter_map(answer => answer.beat)) else []
  bars = beats.map(beat => marks.bar_of(chart.grid, beat))
  bar_entry: Html = if bars.is_empty() { "" } else { panel.bar_key() }
  (width, height) = stated_size(page_height, theme)
  page: Html = """
    <svg xmlns="http://www.w3.org/2000/svg" width="{width}" height="{height}"
      viewBox="0 0 {page_width} {page_height}" font-family="Helvetica, Arial, sans-serif"
      font-size="14" fill="{theme.plain}">
    <title>When pumping works</title>
    <rect width="100%" height="100%" fill="{theme.page}"/>
    <text x="{left}" y="50" font-size="30" font-weight="bold" fill="{theme.bold}">When pumping works</text>
    <text x="{left}" y="78" font-size="15">{report.describe(swing)}</text>
    {plot.pixels(chart, medium)}
    {plot.axes(chart.grid, theme)}
    {marks.rings_and_bars(chart.grid, crouches, bars, theme)}
    {panel.one_crouch(shape, theme)}
    {panel.key(crouches, medium, theme)}{bar_entry}
    {cards}{answers}
    </svg>

    """
  page.xml()
}
