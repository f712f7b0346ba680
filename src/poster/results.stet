// What's below the map: a card for each gentlest crouch, and then the table of advice.
import markup
import ../advice { Advice, Answer }
import ../grid { Grid }
import ../report
import ../swing { Swing }
import ../tongues { Crouch }
import ./layout { bottom, heading, left }
import ./marks { badge }
import ./theme { Theme }

const cards_top = bottom + 112
const cards_per_line = 4
const card_width = 268
const card_height = 72

const answer_height = 30
const caveat_height = 42
const longest_heading = 110  // characters

fn card(grid: Grid, crouch: Crouch, index: Int, theme: Theme) -> Html {
  x = left + 11 + card_width * (index % cards_per_line)
  y = cards_top + card_height * (index / cards_per_line)
  passes = crouch.growth.tongue.with_noun("pass", "passes")
  note = if crouch.is_at_side(grid) { ", at the map's side" } else { "" }
  """
    <g transform="translate({x} {y})">{badge(crouch.growth.tongue, theme)}
      <text x="20" y="5" font-size="16" fill="{theme.bold}">{report.brief(crouch.depth)} m deep</text>
      <text x="20" y="24">{report.brief(crouch.tempo)} crouches a minute</text>
      <text x="20" y="41" font-size="12" fill="{theme.faint}">{passes} per crouch{note}</text>
    </g>

    """
}

// A heading, and a card for each crouch. Returns the y below them too.
internal fn cards(grid: Grid, crouches: [Crouch], theme: Theme) -> (Html, Int) {
  title = if crouches.is_empty() { report.no_growth_message } else { report.gentlest_title }
  drawn = List.filled_by(crouches.size, index => card(grid, crouches[index], index, theme))
  part: Html = "{heading(left, cards_top - 28, title, theme)}\n{drawn}"
  (part, cards_top + card_height * crouches.size.ceil_div(cards_per_line))
}

// The report's columns, each of which ends at a fixed place.
fn table_cells(cells: [Text; 4]) -> List<Html> {
  List.filled_by(4, i => "<text x='{160 + 140 * i}' y='5' text-anchor='end'>{cells[i]}</text>")
}

fn answer_cells(grid: Grid, answer: Answer, theme: Theme) -> Html {
  beat = answer.beat else return "<text x='70' y='5'>{report.no_advice_message}</text>"
  mark: Html = if beat.band.is_at_side(grid) {
    "<text x='610' y='5'>{report.side_mark}</text>"
  } else {
    ""
  }

  cells = table_cells(report.beat_cells(grid, beat))
  "<g font-size='16' fill='{theme.bold}'>{cells}</g>{mark}"
}

fn caveat(y: Int) -> Html {
  """
    <text x="{left}" y="{y}" font-size="15">The times hold once the swing is in step with the crouching. A start that's out of step can take much longer.</text>

    """
}

// What was asked, each tongue's answer, and when the times hold, from `y` down. Returns the y below
// them too.
internal fn advice_table(
  swing: Swing,
  grid: Grid,
  advice: Advice,
  y: Int,
  theme: Theme,
) -> (List<Html>, Int) {
  asked = report.describe_goal(swing, advice.goal)
  split = if asked.size > longest_heading { asked.find('(') } else { none }
  lines: List<Text> = if split is some(at) { [asked[..at].trim(), asked[at..]] } else { [asked] }
  var parts = List.filled_by(lines.size, i => heading(left, y + 20 + 22 * i, lines[i], theme))
  var line_y = y + 22 * (lines.size + 1)
  parts.push("""
    <g transform="translate({left + 11} {line_y})" font-size="12" fill="{theme.faint}">
      <text x="-11" y="5">Tongue</text>{table_cells(report.beat_titles)}
    </g>

    """)
  for answer in advice.answers {
    line_y += answer_height
    cells: Html = "{badge(answer.tongue, theme)}{answer_cells(grid, answer, theme)}"
    parts.push("<g transform='translate({left + 11} {line_y})'>{cells}</g>\n")
  }

  if advice.answers.any(answer => answer.beat is not none) {
    line_y += caveat_height
    parts.push(caveat(line_y))
  }

  (parts, line_y + answer_height + 6)
}
