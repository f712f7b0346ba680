// The panel beside the map, with a drawing of one crouch and the key.
import markup
import ../palette { Color, Medium }
import ../shape { Shape }
import ../tongues { Crouch }
import ./layout { Spot, heading, top }
import ./marks { Bar }
import ./theme { Theme, css, hairline }

const panel_left = 920
const panel_width = 220

internal fn one_crouch(shape: Shape, theme: Theme) -> Html {
  line = shape.points
    .map(point => {
      x = F64(panel_left) + F64(panel_width) * point.phase
      y = F64(top + 54) + 70.0 * point.level
      "{x.to_fixed(1)},{y.to_fixed(1)}"
    })
    .join(" ")
  """
    {heading(panel_left, top + 14, "One crouch", theme)}
    <path d="M{panel_left} {top + 54}h{panel_width}m0 70h-{panel_width}" stroke="{hairline}"/>
    <polyline points="{line}" fill="none" stroke="{theme.bold}" stroke-width="2.5" stroke-linejoin="round"/>
    <text x="{panel_left}" y="{top + 45}" font-size="12">standing</text>
    <text x="{panel_left}" y="{top + 142}" font-size="12">full depth</text>
    <text x="{panel_left + panel_width}" y="{top + 142}" font-size="12" text-anchor="end">time →</text>
    """
}

fn swatch(y: Int, color: Color, words: Str) -> Html {
  """
    <rect x="{panel_left}" y="{y}" width="22" height="16" fill="{css(color)}" stroke="{hairline}"/>
    <text x="{panel_left + 32}" y="{y + 13}">{words}</text>
    """
}

// The hues repeat, so the key shows each only once.
internal fn key(crouches: [Crouch], medium: Medium, theme: Theme) -> List<Html> {
  var parts: List<Html> = [
    heading(panel_left, top + 196, "Does the swing climb?", theme),
    swatch(top + 212, medium.no_growth, "No"),
    swatch(top + 238, medium.too_close, "Too close to call"),
  ]
  if crouches.is_empty() { return parts }

  parts.push("<text x='{panel_left}' y='{top + 284}'>Yes, by this % each crouch:</text>")
  cell = panel_width / palette.shade_starts.size
  for shade, percent in palette.shade_starts {
    x = panel_left + cell * shade
    parts.push("<text x='{x}' y='{top + 306}' font-size='11'>{percent}</text>")
    var hues = Set<Color>()
    for crouch in crouches {
      color = palette.of_tongue(crouch.growth.tongue, shade)
      if hues.has(color) { continue }
      y = top + 312 + 18 * hues.size
      parts.push("<rect x='{x}' y='{y}' width='{cell}' height='15' fill='{css(color)}'/>")
      hues.add(color)
    }
  }

  parts
}

internal fn bar_key() -> Html {
  (x, y) = (F64(panel_left), top + 440)
  """
    {Bar { from: x + 2.0, to: x + 42.0, advised: Spot { x: x + 22.0, y: F64(y) } }.drawing()}
    <text x="{panel_left + 56}" y="{y}">Advised crouch</text>
    <text x="{panel_left}" y="{y + 26}" font-size="12">Aim for the arrow's tempo.</text>
    <text x="{panel_left}" y="{y + 42}" font-size="12">The bar allows for being off tempo.</text>
    """
}
