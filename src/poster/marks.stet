// What's drawn over the map: a ring on each gentlest crouch, its tongue's number where there's
// room, and a bar for each advised band.
import markup
import ../advice { Beat }
import ../grid { Grid }
import ../palette
import ../tongues { Crouch }
import ./layout { Spot, bottom, frame_width, left, spot_at, top, x_at }
import ./theme { Theme, css, ink, mark_color }

// A tongue's number on a disk of its color.
internal fn badge(tongue: Int, theme: Theme) -> Html {
  color = mark_color(tongue)
  disk: Html = if theme.badge_outline is some(outline) {
    "<circle r='11' fill='{color}' stroke='{outline}' stroke-width='1.5'/>"
  } else {
    "<circle r=\"11\" fill=\"{color}\"/>"
  }

  """
    {disk}
    <text y="4.5" font-size="13" font-weight="bold" text-anchor="middle" fill="{ink}">{tongue}</text>
    """
}

// An advised band, from the outer edge of its first pixel to that of its last, and its own pixel.
internal data Bar { from: F64, to: F64, advised: Spot }

internal fn bar_of(grid: Grid, beat: Beat) -> Bar {
  last_column = F64(grid.width - 1)
  Bar {
    from: x_at(grid, (F64(beat.band.first) - 0.5) / last_column),
    to: x_at(grid, (F64(beat.band.last) + 0.5) / last_column),
    advised: spot_at(grid, beat.row, beat.column),
  }
}

// The upright ends and the arrowhead show even a band that's thinner than a line, and the dark
// outline sets it off from the bright shades.
internal fn Bar.drawing(self) -> Html {
  (from, to, x) = (@from.to_fixed(1), @to.to_fixed(1), @advised.x.to_fixed(1))
  strokes: Html = """
    <line x1="{from}" x2="{to}"/><line x1="{from}" x2="{from}" y1="-5" y2="5"/><line x1="{to}" x2="{to}" y1="-5" y2="5"/>
    """
  color = css(palette.advice)
  """
    <g transform="translate(0 {@advised.y.to_fixed(1)})" stroke-linecap="square">
      <g stroke="{ink}" stroke-width="7">{strokes}</g>
      <g stroke="{color}" stroke-width="4">{strokes}</g>
      <polygon points="{x},-3 {(@advised.x - 7.0).to_fixed(1)},-17 {(@advised.x + 7.0).to_fixed(1)},-17"
        fill="{color}" stroke="{ink}" stroke-width="1.5"/>
    </g>

    """
}

// Whether a number at this spot would cover some of the bar, its ends or its arrowhead.
fn Bar.is_under(self, spot: Spot) -> Bool {
  @from - 20.0 < spot.x < @to + 20.0 and @advised.y - 30.0 < spot.y < @advised.y + 20.0
}

// A place to the right or the left of a ring for its number, or below it if a bar is in the way.
// It's inside the frame, clear of the bars and the other numbers, and plainly nearer to this ring
// than to any other.
fn spot_for_badge(ring: Spot, rings: [Spot], badges: [Spot], bars: [Bar]) -> Spot? {
  y = ring.y.clamp(F64(top + 13), F64(bottom - 13))
  var spots: List<Spot> = [Spot { x: ring.x + 22.0, y }, Spot { x: ring.x - 22.0, y }]
  if spots.any(spot => bars.any(bar => bar.is_under(spot))) and y + 22.0 <= F64(bottom - 13) {
    x = ring.x.clamp(F64(left + 15), F64(left + frame_width - 15))
    spots.push(Spot { x, y: ring.y + 22.0 })
  }

  spots.first_where(spot => {
    F64(left + 14) < spot.x < F64(left + frame_width - 14)
      and bars.all(bar => not bar.is_under(spot))
      and badges.all(other => spot.distance(other) >= 24.0)
      and rings.count(other => spot.distance(other) < 30.0) == 1
  })
}

// Draws the bars, and then rings each reported pixel, and numbers it if there's room.
internal fn rings_and_bars(
  grid: Grid,
  crouches: [Crouch],
  bars: [Bar],
  theme: Theme,
) -> List<Html> {
  rings = crouches.map(crouch => spot_at(grid, crouch.row, crouch.column))
  var marks = bars.map(bar => bar.drawing()), badges = List<Spot>()
  for i, ring in rings {
    tongue = crouches[i].growth.tongue
    color = theme.ring else mark_color(tongue)
    marks.push("""
      <circle cx="{ring.x.to_fixed(1)}" cy="{ring.y.to_fixed(1)}" r="5" fill="none" stroke="{color}" stroke-width="2"/>
      """)
    spot = spot_for_badge(ring, rings, badges, bars) else continue
    badges.push(spot)
    place = "{spot.x.to_fixed(1)} {spot.y.to_fixed(1)}"
    marks.push("<g transform='translate({place})'>{badge(tongue, theme)}</g>\n")
  }

  marks
}
