// The table of gentlest crouches, and the wording that the pictures share with it.
import ./grid { Grid }
import ./swing { Swing }
import ./tongues { Crouch }

pub const no_growth_message = "No pixel of this map clearly grows."
pub const table_title = "The gentlest successful crouch in each tongue:"

pub fn brief<D: Decimal>(number: D) -> Text { number.text().without_trailing_zeros() }

pub fn describe(swing: Swing) -> Text {
  swings = (swing.passes_per_minute() / 2.0).to_fixed(1)
  "Rope {swing.rope} m, friction {swing.friction} per second. "
    + "Left alone, it swings there and back {swings} times a minute."
}

// Shows enough places that a small gain doesn't read as zero.
fn percent(gain: F64) -> Text {
  extra = (gain - 1.0) * 100.0
  if extra < 0.001 { "<0.001%" } else { "{extra.to_fixed(3)}%" }
}

fn table_line(cells: [Text; 5]) -> Text {
  var line = ""
  for i, width in [6, 14, 11, 17, 13] { line.add(cells[i].pad_start(width)) }
  line
}

// The tongue may go on past the side of the map, and be shallower there.
pub fn is_at_side(grid: Grid, crouch: Crouch) -> Bool {
  crouch.column == 0 or crouch.column == grid.width - 1
}

pub fn text(swing: Swing, grid: Grid, crouches: [Crouch]) -> Text {
  var out = "{describe(swing)}\n"
  out.add("Mapped {brief(grid.slowest)} to {brief(grid.fastest)} crouches a minute, ")
  out.add("up to {brief(grid.deepest)} m deep, in {grid.width} by {grid.height} pixels.\n\n")
  if crouches.is_empty() { return "{out}{no_growth_message}\n" }

  out.add("{table_title}\n")
  out.add(table_line(["Tongue", "Crouches/min", "Depth (m)", "Gain per crouch", "Pixel (x,y)"]))
  out.add("\n")
  for crouch in crouches {
    out.add(table_line([
      "{crouch.growth.tongue}",
      "{crouch.tempo}",
      "{crouch.depth}",
      percent(crouch.growth.gain),
      "{crouch.column},{grid.from_top(crouch.row)}",
    ]))

    out.add(if is_at_side(grid, crouch) { "  (at the side of the map)\n" } else { "\n" })
  }

  out
}
