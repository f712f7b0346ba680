// The tables of gentlest crouches and of advice, and the wording that the pictures share with them.
import ./advice { Advice, Answer, Beat, Goal }
import ./chart { Chart }
import ./grid { Grid }
import ./swing { Swing }
import ./tongues { Crouch }

pub const no_growth_message = "No pixel of this map clearly grows."
pub const gentlest_title = "The gentlest successful crouch in each tongue:"
pub const no_advice_message = "none on this map"
pub const side_mark = "(at the side of the map)"

pub fn brief<D: Decimal>(number: D) -> Text { number.text().without_trailing_zeros() }

pub fn describe(swing: Swing) -> Text {
  coasting = if swing.coasting_swings_per_minute() is some(swings) {
    "swings there and back {swings.to_fixed(1)} times a minute"
  } else {
    "comes to rest without swinging"
  }

  "Rope {swing.rope} m, friction {swing.friction} per second. Left alone, it {coasting}."
}

// Shows enough places that a small gain doesn't read as zero.
fn percent(gain: F64) -> Text {
  extra = (gain - 1.0) * 100.0
  if extra < 0.001 { "<0.001%" } else { "{extra.to_fixed(3)}%" }
}

// A line of either table. The effect is a gentlest crouch's gain, or an advised one's time.
fn table_line(tongue: Str, tempo: Str, depth: Str, effect: Str, pixel: Str) -> Text {
  tongue.pad_start(6)
    + tempo.pad_start(14)
    + depth.pad_start(11)
    + " "  // Only a gain can outgrow its column.
    + effect.pad_start(16)
    + pixel.pad_start(13)
}

// The line gives the crouch's own numbers, and says that it's the pixel (x,y). It's marked just
// when the map has no slower tempo, or no faster one.
pub spec fn names_pixel(line: [u8], grid: Grid, crouch: Crouch, x: Int, y: Int) -> Bool {
  numbers = "{crouch.growth.tongue}".pad_start(6).bytes
    + "{crouch.tempo}".pad_start(14).bytes
    + "{crouch.depth}".pad_start(11).bytes
    + " ".bytes
    + percent(crouch.growth.gain).pad_start(16).bytes
    + (signed_decimal(x) + [','] + signed_decimal(y)).pad_start(13, ' ')
  if grid.slowest < crouch.tempo < grid.fastest {
    line == numbers + "\n".bytes
  } else {
    line == numbers + "  (at the side of the map)\n".bytes
  }
}

pub fn crouch_line(grid: Grid, crouch: Crouch) -> Text {
  claim names_pixel(result, grid, crouch, crouch.column, grid.height - 1 - crouch.row)

  line = table_line(
    "{crouch.growth.tongue}",
    "{crouch.tempo}",
    "{crouch.depth}",
    percent(crouch.growth.gain),
    "{crouch.column},{grid.from_top(crouch.row)}",
  )
  line + if crouch.is_at_side(grid) { "  {side_mark}\n" } else { "\n" }
}

// All that comes before the crouches.
pub fn gentlest_opening(swing: Swing, grid: Grid, has_crouches: Bool) -> Text {
  var out = "{describe(swing)}\n"
  out.add("Mapped {brief(grid.slowest)} to {brief(grid.fastest)} crouches a minute, ")
  out.add("up to {brief(grid.deepest)} m deep, in {grid.width} by {grid.height} pixels.\n\n")
  if not has_crouches { return "{out}{no_growth_message}\n" }

  titles = table_line("Tongue", "Crouches/min", "Depth (m)", "Gain per crouch", "Pixel (x,y)")
  "{out}{gentlest_title}\n{titles}\n"
}

// The report as far as the end of its first table. Any advice follows it.
pub fn gentlest_text(swing: Swing, grid: Grid, crouches: [Crouch]) -> Text {
  // Each crouch has one line, in order, and nothing else follows the opening.
  claim result.bytes
    == gentlest_opening(swing, grid, crouches.size > 0).bytes
      + crouches.flat_map(crouch => crouch_line(grid, crouch).bytes)

  var out = gentlest_opening(swing, grid, not crouches.is_empty())
  for crouch in crouches { out.add(crouch_line(grid, crouch)) }
  out
}

pub type Tenths = Decimal(1)

pub fn rounded_up(seconds: F64) -> Tenths {
  require seconds <= 3600.0
  claim seconds <= F64(result.units) / 10.0
  claim result.units == 0 or F64(result.units - 1) / 10.0 < seconds

  // Multiplying by ten could round the wrong way, so this searches the hour's tenths.
  Tenths.units(36_000.partition_point(tenths => F64(tenths) / 10.0 < seconds))
}

// A band that doubles within its beat's time also does within the time that's printed.
pub proof fn printed_time_is_enough(map: Chart, riders: [Chart], tongue: Int, beat: Beat) {
  require beat.seconds <= 3600.0
  require advice.works_within(map, riders, beat.row, beat.band, tongue, beat.seconds)

  spec printed = F64(rounded_up(beat.seconds).units) / 10.0
  claim advice.works_within(map, riders, beat.row, beat.band, tongue, printed)
}

pub fn describe_goal(swing: Swing, goal: Goal) -> Text {
  riders = goal.riders.map(rope => ", {rope}").join("")
  "To double the swing within {goal.seconds} s, up to {brief(goal.slip)}% off tempo "
    + "(rope {swing.rope}{riders} m):"
}

pub const beat_titles: [Text; 4] = ["Crouches/min", "Depth (m)", "Doubles in (s)", "Pixel (x,y)"]

pub fn beat_cells(grid: Grid, beat: Beat) -> [Text; 4] {
  pixel = "{beat.column},{grid.from_top(beat.row)}"
  ["{beat.tempo}", "{beat.depth}", "{rounded_up(beat.seconds)}", pixel]
}

// The line gives the beat's own numbers, its time rounded up, and its pixel from the top left. It's
// marked just when the map has no tempo that's slower than its band, or none that's faster.
spec fn gives_beat(line: [u8], grid: Grid, tongue: Int, beat: Beat) -> Bool {
  pixel = signed_decimal(beat.column) + [','] + signed_decimal(grid.height - 1 - beat.row)
  numbers = "{tongue}".pad_start(6).bytes
    + "{beat.tempo}".pad_start(14).bytes
    + "{beat.depth}".pad_start(11).bytes
    + " ".bytes
    + "{rounded_up(beat.seconds)}".pad_start(16).bytes
    + pixel.pad_start(13, ' ')
  if grid.slowest < grid.tempo(beat.band.first) and grid.tempo(beat.band.last) < grid.fastest {
    line == numbers + "\n".bytes
  } else {
    line == numbers + "  (at the side of the map)\n".bytes
  }
}

pub fn answer_line(grid: Grid, answer: Answer) -> Text {
  claim if answer.beat is some(beat) {
    gives_beat(result, grid, answer.tongue, beat)
  } else {
    result.bytes == "{answer.tongue}".pad_start(6).bytes + "  none on this map\n".bytes
  }

  beat = answer.beat else return "{answer.tongue}".pad_start(6) + "  {no_advice_message}\n"
  [tempo, depth, time, pixel] = beat_cells(grid, beat)
  line = table_line("{answer.tongue}", tempo, depth, time, pixel)
  line + if beat.band.is_at_side(grid) { "  {side_mark}\n" } else { "\n" }
}

// All that comes between the crouches and the answers.
pub fn advice_opening(swing: Swing, goal: Goal) -> Text {
  [tempo, depth, time, pixel] = beat_titles
  titles = table_line("Tongue", tempo, depth, time, pixel)
  "\n{describe_goal(swing, goal)}\n{titles}\n"
}

// What follows the gentlest crouches.
pub fn advice_text(swing: Swing, grid: Grid, advised: Advice?) -> Text {
  // Each answer has one line, in order. Without advice, the report has nothing more.
  claim if advised is some(advice) {
    result.bytes
      == advice_opening(swing, advice.goal).bytes
        + advice.answers.flat_map(answer => answer_line(grid, answer).bytes)
  } else {
    result.is_empty()
  }

  advice = advised else return ""
  var out = advice_opening(swing, advice.goal)
  for answer in advice.answers { out.add(answer_line(grid, answer)) }
  out
}
