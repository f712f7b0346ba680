// The shape of one crouch, read from timed points. The tempo stretches it in time, and the depth
// scales it, so only its proportions are kept.

// `phase` runs from 0 to 1 over the cycle. `level` is 0 when standing, and 1 at the deepest point.
pub data Point { phase: F64, level: F64 }

// The rider moves at a steady speed from each point to the next, and ends at the starting level.
// Two points with one phase are an instant move.
pub type Shape { pub readonly points: List<Point> }
  // The rider stands at some point. The rope's length and every depth are measured from there.
  claim any point in @points { point.level == 0.0 }

pub table Mistake | message: Str {
  not_a_point     | "expected a time and a level, such as 0.5 1"
  negative        | "a time or a level can't be negative"
  backward        | "the time is earlier than the one before it"
  no_duration     | "a crouch needs points at two different times"
  open_ended      | "the last level has to equal the first, so that the crouch can repeat"
  never_stands
    | "a crouch needs a point at level 0, "
      + "since level 0 is standing, and a greater level is a deeper crouch"
}

pub data BadShape { mistake: Mistake, line_number: Int? = none }

pub BadShape is Shown {
  fn text(self) -> Text {
    if @line_number is some(n) { "line {n}: {@mistake.message}" } else { @mistake.message }
  }
}

// A point in the designer's own units.
data Reading { time: F64, level: F64 }

fn parse_reading(line: Str) -> Reading? {
  [time, level] = line.replace(",", " ").words().map(word => word.to_float()) else return none
  reading = Reading { time: try time, level: try level }
  if reading.time.is_finite() and reading.level.is_finite() { reading } else { none }
}

fn parse_readings(text: Str) -> List<Reading> {
  var readings = List<Reading>()
  for index, line in text.trim_prefix("\u{feff}").lines() {
    (content, _) = line.cut('#')
    if content.is_blank() { continue }
    line_number = index + 1
    reading = parse_reading(content) else fail BadShape { mistake: :not_a_point, line_number }
    if reading.time < 0.0 or reading.level < 0.0 {
      fail BadShape { mistake: :negative, line_number }
    }

    if readings.last() is some(previous) and reading.time < previous.time {
      fail BadShape { mistake: :backward, line_number }
    }

    readings.push(reading)
  }

  readings
}

// Reads a time and a level from each line. A # starts a comment.
pub fn parse(text: Str) -> Shape {
  readings = parse_readings(text)
  first = readings.first() else fail BadShape { mistake: :no_duration }
  last = readings[readings.size - 1]
  if last.time == first.time { fail BadShape { mistake: :no_duration } }
  if last.level != first.level { fail BadShape { mistake: :open_ended } }
  if not readings.any(reading => reading.level == 0.0) { fail BadShape { mistake: :never_stands } }

  var deepest = 0.0
  for reading in readings { deepest = max(deepest, reading.level) }
  Shape {
    points: readings.map(reading => Point {
      phase: (reading.time - first.time) / (last.time - first.time),
      level: if deepest > 0.0 { reading.level / deepest } else { 0.0 },
    }),
  }
}

// Whether the rider holds one position for the whole cycle.
pub fn Shape.is_still(self) -> Bool {
  claim result == every point in @points { point.level == @points[0].level }

  @points.all(point => point.level == @points[0].level)
}
