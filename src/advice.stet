// The shallowest crouch in each tongue that works quickly, for every rider, even off tempo.
import ./band { Band, Slip }
import ./chart { Chart }
import ./grid { Depth, Tempo, per_minute }
import ./shape { Shape }
import ./swing { Rope, Swing }
import ./tongues { Crouch }

pub type Seconds = Int where 1 <= it <= 3600, "has to be from 1 to 3600 seconds"

// To double the swing within `seconds`, on the main map's rope and on each of `riders`.
pub data Goal { seconds: Seconds, slip: Slip, riders: List<Rope> }

// A dependable pixel. `seconds` is the longest doubling time in its band, on any rope.
pub data Beat { row: Size, column: Size, tempo: Tempo, depth: Depth, band: Band, seconds: F64 }

pub data Answer { tongue: Int, beat: Beat? }

pub data Advice { goal: Goal, answers: List<Answer> }

// Gives an answer for the tongue of each of `crouches`. `map` is the chart of `swing` and `shape`.
pub fn advise(swing: Swing, shape: Shape, map: Chart, crouches: [Crouch], goal: Goal) -> Advice {
  riders = goal.riders.map(rope => chart.calculate(Swing { ..swing, rope }, shape, map.grid))
  found = best_by_tongue(map, riders, goal)
  answers = crouches.map(crouch => {
    Answer { tongue: crouch.growth.tongue, beat: found.get(crouch.growth.tongue) }
  })

  Advice { goal, answers }
}

fn doubling_time(tempo: Tempo, gain: F64) -> F64 { 60.0 / per_minute(tempo) * 2.0.ln() / gain.ln() }

// A pixel's tongue, and its longest doubling time on any rope.
data Pace { tongue: Int, seconds: F64 }

// Returns none unless the pixel grows in one tongue on every map, and doubles within `limit`.
fn pace_at(map: Chart, riders: [Chart], row: Int, column: Int, limit: F64) -> Pace? {
  :grows(own) = map.rows[row][column] else return none
  tempo = map.grid.tempo(column)
  var longest = doubling_time(tempo, own.gain)
  for rider in riders {
    :grows(growth) = rider.rows[row][column] else return none
    if growth.tongue != own.tongue { return none }
    longest = max(longest, doubling_time(tempo, growth.gain))
  }

  if longest <= limit { Pace { tongue: own.tongue, seconds: longest } } else { none }
}

// For each column, the first of the unbroken run of equal tongues that it's in. That settles a
// band in one step, however wide it is.
fn run_starts(tongues: [Int?]) -> List<Int> {
  var starts = List<Int>(), start = 0
  for column, tongue in tongues {
    if tongue != tongues[start] { start = column }
    starts.push(start)
  }

  starts
}

fn longest_time(paces: [Pace?], band: Band) -> F64 {
  var longest = 0.0
  for column in band.first..=band.last {
    pace = paces[column] else panic("the band is within one run")
    longest = max(longest, pace.seconds)
  }

  longest
}

fn best_by_tongue(map: Chart, riders: [Chart], goal: Goal) -> Map<Int, Beat> {
  grid = map.grid
  bands = band.of_columns(grid, goal.slip)
  limit = F64(goal.seconds)
  var found = Map<Int, Beat>()
  for row in 0..grid.height {
    depth = grid.depth(row)
    paces = List.filled_by(grid.width, column => pace_at(map, riders, row, column, limit))
    starts = run_starts(paces.map(pace => pace?.tongue))
    for column in 0..grid.width {
      pace = paces[column] else continue
      band = bands[column] else continue
      if starts[band.last] > band.first { continue }

      // Timing a band takes a step for each of its pixels, so only one that could win is timed.
      if found.get(pace.tongue) is some(best) and best.depth < depth { continue }
      seconds = longest_time(paces, band)
      beat = Beat { row, column, tempo: grid.tempo(column), depth, band, seconds }
      if found.get(pace.tongue) is some(best) and not is_better(beat, best) { continue }
      found[pace.tongue] = beat
    }
  }

  found
}

// Rows can share a depth, so the leftmost isn't always the first to be found.
fn is_better(a: Beat, b: Beat) -> Bool {
  (a.depth, a.seconds, a.column, a.row) < (b.depth, b.seconds, b.column, b.row)
}
