// The shallowest crouch in each tongue that works quickly, for every rider, even off tempo.
import ./band { Band, Slip }
import ./chart { Chart }
import ./grid { Depth, Grid, Tempo, per_minute }
import ./shape { Shape }
import ./swing { Rope, Swing }
import ./tongues { Crouch }

pub type Seconds = Int where 1 <= it <= 3600, "has to be from 1 to 3600 seconds"

// To double the swing within `seconds`, on the main map's rope and on each of `riders`.
pub data Goal { seconds: Seconds, slip: Slip, riders: List<Rope> }

// A dependable pixel. `seconds` is the longest doubling time in its band, on any rope.
pub data Beat { row: Size, column: Size, tempo: Tempo, depth: Depth, band: Band, seconds: F64 }

pub data Answer { tongue: Int, beat: Beat? }

pub data Advice { goal: Goal, answers: List<Answer> }

spec fn doubles_within(map: Chart, row: Int, column: Int, tongue: Int, seconds: F64) -> Bool {
  0 <= row < map.grid.height
    and 0 <= column < map.grid.width
    and map.rows[row][column] is :grows(growth)
    and growth.tongue == tongue
    and doubling_time(map.grid.tempo(column), growth.gain) <= seconds
}

spec fn suits_all(
  map: Chart,
  riders: [Chart],
  row: Int,
  column: Int,
  tongue: Int,
  seconds: F64,
) -> Bool {
  doubles_within(map, row, column, tongue, seconds)
    and every rider in riders { doubles_within(rider, row, column, tongue, seconds) }
}

// Every pixel of the band, on every map, grows in the tongue and doubles within `seconds`.
pub spec fn works_within(
  map: Chart,
  riders: [Chart],
  row: Int,
  band: Band,
  tongue: Int,
  seconds: F64,
) -> Bool {
  every column in band.first..=band.last { suits_all(map, riders, row, column, tongue, seconds) }
}

// The beat is a pixel with its own numbers and band, which works within the time that it gives.
spec fn is_sound(
  beat: Beat,
  tongue: Int,
  map: Chart,
  riders: [Chart],
  bands: [Band?],
  limit: F64,
) -> Bool {
  beat.row < map.grid.height
    and beat.column < map.grid.width
    and beat.tempo == map.grid.tempo(beat.column)
    and beat.depth == map.grid.depth(beat.row)
    and bands.get(beat.column) == some(some(beat.band))
    and works_within(map, riders, beat.row, beat.band, tongue, beat.seconds)
    and beat.seconds <= limit
}

// Gives an answer for the tongue of each of `crouches`. `map` is the chart of `swing` and `shape`.
pub fn advise(swing: Swing, shape: Shape, map: Chart, crouches: [Crouch], goal: Goal) -> Advice {
  spec others = rider_maps(swing, shape, map.grid, goal.riders)
  spec bands = band.of_columns(map.grid, goal.slip)
  spec limit = F64(goal.seconds)
  claim identical(result.goal, goal) and result.answers.size == crouches.size
  claim every i, answer in result.answers { answer.tongue == crouches[i].growth.tongue }

  // An advised crouch doubles the swing within its time, for every rope, all across its band.
  claim every answer in result.answers {
    if answer.beat is some(beat) { is_sound(beat, answer.tongue, map, others, bands, limit) }
  }

  // If any pixel of a tongue is dependable, a crouch is advised that's no deeper.
  claim every answer in result.answers {
    every row in 0..map.grid.height {
      every column in 0..map.grid.width {
        if bands[column] is some(band)
            and works_within(map, others, row, band, answer.tongue, limit) {
          answer.beat is some(beat) and beat.depth <= map.grid.depth(row)
        }
      }
    }
  }

  riders = rider_maps(swing, shape, map.grid, goal.riders)
  found = best_by_tongue(map, riders, band.of_columns(map.grid, goal.slip), F64(goal.seconds))
  answers = crouches.map(crouch => {
    Answer { tongue: crouch.growth.tongue, beat: found.get(crouch.growth.tongue) }
  })

  Advice { goal, answers }
}

fn rider_maps(swing: Swing, shape: Shape, grid: Grid, ropes: [Rope]) -> List<Chart> {
  claim result.size == ropes.size
  claim every i, map in result {
    map.grid == grid
      and identical(
        map,
        chart.calculate(Swing { rope: ropes[i], friction: swing.friction }, shape, grid),
      )
  }

  ropes.map(rope => chart.calculate(Swing { ..swing, rope }, shape, grid))
}

fn doubling_time(tempo: Tempo, gain: F64) -> F64 { 60.0 / per_minute(tempo) * 2.0.ln() / gain.ln() }

// A pixel's tongue, and its longest doubling time on any rope.
data Pace { tongue: Int, seconds: F64 }

// Returns none unless the pixel grows in one tongue on every map, and doubles within `limit`.
fn pace_at(map: Chart, riders: [Chart], row: Int, column: Int, limit: F64) -> Pace? {
  proved require 0 <= row < map.grid.height and 0 <= column < map.grid.width
  proved require every rider in riders { rider.grid == map.grid }
  claim if result is some(pace) {
    pace.seconds <= limit and suits_all(map, riders, row, column, pace.tongue, pace.seconds)
  }

  claim every tongue: Int {
    if suits_all(map, riders, row, column, tongue, limit) {
      result is some(pace) and pace.tongue == tongue
    }
  }

  :grows(own) = map.rows[row][column] else return none
  tempo = map.grid.tempo(column)
  var longest = doubling_time(tempo, own.gain)
  for rider in riders {
    :grows(growth) = rider.rows[row][column] else return none
    if growth.tongue != own.tongue { return none }
    longest = max(longest, doubling_time(tempo, growth.gain))
  }

  if longest <= limit { Pace { tongue: own.tongue, seconds: longest } } else { none }
}

// For each column, the first of the unbroken run of equal tongues that it's in. That settles a
// band in one step, however wide it is.
fn run_starts(tongues: [Int?]) -> List<Int> {
  claim result.size == tongues.size
  claim every column, start in result {
    0 <= start <= column
      and (start == 0 or tongues[start - 1] != tongues[column])
      and every other in start..=column { tongues[other] == tongues[column] }
  }

  var starts = List<Int>(), start = 0
  for column, tongue in tongues {
    if tongue != tongues[start] { start = column }
    starts.push(start)
  }

  starts
}

fn longest_time(paces: [Pace?], band: Band) -> F64 {
  proved require band.first <= band.last < paces.size
  proved require every column in band.first..=band.last {
    paces[column] is some(pace) and not pace.seconds.is_nan()
  }

  claim every column in band.first..=band.last {
    paces[column] is some(pace) and pace.seconds <= result
  }

  claim result == 0.0 or any column in band.first..=band.last {
    paces[column] is some(pace) and pace.seconds == result
  }

  var longest = 0.0
  for column in band.first..=band.last {
    pace = paces[column] else panic("the band is within one run")
    longest = max(longest, pace.seconds)
  }

  longest
}

// If the pixel is dependable, its tongue has a beat that's no deeper.
spec fn is_covered(
  found: Map<Int, Beat>,
  map: Chart,
  riders: [Chart],
  bands: [Band?],
  limit: F64,
  row: Int,
  column: Int,
) -> Bool {
  if 0 <= row < map.grid.height
      and 0 <= column < map.grid.width
      and map.rows[row][column] is :grows(own)
      and bands.get(column) is some(some(band))
      and works_within(map, riders, row, band, own.tongue, limit) {
    found.get(own.tongue) is some(beat) and beat.depth <= map.grid.depth(row)
  }
}

fn best_by_tongue(map: Chart, riders: [Chart], bands: [Band?], limit: F64) -> Map<Int, Beat> {
  proved require limit >= 0.0 and every rider in riders { rider.grid == map.grid }
  proved require bands.size == map.grid.width and every column, found in bands {
    if found is some(band) { band.first <= column <= band.last < bands.size }
  }

  claim every tongue, beat in result { is_sound(beat, tongue, map, riders, bands, limit) }
  claim every row in 0..map.grid.height {
    every column in 0..map.grid.width { is_covered(result, map, riders, bands, limit, row, column) }
  }

  grid = map.grid
  var found = Map<Int, Beat>()
  for row in 0..grid.height {
    invariant every tongue, beat in found { is_sound(beat, tongue, map, riders, bands, limit) }
    invariant every lower in 0..row {
      every column in 0..grid.width { is_covered(found, map, riders, bands, limit, lower, column) }
    }

    depth = grid.depth(row)
    paces = List.filled_by(grid.width, column => pace_at(map, riders, row, column, limit))
    starts = run_starts(paces.map(pace => pace?.tongue))
    for column in 0..grid.width {
      invariant every tongue, beat in found { is_sound(beat, tongue, map, riders, bands, limit) }
      invariant every lower in 0..row {
        every other in 0..grid.width { is_covered(found, map, riders, bands, limit, lower, other) }
      }

      invariant every other in 0..column {
        is_covered(found, map, riders, bands, limit, row, other)
      }

      pace = paces[column] else continue
      band = bands[column] else continue
      if starts[band.last] > band.first { continue }

      // Timing a band takes a step for each of its pixels, so only one that could win is timed.
      if found.get(pace.tongue) is some(best) and best.depth < depth { continue }
      seconds = longest_time(paces, band)
      beat = Beat { row, column, tempo: grid.tempo(column), depth, band, seconds }
      if found.get(pace.tongue) is some(best) and not is_better(beat, best) { continue }
      found[pace.tongue] = beat
    }
  }

  found
}

// Rows can share a depth, so the leftmost isn't always the first to be found.
fn is_better(a: Beat, b: Beat) -> Bool {
  (a.depth, a.seconds, a.column, a.row) < (b.depth, b.seconds, b.column, b.row)
}
