// A slow, plain swing for the tests to compare with. It works in meters and seconds, takes many
// small Runge-Kutta steps, and shares no code with the program's calculation.
import ./shape { Shape }
import ./swing { Swing }

pub data State { angle: F64, momentum: F64 }
State is vector

fn slope(state: State, length: F64, friction: F64) -> State {
  State {
    angle: state.momentum / (length * length),
    momentum: -9.80665 * length * state.angle - friction * state.momentum,
  }
}

// Returns the state after one cycle, and how often the swing crossed the bottom.
pub fn ride(swing: Swing, shape: Shape, tempo: F64, depth: F64, start: State) -> (State, Int) {
  var state = start, crossings = 0
  for i in 1..shape.points.size {
    from = shape.points[i - 1]
    to = shape.points[i]
    seconds = (to.phase - from.phase) * 60.0 / tempo
    count = 100 + ((seconds * 100.0 / swing.rope.sqrt()).to_int() else panic("too long"))
    h = seconds / F64(count)
    change = depth * (to.level - from.level) / F64(count)
    for step in 0..count {
      length = swing.rope + depth * from.level + change * F64(step)
      a = slope(state, length, swing.friction)
      b = slope(state + a * (h / 2.0), length + change / 2.0, swing.friction)
      c = slope(state + b * (h / 2.0), length + change / 2.0, swing.friction)
      d = slope(state + c * h, length + change, swing.friction)
      next = state + (a + b * 2.0 + c * 2.0 + d) * (h / 6.0)
      if next.angle * state.angle < 0.0 { crossings += 1 }
      state = next
    }
  }

  (state, crossings)
}

pub fn trace(swing: Swing, shape: Shape, tempo: F64, depth: F64) -> F64 {
  (released, _) = ride(swing, shape, tempo, depth, State { angle: 1.0, momentum: 0.0 })
  (pushed, _) = ride(swing, shape, tempo, depth, State { angle: 0.0, momentum: 1.0 })
  released.angle + pushed.momentum
}

// The factor by which a crouch multiplies the swing in the long run, and its passes per crouch.
pub fn long_ride(swing: Swing, shape: Shape, tempo: F64, depth: F64) -> (F64, F64) {
  var state = State { angle: 0.6, momentum: 0.8 }, log_gain = 0.0, passes = 0
  for cycle in 0..300 {
    (next, crossings) = ride(swing, shape, tempo, depth, state)
    size = next.angle.hypot(next.momentum)
    state = next / size
    if cycle >= 200 {
      log_gain += size.ln()
      passes += crossings
    }
  }

  ((log_gain / 100.0).exp(), F64(passes) / 100.0)
}

// Makes a shape from generated levels, each with the time since the last. Some moves are instant.
pub fn shape_of(moves: [(u8, u8)]) -> Shape {
  var text = "0 0\n", time = 0
  for (wait, level) in moves.first_items(6) {
    time += Int(wait) % 8
    text.add("{time} {level}\n")
  }

  shape.parse("{text}{time + 1} 0") catch e { panic("{e}") }
}
