// Whether small swings grow at one tempo and depth.
//
// The swing is a pendulum whose length L changes. While its angle is small,
//
//     angle' = momentum / L²        momentum' = -gravity L angle - friction momentum
//
// That's linear, so what one cycle does to two test motions says what it does to every motion.
// The motions are followed in units that make the rope's length and gravity both 1.
import math { pi }
import ./shape { Shape }

const gravity = 9.80665  // meters per second squared

pub type Rope = F64 where 0.1 <= it <= 100.0, "has to be from 0.1 to 100 meters"
pub type Friction = F64 where 0.0 <= it <= 10.0, "has to be from 0 to 10 per second"

pub data Swing { rope: Rope, friction: Friction }

// Radians per second, with the rider standing still and no friction.
fn Swing.natural_rate(self) -> F64 { (gravity / @rope).sqrt() }

// A pass is half a swing, from one side to the other. This leaves friction out.
pub fn Swing.passes_per_minute(self) -> F64 { 60.0 * @natural_rate() / pi }

// How often it swings there and back when it's left alone, or none if friction stops it swinging.
pub fn Swing.coasting_swings_per_minute(self) -> F64? {
  squared_rate = gravity / @rope - @friction * @friction / 4.0
  if squared_rate > 0.0 { 30.0 * squared_rate.sqrt() / pi } else { none }
}

// One number for each test motion: the swing let go from one side, and pushed from the bottom.
data Both { released: F64, pushed: F64 }
Both is vector

fn Both.magnitude(self) -> F64 { @released.abs() + @pushed.abs() }

data Motions {
  angle: Both = Both { released: 1.0, pushed: 0.0 },
  momentum: Both = Both { released: 0.0, pushed: 1.0 },
  crossings: Int = 0,  // How often the pushed swing has come back through the bottom.
  steps: Int = 0,
  peak: F64 = 2.0,  // The largest that the motions have been.
  // How many times smaller the motions are than they once were, apart from what friction took.
  fall: F64 = 1.0,
  largest_fall: F64 = 1.0,
}

fn Motions.size(self) -> F64 { @angle.magnitude() + @momentum.magnitude() }

// Advances by summing the motions' Taylor series, until its terms are as small as the rounding.
fn Motions.step(edit self, duration: F64, from_length: F64, to_length: F64, drag: F64) {
  stretch = (to_length - from_length) / from_length
  pull = duration / from_length
  var angle = @angle, speed = @momentum / (from_length * from_length)
  var angle_term = angle, speed_term = speed, order = 0.0
  negligible = F64.epsilon() * (angle.magnitude() + speed.magnitude())
  while angle_term.magnitude() + speed_term.magnitude() > negligible {
    share = 1.0 / (order + 1.0)
    from_speed = ((order + 2.0) * stretch + drag * duration) * share
    from_angle = (order * drag * stretch + pull) * share
    next_speed_term = -(speed_term * from_speed + angle_term * from_angle)
    angle_term = speed_term * (duration * share)
    speed_term = next_speed_term
    angle += angle_term
    speed += speed_term
    order += 1.0
  }

  if (angle.pushed < 0.0) != (@angle.pushed < 0.0) { @crossings += 1 }
  @angle = angle
  @momentum = speed * (to_length * to_length)
  @steps += 1
  @peak = max(@peak, @size())
}

// Advances while the length changes at a steady rate. Each step is short enough for its series to
// shrink quickly, and for the swing to cross the bottom at most once.
fn Motions.glide(edit self, duration: F64, from_length: F64, to_length: F64, drag: F64) {
  // An instant move changes neither the angle nor the angular momentum.
  if duration == 0.0 { return }

  change = to_length - from_length
  count = ((1.0 + drag) * (duration + 4.0 * change.abs())).ceil().to_int()
    else panic("the tempo, the rope and the friction have ranges")
  share = 1.0 / F64(count)
  coasting_size = @size() * (-0.5 * drag * duration).exp()
  for i in 0..count {
    length = from_length + change * share * F64(i)
    @step(duration * share, length, length + change * share, drag)
  }

  // Friction can take the motions all the way to zero, where they stay.
  if @size() > 0.0 {
    @fall = max(@fall * coasting_size / @size(), 1.0)
    @largest_fall = max(@largest_fall, @fall)
  }
}

// Over a thousand times the rounding of one operation.
const error_per_step = 1e-12

// How far rounding may have moved the motions. An error that's made along the way can be magnified
// later, so this grows with the square of their peak. Crouching against the swing also magnifies
// errors by as much as it shrinks the motions. The peak doesn't show that if friction had already
// made them small, or if they're pumped up again afterward.
fn Motions.allowance(self) -> F64 {
  error_per_step * F64(@steps) * max(@peak * @peak, @largest_fall * @largest_fall * @size())
}

// What one cycle does, in terms of the matrix whose columns are the two motions at its end.
// `error` is how far rounding may have moved the trace. It's NaN if the motions overflowed.
pub data Cycle { trace: F64, determinant: F64, crossings: Int, error: F64 } where not (error < 0.0)

// `tempo` is in crouches per minute, and `depth` is in meters, up to the rope's length.
pub fn Swing.follow(self, shape: Shape, tempo: F64, depth: F64) -> Cycle {
  seconds = 60.0 / tempo
  period = seconds * @natural_rate()
  drag = @friction / @natural_rate()
  reach = depth / @rope
  var motions = Motions {}
  for i in 1..shape.points.size {
    from = shape.points[i - 1]
    to = shape.points[i]
    duration = (to.phase - from.phase) * period
    motions.glide(duration, 1.0 + reach * from.level, 1.0 + reach * to.level, drag)
  }

  Cycle {
    trace: motions.angle.released + motions.momentum.pushed,
    determinant: (-@friction * seconds).exp(),  // This is exact, by Liouville's formula.
    crossings: motions.crossings,
    error: motions.allowance(),
  }
}

// In tongue n, the swing makes n passes per crouch. Each crouch multiplies its angle by `gain`.
pub data Growth { tongue: Int, gain: F64 }

pub type Verdict = no_growth | too_close | grows(Growth)

// The matrix has an eigenvalue larger than 1 in size just when |trace| > 1 + determinant.
pub fn Cycle.verdict(self) -> Verdict {
  claim (result is :grows(_)) == (@trace.abs() - (1.0 + @determinant) > @error)
  claim (result is :no_growth) == (@trace.abs() - (1.0 + @determinant) < -@error)

  // Whatever the allowance is, a swing is never called on the wrong side of the boundary.
  claim if result is :grows(_) { @trace.abs() > 1.0 + @determinant }
  claim if result is :no_growth { @trace.abs() < 1.0 + @determinant }

  excess = @trace.abs() - (1.0 + @determinant)
  if excess > @error { return :grows(Growth { tongue: @tongue(), gain: @gain() }) }
  if excess < -@error { :no_growth } else { :too_close }
}

fn Cycle.gain(self) -> F64 {
  (@trace.abs() + (@trace * @trace - 4.0 * @determinant).sqrt()) / 2.0
}

// In tongue n the pushed swing crosses the bottom n or n - 1 times, by Sturm's separation theorem.
// The trace settles which, since an odd number of passes leaves the swing on the other side.
fn Cycle.tongue(self) -> Int {
  if (@crossings % 2 == 1) == (@trace < 0.0) { @crossings } else { @crossings + 1 }
}
