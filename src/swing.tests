import ./reference
import ./samples { square }
import ./shape as shapes

const lopsided = "0 0\n3 1\n4 1\n5 0\n7 0"

// Spreads a generated byte over a range, in equal ratios.
fn between(low: F64, high: F64, byte: u8) -> F64 {
  (low * (high / low).pow(F64(byte) / 255.0)).clamp(low, high)
}

test "a square crouch matches Meissner's exact formula, within the allowed error" (
  rope: u8,
  tempo: u8,
  depth: u8,
) {
  short = between(0.1, 100.0, rope)
  crouch = short * F64(depth) / 255.0
  rate = between(0.1, 1000.0, tempo)

  // It's the same cycle whether it starts by standing or crouched.
  shape = shapes.parse(each(square, "0 1\n1 1\n1 0\n2 0\n2 1"))
  cycle = Swing { rope: short, friction: 0.0 }.follow(shape, rate, crouch)

  long = short + crouch
  up = (9.80665 / short).sqrt() * 30.0 / rate
  down = (9.80665 / long).sqrt() * 30.0 / rate
  ratio = (long / short).pow(1.5)
  exact = 2.0 * up.cos() * down.cos() - (ratio + 1.0 / ratio) * up.sin() * down.sin()
  expect (cycle.trace - exact).abs() < cycle.error / 100.0
}

test "any crouch matches the plain swing" (
  moves: List<(u8, u8)>,
  rope: u8,
  friction: u8,
  tempo: u8,
  depth: u8,
) {
  swing = Swing { rope: between(0.1, 100.0, rope), friction: between(0.001, 10.0, friction) }
  shape = reference.shape_of(moves)
  rate = swing.passes_per_minute() * between(0.1, 5.0, tempo)
  crouch = swing.rope * F64(depth) / 255.0
  expected = reference.trace(swing, shape, rate, crouch)
  expect swing.follow(shape, rate, crouch).trace.is_near(expected, 1e-5 * (1.0 + expected.abs()))
}

test "points added along a move change the result by far less than the allowed error" (
  friction: u8,
  tempo: u8,
  depth: u8,
) {
  swing = Swing { rope: 2.0, friction: between(0.0001, 10.0, friction) }
  rate = between(1.0, 1000.0, tempo)
  crouch = 2.0 * F64(depth) / 255.0
  plain = swing.follow(shapes.parse("0 0\n3 6\n9 0"), rate, crouch)
  split = swing.follow(shapes.parse("0 0\n1 2\n3 6\n4 5\n7 2\n9 0"), rate, crouch)
  expect (plain.trace - split.trace).abs() < plain.error / 100.0
}

// A rider on a 1 m rope stands for `rest` seconds, pumps the swing up for some passes, and then
// works against it for some more. Each move is an instant one of 1 m, a quarter swing after the
// last. So each pass multiplies the motions by 2^1.5, and one against the swing undoes one for it
// exactly, apart from what friction takes. Returns the cycle, and its seconds.
fn pumped(friction: Friction, rest: F64, up: Int, down: Int) -> (Cycle, F64) {
  rates = [1.0, 2.0].map(length => (9.80665 / length - friction * friction / 4.0).sqrt())
  var text = "0 0\n{rest} 0\n", time = rest
  for quarter in 0..2 * (up + down) {
    level = if quarter < 2 * up { quarter % 2 } else { 1 - quarter % 2 }
    text.add("{time} {level}\n")
    time += pi / 2.0 / rates[level]
    text.add("{time} {level}\n")
  }

  shape = shapes.parse("{text}{time} 0") catch e { panic("{e}") }
  (Swing { rope: 1.0, friction }.follow(shape, 60.0 / time, 1.0), time)
}

type Passes = Int where 0 <= it <= 40

test "pumping up and back down changes the result by far less than the allowed error" (
  friction: u8,
  rest: u8,
  undone: Passes,
  further: Passes,
) {
  drag = each(0.0, between(0.01, 2.0, friction))
  wait = between(0.1, 400.0, rest)
  (plain, plain_seconds) = pumped(drag, wait, 0, further)
  (detour, seconds) = pumped(drag, wait, undone, undone + further)
  expected = plain.trace * (-drag * (seconds - plain_seconds) / 2.0).exp()
  expect (detour.trace - expected).abs() < detour.error / 100.0
}

test "a swing that's pumped up and back down is never said to grow" {
  (friction, rest) = each((0.0, 0.5), (0.4, 0.5), (0.4, 60.0), (0.4, 130.0), (0.1, 400.0))
  verdicts = [1, 5, 25, 30, 35, 40].map(n => pumped(friction, rest, n, n).0.verdict())
  expect verdicts.all(verdict => verdict is not :grows(_))
  expect verdicts[0] == :no_growth and verdicts[1] == :no_growth and verdicts[5] == :too_close
}

test "rounding that a second burst of pumping magnifies is allowed for" {
  passes = each(10, 14, 16, 18)
  (plain, _) = pumped(0.0, 0.5, 0, passes)
  (detour, _) = pumped(0.0, 0.5, passes, 2 * passes)
  expect (detour.trace - plain.trace).abs() < detour.error / 100.0
}

test "the allowance is a trillionth for each step, times the square of the motions' peak" {
  // No step lasts longer than the swing takes to turn one radian of its own cycle.
  passes = each(1, 10, 20)
  (cycle, seconds) = pumped(0.0, 0.0, passes, 0)
  least = 1e-12 * (seconds * 9.80665.sqrt()) * 8.0.powi(passes)
  expect least < cycle.error < 10.0 * least
}

test "friction that shrinks the motions doesn't shrink the allowance" {
  (cycle, _) = pumped(1.0, 60.0, 0, 0)
  expect cycle.trace.abs() < 1e-12 and cycle.error > 1e-12 * (60.0 * 9.80665.sqrt()) * 4.0
}

test "the motions' fall is what the crouching did, whatever the friction" {
  drag = each(0.0, 0.3)
  var motions = Motions {}
  for quarter in 0..40 {
    length = if (quarter % 2 == 0) == (quarter < 20) { 1.0 } else { 2.0 }
    motions.glide(pi / 2.0 / (1.0 / length - drag * drag / 4.0).sqrt(), length, length, drag)
  }

  // Ten passes multiply one of the two motions by 2^15, and ten more undo that.
  expect 0.99 < motions.largest_fall / 2.0.powi(14) < 2.0
}

test "a swing that friction stops dead is called not growing" {
  swing = Swing { rope: 0.1, friction: 10.0 }
  expect swing.follow(shapes.parse(each(square, lopsided)), 0.1, 0.05).verdict() == :no_growth
}

test "a swing that's multiplied by a million in one cycle is still called" {
  expect pumped(0.0, 0.0, 14, 0).0.verdict() is :grows(growth)
    and growth.tongue == 14
    and growth.gain.is_near(2.0.powi(21), 1e-3)
}

test "the calculation itself finds no growth without crouching" (
  rope: u8,
  friction: u8,
  tempo: u8,
) {
  swing = Swing { rope: between(0.1, 100.0, rope), friction: each(0.0, F64(friction) / 255.0) }
  rate = each(between(0.1, 1000.0, tempo), swing.passes_per_minute() / F64(1 + Int(tempo) % 9))
  expect swing.follow(shapes.parse(lopsided), rate, 0.0).verdict() is not :grows(_)

  // This rider stays down, and stands for no time at all.
  expect swing.follow(shapes.parse("0 0\n0 1\n1 1\n1 0"), rate, 0.1).verdict() is not :grows(_)
}

test "exact resonance with no friction and no crouch is too close to call" {
  swing = Swing { rope: 2.5, friction: 0.0 }
  rate = swing.passes_per_minute() / each(1.0, 2.0, 3.0)
  expect swing.follow(shapes.parse(square), rate, 0.0).verdict() == :too_close
}

test "a long ride shows the gain and the passes per crouch that were predicted" {
  swing = Swing { rope: 2.5, friction: 0.02 }
  shape = shapes.parse(lopsided)
  var tongues = Set<Int>()
  for step in 16..90 {
    tempo = F64(step) * F64(step) / 240.0 + 7.0
    (gain, passes) = reference.long_ride(swing, shape, tempo, 0.9)
    match swing.follow(shape, tempo, 0.9).verdict() {
      :grows(growth) => {
        expect growth.gain.is_near(gain, 1e-3) and gain > 1.0
        expect passes.is_near(F64(growth.tongue), 0.02)
        tongues.add(growth.tongue)
      }
      :no_growth => expect gain < 1.0
      :too_close => panic("none of these is on a boundary")
    }
  }

  expect tongues == Set.of([1, 2, 3, 4])
}

test "a swing is uncalled up to the allowance, and no further, on both sides of the boundary" {
  // The boundary is at a trace of 1.5 or -1.5. These numbers are all exact in binary.
  sign = each(1.0, -1.0)
  error = each(0.25, 1.0 / 1024.0 / 1024.0 / 1024.0)
  [well_below, below, on, above, well_above] = [-1.0625, -1.0, 0.0, 1.0, 1.0625].map(share => {
    Cycle { trace: sign * (1.5 + share * error), determinant: 0.5, crossings: 1, error }.verdict()
  }) else panic("there are five")

  expect well_below == :no_growth
  expect [below, on, above].all(verdict => verdict == :too_close)
  expect well_above is :grows(growth) and growth.gain > 1.0
}

test "numbers that overflowed are too close to call" {
  trace = each(F64.nan(), F64.infinity())
  cycle = Cycle { trace, determinant: 1.0, crossings: 1, error: each(F64.nan(), F64.infinity()) }
  expect cycle.verdict() == :too_close
}
