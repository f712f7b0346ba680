// Round numbers to label an axis with.
import ./grid { Depth, Tempo }

pub data Tick { label: Text, along: F64 }  // `along` is 0 at the axis's low end, and 1 at its high.

// The smallest of 1, 2, 5, 10, 20 and so on that cuts the span into at most ten parts.
fn spacing(span: Int) -> Int {
  var power = 1
  loop {
    for step in [power, 2 * power, 5 * power] {
      if step * 10 >= span { return step }
    }

    power *= 10
  }
}

fn even_steps(low: Int, high: Int) -> List<Int> {
  step = spacing(high - low)
  var values = List<Int>()
  for value in low.round_up(step)..=high by step { values.push(value) }
  values
}

// Each of the leading two digits, times each power of ten.
fn decades(low: Int, high: Int, leading: [Int]) -> List<Int> {
  var values = List<Int>(), power = 1
  while power <= high {
    values.extend(leading.map(digits => digits * power).filter(value => low <= value <= high))
    power *= 10
  }

  values
}

pub fn of_depths(deepest: Depth) -> List<Tick> {
  require deepest > 0

  even_steps(0, deepest.units).map(units => Tick {
    label: Depth.units(units).text().without_trailing_zeros(),
    along: F64(units) / F64(deepest.units),
  })
}

// The tempo axis is logarithmic, so even steps only suit a narrow range.
pub fn of_tempos(slowest: Tempo, fastest: Tempo) -> List<Tick> {
  require slowest < fastest

  (low, high) = (slowest.units, fastest.units)
  values = if high >= 30 * low {
    decades(low, high, [10, 20, 50])
  } else if high >= 2 * low {
    decades(low, high, [10, 12, 15, 20, 25, 30, 40, 50, 60, 80])
  } else {
    even_steps(low, high)
  }

  values.map(units => Tick {
    label: Tempo.units(units).text().without_trailing_zeros(),
    along: (F64(units) / F64(low)).ln() / (F64(high) / F64(low)).ln(),
  })
}
