// Round numbers to label an axis with.

pub data Tick { label: Text, along: F64 }  // `along` is 0 at the axis's low end, and 1 at its high.

// The smallest of 1, 2, 5, 10, 20 and so on that cuts the span into at most ten parts.
fn spacing(span: Int) -> Int {
  var power = 1
  loop {
    for step in [power, 2 * power, 5 * power] {
      if step * 10 >= span { return step }
    }

    power *= 10
  }
}

pub fn between<D: Decimal>(low: D, high: D) -> List<Tick> {
  require low.units < high.units

  span = high.units - low.units
  step = spacing(span)
  var ticks = List<Tick>()
  for units in low.units.round_up(step)..=high.units by step {
    label = D.units(units).text().without_trailing_zeros()
    ticks.push(Tick { label, along: F64(units - low.units) / F64(span) })
  }

  ticks
}
