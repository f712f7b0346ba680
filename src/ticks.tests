type Milli = Decimal(3)

fn labels(low: Milli, high: Milli) -> Text { between(low, high).map(tick => tick.label).join(" ") }

expect labels(7.9, 42) == "10 15 20 25 30 35 40"
expect labels(0, 0.5) == "0 0.05 0.1 0.15 0.2 0.25 0.3 0.35 0.4 0.45 0.5"
expect labels(37.001, 37.002) == "37.001 37.002"

test "every axis gets a few ticks, all of them on it" (low: u16, span: u16) {
  ticks = between(Milli.units(Int(low)), Milli.units(Int(low) + Int(span) + 1))
  expect 2 <= ticks.size <= 11
  expect ticks.all(tick => 0.0 <= tick.along <= 1.0)
}
