fn pairs(text: Str) -> List<(F64, F64)> { parse(text).points.map(p => (p.phase, p.level)) }

test "times and levels may be in any units" {
  expect pairs("2 0\n3 40\n4 10\n6 0") == [(0.0, 0.0), (0.25, 1.0), (0.5, 0.25), (1.0, 0.0)]
  expect pairs("0 0\n1e308 1e308\n1e308 0") == [(0.0, 0.0), (1.0, 1.0), (1.0, 0.0)]
  expect pairs("0 0\n5e-324 5e-324\n5e-324 0") == [(0.0, 0.0), (1.0, 1.0), (1.0, 0.0)]
}

test "comments, commas, blank lines and a spreadsheet's line ends are allowed" {
  expect pairs("\u{feff}# a crouch\r\n0,0\r\n\r\n 1,\t1 # down\r\n2 0\r\n")
    == pairs("0 0\n1 1\n2 0")
}

test "a rider who holds one position is still" {
  expect pairs("0 0\n1 0") == [(0.0, 0.0), (1.0, 0.0)]
  expect parse("0 0\n1 0").is_still()
  expect parse("0 0\n1 0\n2 0").is_still()
  expect not parse("0 3\n1 0\n2 3").is_still()
}

test "a bad line is refused by its number" {
  line = each("1", "1 2 3", "one 1", "1 nan", "inf 1", "1e999 1")
  expect parse("0 0\n\n{line}\n2 0") fails BadShape { mistake: :not_a_point, line_number: 3 }
}

expect parse("-1 0\n1 0") fails BadShape { mistake: :negative, line_number: 1 }
expect parse("0 0\n1 -1\n2 0") fails BadShape { mistake: :negative, line_number: 2 }
expect parse("0 0\n2 1\n1 0") fails BadShape { mistake: :backward, line_number: 3 }
expect parse("") fails BadShape { mistake: :no_duration, .. }
expect parse("1 0") fails BadShape { mistake: :no_duration, .. }
expect parse("1 0\n1 1\n1 0") fails BadShape { mistake: :no_duration, .. }
expect parse("0 0\n1 1") fails BadShape { mistake: :open_ended, .. }
expect parse("0 3\n1 3\n2 3") fails BadShape { mistake: :never_stands, .. }
expect parse("0 3\n1 2\n2 3") fails BadShape { mistake: :never_stands, .. }

// Scaling would round this level to 0.
expect parse("0 1e308\n1 5e-324\n2 1e308") fails BadShape { mistake: :never_stands, .. }

test "a shape's other mistakes are found before it's found never to stand" {
  expect parse("0 1\n1 x\n2 1") fails BadShape { mistake: :not_a_point, .. }
  expect parse("0 1\n1 -1\n2 1") fails BadShape { mistake: :negative, .. }
  expect parse("0 1\n2 2\n1 1") fails BadShape { mistake: :backward, .. }
  expect parse("1 1\n1 1") fails BadShape { mistake: :no_duration, .. }
  expect parse("0 1\n1 2") fails BadShape { mistake: :open_ended, .. }
}

test "any text gives a whole cycle, or is refused" (text: Text, readings: List<(u8, u8)>) {
  lines = readings.sorted().map(((time, level)) => "{time} {level}\n").join("")
  cycle = each(text, "0 7\n{lines}256 7", "0 7\n{lines}256 0\n257 7")
  points = parse(cycle).points catch _ { return }
  expect points[0].phase == 0.0 and points[points.size - 1].phase == 1.0
  expect points.all(point => 0.0 <= point.level <= 1.0)
  for i in 1..points.size { expect points[i - 1].phase <= points[i].phase }
}

type Level = Int where 0 <= it <= 3

test "a cycle is taken just when it stands somewhere, in any units" (
  first: Level,
  between: List<Level>,
) {
  levels = [first] + between + [first]
  unit = each("", "e-320", "e300")
  text = List.filled_by(levels.size, time => "{time} {levels[time]}{unit}\n").join("")
  standing = parse(text).points.map(point => point.level == 0.0) catch _ {
    expect not levels.has(0)
    return
  }

  expect levels.has(0) and standing == levels.map(level => level == 0)
}
