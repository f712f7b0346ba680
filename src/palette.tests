expect [1.0001, 1.0099, 1.0101, 1.05, 1.59, 1.61, 9.0].map(shade_of) == [0, 0, 1, 3, 8, 9, 9]
expect of_tongue(6, 4) == of_tongue(1, 4)

test "the first five tongues share no color" {
  var colors = Set<Color>()
  for tongue in 1..=5 {
    for shade in 0..10 { colors.add(of_tongue(tongue, shade)) }
  }

  expect colors.size == 50
}

fn distance(a: Color, b: Color) -> Int {
  (Int(a.red) - b.red).abs() + (Int(a.green) - b.green).abs() + (Int(a.blue) - b.blue).abs()
}

test "the three answers are far enough apart in color to tell by eye" {
  (medium, growing) = (each(Medium.all), of_tongue(each(1..=5), each(0..10)))
  (no_growth, too_close) = (medium.no_growth, medium.too_close)
  expect distance(no_growth, too_close) > 100
  expect distance(growing, no_growth) > 100 and distance(growing, too_close) > 100
}

test "advice has a color that's far from any pixel's" {
  (medium, growing) = (each(Medium.all), of_tongue(each(1..=5), each(0..10)))
  expect distance(advice, each(medium.no_growth, medium.too_close, growing)) > 100
}
