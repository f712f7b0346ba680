expect [1.0001, 1.0099, 1.0101, 1.05, 1.59, 1.61, 9.0].map(shade_of) == [0, 0, 1, 3, 8, 9, 9]
expect of_tongue(6, 4) == of_tongue(1, 4)

test "the first five tongues share no color" {
  var colors = Set<Color>()
  for tongue in 1..=5 {
    for shade in 0..10 { colors.add(of_tongue(tongue, shade)) }
  }

  expect colors.size == 50
}
