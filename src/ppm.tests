import ./samples { sawtooth }
import ./swing { Swing }
import ./shape

fn colors_of(picture: [u8]) -> List<Color> {
  body = picture.strip_prefix("P6\n120 30\n255\n") else panic("the header is wrong")
  body.chunks(3).map(c => Color { red: c[0], green: c[1], blue: c[2] })
}

test "on paper, dark blue turns white, white turns gray, and the tongues keep their colors" {
  grid = Grid { slowest: 10, fastest: 45, deepest: 1, width: 120, height: 30 }
  map = chart.calculate(Swing { rope: 2.0, friction: 0.01 }, shape.parse(sawtooth), grid)
  (screen, paper) = (colors_of(encode(map, :screen)), colors_of(encode(map, :paper)))
  dark_blue = Color { red: 16, green: 23, blue: 42 }
  white = Color { red: 255, green: 255, blue: 255 }
  gray = Color { red: 128, green: 128, blue: 128 }
  expect screen.has(dark_blue) and screen.has(white) and Set.of(screen).size > 5
  expect paper == screen.map(color => if color == dark_blue {
    white
  } else if color == white {
    gray
  } else {
    color
  })
}
