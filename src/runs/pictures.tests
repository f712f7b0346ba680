// The pictures that a run saves, for the screen and then for paper.
import codec
import server/scenarios { CommandResult, read_file, run_command }
import ../main { saved_pixels, saved_poster, small, with_tool }
import ../palette { Color, Medium }
import ../samples { rise_quickly, sawtooth, square }

const white = Color { red: 255, green: 255, blue: 255 }

test "each reported pixel is the lowest of its tongue's colors in the PPM" with scenarios {
  with_tool(() => {
    result = run_command("- {small} --deepest 2 --ppm map.ppm", input: sawtooth)
    rows = saved_pixels("map.ppm")
    lines = result.stdout.lines()[5..]
    expect lines.size >= 3
    for line in lines {
      [number, _, _, _, place, ..] = line.words().list() else panic("not a line of the table")
      [some(x), some(y)] = place.split(',').map(n => n.to_int()) else panic("not a pixel")
      tongue = number.to_int() else panic("not a tongue")
      colors = List.filled_by(10, shade => palette.of_tongue(tongue, shade))
      expect colors.has(rows[y][x])
      expect rows[y + 1..].all(row => row.all(color => not colors.has(color)))
    }

    expect rows[0].has(Medium.screen.too_close)
    expect rows[20].all(color => color == Medium.screen.no_growth)
  })
}

test "a rider who never crouches gets a blank PPM, even with no friction" with scenarios {
  with_tool(() => {
    _ = run_command("still --rope 2.5 --friction 0 --width 61 --height 21 --ppm map.ppm")
    expect saved_pixels("map.ppm").all(row => row.all(color => color == Medium.screen.no_growth))
  })
}

test "the saved poster shows the pixels of the saved PPM, and the crouches of the report"
    with scenarios {
  with_tool(() => {
    pictures = "--svg map.svg --ppm map.ppm{each("", " --paper")}"
    result = run_command("square {small} --slowest 10 --fastest 40 {pictures}")
    expect result.exit_code == 0
    expect read_file("map.svg") is some(file)
      and file.starts_with("<svg ")
      and file.ends_with("</svg>\n")
    seen = saved_poster("map.svg")
    expect result.stdout.starts_with("Rope 2.5 m, friction 0.05 per second.")
    expect seen.all("text").any(text => text.words == result.stdout.lines()[0])
    for y, row in saved_pixels("map.ppm") {
      for x, color in row {
        across = seen.frame.left + seen.frame.width * (F64(x) + 0.5) / 61.0
        down = seen.frame.top + seen.frame.height * (F64(y) + 0.5) / 21.0
        expect seen.color_at(across, down) == "#{codec.hex([color.red, color.green, color.blue])}"
      }
    }

    expect result.stdout.contains("37.321") and result.stdout.contains("12.030")
    expect seen.text("37.321 crouches a minute").x() < seen.text("12.03 crouches a minute").x()
  })
}

test "on paper, a row that doesn't grow is white, and one that grows is as on the screen"
    with scenarios {
  with_tool(() => {
    ranges = "--slowest 36 --fastest 38 --deepest 0.5 --width 21 --height 2"
    map = "- --rope 2.5 --friction 0.02 {ranges}"
    stdout = """
      Rope 2.5 m, friction 0.02 per second. Left alone, it swings there and back 18.9 times a minute.
      Mapped 36 to 38 crouches a minute, up to 0.5 m deep, in 21 by 2 pixels.

      The gentlest successful crouch in each tongue:
      Tongue  Crouches/min  Depth (m)  Gain per crouch  Pixel (x,y)
           1        36.195   0.500000          23.633%          2,0

      """
    expect run_command("{map} --ppm map.ppm --paper", input: rise_quickly)
      == CommandResult { stdout }
    expect run_command("{map} --ppm screen.ppm", input: rise_quickly) == CommandResult { stdout }
    expect saved_pixels("map.ppm", 21, 2)
      == [saved_pixels("screen.ppm", 21, 2)[0], List.filled(21, white)]
  })
}

test "on paper, heavy friction leaves the whole PPM white" with scenarios {
  with_tool(() => {
    ranges = "--slowest 10 --fastest 42 --deepest 0.3 --width 33 --height 7"
    result =
      run_command("- --rope 2.5 --friction 1 {ranges} --paper --ppm map.ppm", input: rise_quickly)
    stdout = """
      Rope 2.5 m, friction 1 per second. Left alone, it swings there and back 18.3 times a minute.
      Mapped 10 to 42 crouches a minute, up to 0.3 m deep, in 33 by 7 pixels.

      No pixel of this map clearly grows.

      """
    expect result == CommandResult { stdout }
    expect saved_pixels("map.ppm", 33, 7) == List.filled(7, List.filled(33, white))
  })
}

test "on paper, the poster of a rider who never crouches has a white map" with scenarios {
  with_tool(() => {
    ranges = "--slowest 10 --fastest 45 --deepest 0.4 --width 21 --height 6"
    stdout = """
      Rope 2 m, friction 0 per second. Left alone, it swings there and back 21.1 times a minute.
      Mapped 10 to 45 crouches a minute, up to 0.4 m deep, in 21 by 6 pixels.

      No pixel of this map clearly grows.

      """
    expect run_command("--paper still --rope 2 --friction 0 {ranges} --svg map.svg")
      == CommandResult { stdout }
    expect saved_poster("map.svg").patches.map(patch => patch.1) == List.filled(6, "#ffffff")
  })
}

test "--paper applies to both pictures, and leaves the advice alone" with scenarios {
  with_tool(() => {
    ranges = "--slowest 36 --fastest 37.5 --deepest 0.4 --width 26 --height 2"
    map = "- --rope 2.5 --friction 0.02 {ranges} --double-in 10 --slip 1 --riders 2.45"
    stdout = """
      Rope 2.5 m, friction 0.02 per second. Left alone, it swings there and back 18.9 times a minute.
      Mapped 36 to 37.5 crouches a minute, up to 0.4 m deep, in 26 by 2 pixels.

      The gentlest successful crouch in each tongue:
      Tongue  Crouches/min  Depth (m)  Gain per crouch  Pixel (x,y)
           1        36.473   0.400000          22.852%          8,0

      To double the swing within 10 s, up to 1% off tempo (rope 2.5, 2.45 m):
      Tongue  Crouches/min  Depth (m)   Doubles in (s)  Pixel (x,y)
           1        36.652   0.400000              5.7         11,0

      """
    for pictures in ["--paper --svg map.svg --ppm map.ppm", "--svg screen.svg --ppm screen.ppm"] {
      expect run_command("{map} {pictures}", input: square) == CommandResult { stdout }
    }

    expect saved_pixels("map.ppm", 26, 2)
      == [saved_pixels("screen.ppm", 26, 2)[0], List.filled(26, white)]
    (paper, screen) = (saved_poster("map.svg"), saved_poster("screen.svg"))
    expect paper.page_color() == "#ffffff"
    expect paper.patches.size == screen.patches.size
    for i, (area, color) in screen.patches {
      is_bottom_row = area.top > screen.frame.top
      expect paper.patches[i].0 == area
      expect paper.patches[i].1 == if is_bottom_row { "#ffffff" } else { color }
    }
  })
}

test "a repeated --paper is harmless" with scenarios {
  with_tool(() => {
    once = run_command("square {small} --paper --ppm once.ppm")
    expect once.exit_code == 0
    expect run_command("square {small} --paper --ppm twice.ppm --paper") == once
    expect saved_pixels("twice.ppm") == saved_pixels("once.ppm")
  })
}

test "the help lists --paper" with scenarios {
  with_tool(() => {
    expect run_command("--help").stdout.lines().any(line => line.starts_with("  --paper  "))
  })
}
