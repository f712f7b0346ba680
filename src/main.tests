// These tests run the real main on a simulated machine.
import codec
import server/scenarios { CommandResult, read_file, read_file_bytes, run_command, write_file }
import ./palette { Color }
import ./samples { rise_quickly, sawtooth, square, still }
import ./poster/viewer

const small = "--rope 2.5 --friction 0.05 --width 61 --height 21"

fn with_tool(scene: fn()) {
  files = [("square", square), ("still", still), ("bad", "0 0\n1 x\n")]
  scenarios.run(main, autostart: false, files: files.map(x => (x.0, x.1.bytes)), scene)
}

fn refusal(message: Str) -> CommandResult {
  CommandResult { exit_code: 2, stderr: "pumping: {message}\n" }
}

test "the report gives a crouch for each tongue, from a file or from standard input"
    with scenarios {
  with_tool(() => {
    stdout = """
      Rope 2.5 m, friction 0.05 per second. Left alone, it swings there and back 18.9 times a minute.
      Mapped 10 to 40 crouches a minute, up to 0.5 m deep, in 61 by 21 pixels.

      The gentlest successful crouch in each tongue:
      Tongue  Crouches/min  Depth (m)  Gain per crouch  Pixel (x,y)
           1        37.321   0.125000           3.343%        57,15
           3        12.030   0.450000          11.768%          8,2

      """
    expect run_command("square {small} --slowest 10 --fastest 40") == CommandResult { stdout }
    expect run_command("- {small} --slowest 10 --fastest 40", input: square).stdout == stdout
  })
}

test "a tongue that the map cuts off is marked" with scenarios {
  with_tool(() => {
    for range in ["--slowest 30 --fastest 36", "--slowest 38"] {
      expect run_command("square {small} {range}").stdout.ends_with("(at the side of the map)\n")
    }
  })
}

test "a tongue that's cut off is marked when several columns share the fastest tempo"
    with scenarios {
  with_tool(() => {
    line = run_command("square {small} --slowest 36 --fastest 36.01").stdout.lines()[5]
    expect line.contains(" 36.010 ") and line.ends_with("(at the side of the map)")
  })
}

test "a huge gain doesn't run into the depth beside it" with scenarios {
  with_tool(() => {
    // Twenty well-timed bobs make one crouch.
    bobs = List.filled_by(20, i => {
      (start, down, up) = (2414 * i, 2414 * i + 1000, 2414 * (i + 1))
      "{start} 0\n{down} 0\n{down} 1\n{up} 1\n{up} 0\n"
    })

    options = "--rope 1 --friction 0 --deepest 1 --slowest 2.45 --fastest 2.6 --width 30 --height 2"
    line = run_command("- {options}", input: bobs.join("")).stdout.lines()[5]
    expect line.words().list()[..3] == ["20", "2.475", "1.000000"]
  })
}

test "nothing grows without a crouch, or against heavy friction" with scenarios {
  with_tool(() => {
    for arguments in ["still --friction 0", "square --friction 10"] {
      result = run_command("{arguments} --rope 2.5 --width 20 --height 10")
      expect result.exit_code == 0
      expect result.stdout.ends_with("\n\nNo pixel of this map clearly grows.\n")
    }
  })
}

test "friction slows a swing that's left alone, and enough of it stops the swinging"
    with scenarios {
  with_tool(() => {
    rest = "--rope 2.5 --width 2 --height 2"
    expect run_command("square --friction 2 {rest}").stdout
      .lines()[0]
      .ends_with("Left alone, it swings there and back 16.3 times a minute.")
    expect run_command("square --friction 10 {rest}").stdout
      .lines()[0]
      .ends_with("Left alone, it comes to rest without swinging.")
  })
}

test "the default ranges follow the rope" with scenarios {
  with_tool(() => {
    rest = "--friction 0 --width 2 --height 2"
    expect run_command("square --rope 0.1 {rest}").stdout
      .contains("Mapped 39.4 to 210.1 crouches a minute, up to 0.02 m deep")
    expect run_command("square --rope 100 {rest}").stdout
      .contains("Mapped 1.2 to 6.6 crouches a minute, up to 20 m deep")
  })
}

test "bad input is refused, with its reason" with scenarios {
  with_tool(() => {
    expect run_command("missing {small}") == refusal("\"missing\": no such file or folder")
    expect run_command("bad {small}")
      == refusal("bad: line 2: expected a time and a level, such as 0.5 1")
    expect run_command("square {small} --slowest 42")
      == refusal("--slowest (42.000) has to be less than --fastest (42.000)")
    for depth in ["0", "2.500001"] {
      expect run_command("square {small} --deepest {depth}")
        == refusal("--deepest has to be above 0, and no more than the rope's length")
    }

    expect run_command("square --rope 0 --friction 0")
      == refusal("--rope: has to be from 0.1 to 100 meters (see --help)")
    expect run_command("square --rope 2 --friction -0.1")
      == refusal("--friction: has to be from 0 to 10 per second (see --help)")
  })
}

// The rows of a PPM, from the top. Its size is `small`'s, unless another is given.
fn saved_pixels(name: Str, width: Size = 61, height: Size = 21) -> List<List<Color>> {
  bytes = read_file_bytes(name) else panic("nothing was saved")
  body = bytes.strip_prefix("P6\n{width} {height}\n255\n") else panic("the header is wrong")
  expect body.size == width * height * 3
  body.chunks(width * 3)
    .map(row => row.chunks(3).map(c => Color { red: c[0], green: c[1], blue: c[2] }))
}

test "each reported pixel is the lowest of its tongue's colors in the PPM" with scenarios {
  with_tool(() => {
    result = run_command("- {small} --deepest 2 --ppm map.ppm", input: sawtooth)
    rows = saved_pixels("map.ppm")
    lines = result.stdout.lines()[5..]
    expect lines.size >= 3
    for line in lines {
      [number, _, _, _, place, ..] = line.words().list() else panic("not a line of the table")
      [some(x), some(y)] = place.split(',').map(n => n.to_int()) else panic("not a pixel")
      tongue = number.to_int() else panic("not a tongue")
      colors = List.filled_by(10, shade => palette.of_tongue(tongue, shade))
      expect colors.has(rows[y][x])
      expect rows[y + 1..].all(row => row.all(color => not colors.has(color)))
    }

    expect rows[0].has(Medium.screen.too_close)
    expect rows[20].all(color => color == Medium.screen.no_growth)
  })
}

test "a rider who never crouches gets a blank PPM, even with no friction" with scenarios {
  with_tool(() => {
    _ = run_command("still --rope 2.5 --friction 0 --width 61 --height 21 --ppm map.ppm")
    expect saved_pixels("map.ppm").all(row => row.all(color => color == Medium.screen.no_growth))
  })
}

test "a picture never replaces the shape or the other picture" with scenarios {
  with_tool(() => {
    write_file("old", "an earlier map")
    for (svg, ppm) in [("new", "new"), ("newer", "./newer"), ("old", "old"), ("old", "./old")] {
      expect run_command("square {small} --svg {svg} --ppm {ppm}")
        == refusal("saving {ppm} would overwrite {svg}")
    }

    expect read_file("old") == "an earlier map"
    expect run_command("square {small} --svg square")
      == refusal("saving square would overwrite square")
    expect run_command("square {small} --ppm ./square")
      == refusal("saving ./square would overwrite square")
    expect read_file("square") == square
  })
}

test "a failed save is reported" with scenarios {
  with_tool(() => {
    expect run_command("square {small} --ppm nowhere/map") == CommandResult {
      exit_code: 1,
      stderr: "pumping: \"nowhere/map\": no such file or folder\n",
    }
  })
}

test "the saved poster shows the pixels of the saved PPM, and the crouches of the report"
    with scenarios {
  with_tool(() => {
    pictures = "--svg map.svg --ppm map.ppm{each("", " --paper")}"
    result = run_command("square {small} --slowest 10 --fastest 40 {pictures}")
    expect result.exit_code == 0
    expect read_file("map.svg") is some(file)
      and file.starts_with("<svg ")
      and file.ends_with("</svg>\n")
    seen = saved_poster("map.svg")
    expect result.stdout.starts_with("Rope 2.5 m, friction 0.05 per second.")
    expect seen.all("text").any(text => text.words == result.stdout.lines()[0])
    for y, row in saved_pixels("map.ppm") {
      for x, color in row {
        across = seen.frame.left + seen.frame.width * (F64(x) + 0.5) / 61.0
        down = seen.frame.top + seen.frame.height * (F64(y) + 0.5) / 21.0
        expect seen.color_at(across, down) == "#{codec.hex([color.red, color.green, color.blue])}"
      }
    }

    expect result.stdout.contains("37.321") and result.stdout.contains("12.030")
    expect seen.text("37.321 crouches a minute").x() < seen.text("12.03 crouches a minute").x()
  })
}

test "the README's example gets a crouch that three riders can follow" with scenarios {
  with_tool(() => {
    map = "- --rope 2.5 --friction 0.02"
    result = run_command("{map} --double-in 20 --slip 2 --riders 2.4,2.6", input: rise_quickly)
    stdout = """
      Rope 2.5 m, friction 0.02 per second. Left alone, it swings there and back 18.9 times a minute.
      Mapped 7.9 to 42 crouches a minute, up to 0.5 m deep, in 801 by 501 pixels.

      The gentlest successful crouch in each tongue:
      Tongue  Crouches/min  Depth (m)  Gain per crouch  Pixel (x,y)
           1        37.678   0.035000           0.143%      748,465
           2        18.600   0.168000           0.211%      410,332
           3        12.198   0.360000           0.125%      208,140
           4         9.106   0.415000           0.206%        68,85

      To double the swing within 20 s, up to 2% off tempo (rope 2.5, 2.4, 2.6 m):
      Tongue  Crouches/min  Depth (m)   Doubles in (s)  Pixel (x,y)
           1        36.745   0.306000             20.0      736,194
           2  none on this map
           3  none on this map
           4  none on this map

      """
    expect result == CommandResult { stdout }
  })
}

test "with no slip and no riders, a pixel only has to double in time itself" with scenarios {
  with_tool(() => {
    map = "- --rope 2.5 --friction 0.02 --width 201 --height 51"
    result = run_command("{map} --double-in 30", input: square)
    stdout = """
      Rope 2.5 m, friction 0.02 per second. Left alone, it swings there and back 18.9 times a minute.
      Mapped 7.9 to 42 crouches a minute, up to 0.5 m deep, in 201 by 51 pixels.

      The gentlest successful crouch in each tongue:
      Tongue  Crouches/min  Depth (m)  Gain per crouch  Pixel (x,y)
           1        37.678   0.050000           1.370%       187,45
           3        12.404   0.150000           3.767%        54,35

      To double the swing within 30 s, up to 0% off tempo (rope 2.5 m):
      Tongue  Crouches/min  Depth (m)   Doubles in (s)  Pixel (x,y)
           1        37.364   0.100000             26.4       186,40
           3        12.300   0.290000             30.0        53,21

      """
    expect result == CommandResult { stdout }
  })
}

test "a slip and a rider call for a deeper crouch" with scenarios {
  with_tool(() => {
    map = "- --rope 2.5 --friction 0.02 --width 201 --height 51"
    result = run_command("{map} --double-in 30 --slip 0.5 --riders 2.45", input: square)
    stdout = """
      Rope 2.5 m, friction 0.02 per second. Left alone, it swings there and back 18.9 times a minute.
      Mapped 7.9 to 42 crouches a minute, up to 0.5 m deep, in 201 by 51 pixels.

      The gentlest successful crouch in each tongue:
      Tongue  Crouches/min  Depth (m)  Gain per crouch  Pixel (x,y)
           1        37.678   0.050000           1.370%       187,45
           3        12.404   0.150000           3.767%        54,35

      To double the swing within 30 s, up to 0.5% off tempo (rope 2.5, 2.45 m):
      Tongue  Crouches/min  Depth (m)   Doubles in (s)  Pixel (x,y)
           1        37.678   0.130000             28.4       187,37
           3        12.198   0.400000             27.3        52,10

      """
    expect result == CommandResult { stdout }
  })
}

test "advice is marked when its band reaches the side of the map" with scenarios {
  with_tool(() => {
    map = "- --rope 2.5 --friction 0.02 --slowest 34 --fastest 37.5 --width 36 --height 51"
    result = run_command("{map} --double-in 20 --slip 2.5", input: rise_quickly)
    stdout = """
      Rope 2.5 m, friction 0.02 per second. Left alone, it swings there and back 18.9 times a minute.
      Mapped 34 to 37.5 crouches a minute, up to 0.5 m deep, in 36 by 51 pixels.

      The gentlest successful crouch in each tongue:
      Tongue  Crouches/min  Depth (m)  Gain per crouch  Pixel (x,y)
           1        37.500   0.060000           1.240%        35,44  (at the side of the map)

      To double the swing within 20 s, up to 2.5% off tempo (rope 2.5 m):
      Tongue  Crouches/min  Depth (m)   Doubles in (s)  Pixel (x,y)
           1        36.567   0.290000             18.4        26,21  (at the side of the map)

      """
    expect result == CommandResult { stdout }
  })
}

test "a rider who's too unlike the others leaves no advice" with scenarios {
  with_tool(() => {
    map = "- --rope 2.5 --friction 0.02 --width 101 --height 26"
    result = run_command("{map} --double-in 20 --slip 2 --riders 1.8", input: rise_quickly)
    stdout = """
      Rope 2.5 m, friction 0.02 per second. Left alone, it swings there and back 18.9 times a minute.
      Mapped 7.9 to 42 crouches a minute, up to 0.5 m deep, in 101 by 26 pixels.

      The gentlest successful crouch in each tongue:
      Tongue  Crouches/min  Depth (m)  Gain per crouch  Pixel (x,y)
           1        37.364   0.100000           3.290%        93,20
           2        18.215   0.400000           4.698%         50,5

      To double the swing within 20 s, up to 2% off tempo (rope 2.5, 1.8 m):
      Tongue  Crouches/min  Depth (m)   Doubles in (s)  Pixel (x,y)
           1  none on this map
           2  none on this map

      """
    expect result == CommandResult { stdout }
  })
}

test "a map on which nothing grows gets no advice" with scenarios {
  with_tool(() => {
    map = "- --rope 2 --friction 0 --width 21 --height 6"
    result = run_command("{map} --double-in 3600 --slip 1", input: still)
    stdout = """
      Rope 2 m, friction 0 per second. Left alone, it swings there and back 21.1 times a minute.
      Mapped 8.8 to 47 crouches a minute, up to 0.4 m deep, in 21 by 6 pixels.

      No pixel of this map clearly grows.

      """
    expect result == CommandResult { stdout }
  })
}

test "the heading lists the ropes as they were given, with no trailing zeros" with scenarios {
  with_tool(() => {
    result = run_command("square {small} --double-in 100 --slip 10.0 --riders 100,2.50,0.5,2.5")
    expect result.stdout.lines().has(
      "To double the swing within 100 s, up to 10% off tempo (rope 2.5, 100, 2.5, 0.5, 2.5 m):"
    )
  })
}

test "a bad request for advice names its option, and saves nothing" with scenarios {
  with_tool(() => {
    rest = "square {small} --svg map.svg --ppm map.ppm"
    expect run_command("{rest} --slip 2") == refusal("--slip needs --double-in")
    expect run_command("{rest} --slip 0") == refusal("--slip needs --double-in")
    expect run_command("{rest} --riders 2.4") == refusal("--riders needs --double-in")
    expect run_command("{rest} --double-in 20 --riders 2.4,0.45")
      == refusal("--riders can't be shorter than the deepest crouch (0.5 m)")
    expect run_command("{rest} --double-in 20 --deepest 2.5 --riders 2.499999")
      == refusal("--riders can't be shorter than the deepest crouch (2.5 m)")

    for (option, values) in [
      ("--double-in", "0 3601 -1 2.5 soon"),
      ("--slip", "-0.1 25.1 0.25 2% nan"),
      ("--riders", "0.09 100.1 -2 nan , 2.4, ,2.4 2.4,,2.6 2.4;2.6 2,2,2,2,2"),
    ] {
      goal = if option == "--double-in" { "" } else { "--double-in 20" }
      for value in values.words().list() + [""] {
        result = run_command("{rest} --deepest 0.01 {goal} {option}={value}")
        expect result.exit_code == 2 and result.stdout == ""
        expect result.stderr.starts_with("pumping: {option}")
          and not result.stderr.contains("twice")
      }
    }

    expect read_file("map.svg") is none and read_file_bytes("map.ppm") is none
  })
}

test "asking for advice changes neither the PPM nor the gentlest crouches" with scenarios {
  with_tool(() => {
    plain = run_command("square {small} --ppm plain.ppm").stdout
    for goal in ["1", "3600 --slip 25", "20 --slip 1 --riders 2.4,0.5,100"] {
      advised = run_command("square {small} --ppm advised.ppm --double-in {goal}").stdout
      expect advised.starts_with("{plain}\nTo double the swing within ")
      expect saved_pixels("advised.ppm") == saved_pixels("plain.ppm")
    }
  })
}

const in_step = "The times hold once the swing is in step with the crouching. "
  + "A start that's out of step can take much longer."

// The poster's lines of words from the advice's heading down, each read from left to right.
fn advice_on_poster(seen: viewer.Poster) -> List<Text> {
  texts = seen.all("text")
  heading = texts.first_where(text => text.words.starts_with("To double")) else return []
  expect texts.all(text => not text.words.contains(" per crouch") or text.y() < heading.y() - 30.0)
  expect texts.all(text => seen.page.has(text.x(), text.y() + 10.0))

  var lines = Map<Int, List<Text>>()
  for text in texts.filter(text => text.y() >= heading.y()).sorted_by(text => text.x()) {
    lines.get_or_insert(text.y().round().to_int() else panic("no place"), []).push(text.words)
  }

  lines.entry_list().sorted_by(line => line.key).map(line => line.value.join(" "))
}

test "below its cards, the poster repeats the report's advice, and only adds when it holds"
    with scenarios {
  with_tool(() => {
    long = "2.4000000000000004"
    for (options, lines) in [
      ("--double-in 30", 4),
      ("--double-in 20 --slip 2 --riders 2.4,2.6", 4),
      ("--double-in 20 --slip 2.5 --slowest 34 --fastest 37.5", 3),
      ("--double-in 60 --slowest 3 --deepest 2.5", 8),
      ("--double-in 20 --riders {long},{long},{long},{long}", 5),
      ("--double-in 1", 4),
      ("--double-in 20 --deepest 0.01", 0),
    ] {
      slowest = if options.contains("--slowest") { "" } else { "--slowest 10" }
      stdout = run_command("square {small} {slowest} {options} --svg map.svg").stdout
      printed = stdout.split_text("\n\n").get(2) else ""
      seen = advice_on_poster(saved_poster("map.svg"))
      has_time = printed.lines()
        .any(line => line.words().first()?.to_int() is not none and not line.contains("none"))
      expect seen.join(" ")
        == printed.words().list().join(" ") + if has_time { " {in_step}" } else { "" }
      expect seen.size >= lines and seen.all(line => line.size <= 110)
      expect stdout.ends_with("map)\n") or not options.contains("37.5")
    }
  })
}

const white = Color { red: 255, green: 255, blue: 255 }

fn saved_poster(name: Str) -> viewer.Poster {
  viewer.view(read_file(name) else panic("nothing was saved"))
}

test "on paper, a row that doesn't grow is white, and one that grows is as on the screen"
    with scenarios {
  with_tool(() => {
    ranges = "--slowest 36 --fastest 38 --deepest 0.5 --width 21 --height 2"
    map = "- --rope 2.5 --friction 0.02 {ranges}"
    stdout = """
      Rope 2.5 m, friction 0.02 per second. Left alone, it swings there and back 18.9 times a minute.
      Mapped 36 to 38 crouches a minute, up to 0.5 m deep, in 21 by 2 pixels.

      The gentlest successful crouch in each tongue:
      Tongue  Crouches/min  Depth (m)  Gain per crouch  Pixel (x,y)
           1        36.195   0.500000          23.633%          2,0

      """
    expect run_command("{map} --ppm map.ppm --paper", input: rise_quickly)
      == CommandResult { stdout }
    expect run_command("{map} --ppm screen.ppm", input: rise_quickly) == CommandResult { stdout }
    expect saved_pixels("map.ppm", 21, 2)
      == [saved_pixels("screen.ppm", 21, 2)[0], List.filled(21, white)]
  })
}

test "--paper applies to both pictures, and leaves the advice alone" with scenarios {
  with_tool(() => {
    ranges = "--slowest 36 --fastest 37.5 --deepest 0.4 --width 26 --height 2"
    map = "- --rope 2.5 --friction 0.02 {ranges} --double-in 10 --slip 1 --riders 2.45"
    stdout = """
      Rope 2.5 m, friction 0.02 per second. Left alone, it swings there and back 18.9 times a minute.
      Mapped 36 to 37.5 crouches a minute, up to 0.4 m deep, in 26 by 2 pixels.

      The gentlest successful crouch in each tongue:
      Tongue  Crouches/min  Depth (m)  Gain per crouch  Pixel (x,y)
           1        36.473   0.400000          22.852%          8,0

      To double the swing within 10 s, up to 1% off tempo (rope 2.5, 2.45 m):
      Tongue  Crouches/min  Depth (m)   Doubles in (s)  Pixel (x,y)
           1        36.652   0.400000              5.7         11,0

      """
    for pictures in ["--paper --svg map.svg --ppm map.ppm", "--svg screen.svg --ppm screen.ppm"] {
      expect run_command("{map} {pictures}", input: square) == CommandResult { stdout }
    }

    expect saved_pixels("map.ppm", 26, 2)
      == [saved_pixels("screen.ppm", 26, 2)[0], List.filled(26, white)]
    (paper, screen) = (saved_poster("map.svg"), saved_poster("screen.svg"))
    expect paper.page_color() == "#ffffff"
    expect paper.patches.size == screen.patches.size
    for i, (area, color) in screen.patches {
      is_bottom_row = area.top > screen.frame.top
      expect paper.patches[i].0 == area
      expect paper.patches[i].1 == if is_bottom_row { "#ffffff" } else { color }
    }
  })
}

test "on paper, the poster of a rider who never crouches has a white map" with scenarios {
  with_tool(() => {
    ranges = "--slowest 10 --fastest 45 --deepest 0.4 --width 21 --height 6"
    stdout = """
      Rope 2 m, friction 0 per second. Left alone, it swings there and back 21.1 times a minute.
      Mapped 10 to 45 crouches a minute, up to 0.4 m deep, in 21 by 6 pixels.

      No pixel of this map clearly grows.

      """
    expect run_command("--paper still --rope 2 --friction 0 {ranges} --svg map.svg")
      == CommandResult { stdout }
    expect saved_poster("map.svg").patches.map(patch => patch.1) == List.filled(6, "#ffffff")
  })
}

test "on paper, heavy friction leaves the whole PPM white" with scenarios {
  with_tool(() => {
    ranges = "--slowest 10 --fastest 42 --deepest 0.3 --width 33 --height 7"
    result =
      run_command("- --rope 2.5 --friction 1 {ranges} --paper --ppm map.ppm", input: rise_quickly)
    stdout = """
      Rope 2.5 m, friction 1 per second. Left alone, it swings there and back 18.3 times a minute.
      Mapped 10 to 42 crouches a minute, up to 0.3 m deep, in 33 by 7 pixels.

      No pixel of this map clearly grows.

      """
    expect result == CommandResult { stdout }
    expect saved_pixels("map.ppm", 33, 7) == List.filled(7, List.filled(33, white))
  })
}

test "--paper needs a picture, takes no value, and excuses no other mistake" with scenarios {
  with_tool(() => {
    ranges = "--slowest 36 --fastest 38 --deepest 0.5 --width 21 --height 2"
    map = "--rope 2.5 --friction 0.02 {ranges} --paper"
    expect run_command("- {map}", input: rise_quickly) == refusal("--paper needs --svg or --ppm")
    expect run_command("square {map} --slip 2") == refusal("--slip needs --double-in")

    valued = run_command("square {map}=yes --svg map.svg")
    expect valued.exit_code == 2 and valued.stderr.contains("--paper")
    expect read_file("map.svg") is none

    write_file("crouch.txt", rise_quickly)
    expect run_command("crouch.txt {map} --svg crouch.txt")
      == refusal("saving crouch.txt would overwrite crouch.txt")
    expect read_file("crouch.txt") == rise_quickly
  })
}

test "the help lists --paper" with scenarios {
  with_tool(() => {
    expect run_command("--help").stdout.lines().any(line => line.starts_with("  --paper  "))
  })
}

test "a shape that never stands is refused, and nothing is saved" with scenarios {
  with_tool(() => {
    map = "--rope 2.5 --friction 0.02 --width 41 --height 11"
    reason = "a crouch needs a point at level 0, "
      + "since level 0 is standing, and a greater level is a deeper crouch"
    from_pivot = "0 2.5\n0.7 2.8\n1 2.8\n1.25 2.5\n1.6 2.5\n"
    expect run_command("- {map}", input: from_pivot) == refusal("-: {reason}")
    expect run_command("- {map}", input: "0 1\n1 1\n") == refusal("-: {reason}")

    write_file("seat.txt", "0 1\n0.7 0.7\n1 0.7\n1.25 1\n1.6 1\n")
    expect run_command("seat.txt {map} --svg map.svg") == refusal("seat.txt: {reason}")
    expect read_file("map.svg") is none
  })
}

test "a shape needn't start by standing" with scenarios {
  with_tool(() => {
    ranges = "--slowest 16 --fastest 40 --deepest 0.5 --width 121 --height 26"
    input = "0 0.3\n0.4 0.3\n0.8 0\n1.6 0.3\n"
    stdout = """
      Rope 2.5 m, friction 0.02 per second. Left alone, it swings there and back 18.9 times a minute.
      Mapped 16 to 40 crouches a minute, up to 0.5 m deep, in 121 by 26 pixels.

      The gentlest successful crouch in each tongue:
      Tongue  Crouches/min  Depth (m)  Gain per crouch  Pixel (x,y)
           1        37.630   0.080000           1.434%       112,21
           2        18.218   0.300000           2.117%        17,10

      """
    expect run_command("- --rope 2.5 --friction 0.02 {ranges}", input: input)
      == CommandResult { stdout }
  })
}

test "each option that the help gives a value can be given once, and not twice" with scenarios {
  with_tool(() => {
    values = Map.of_pairs([
      ("--rope", ("2.5", "2")),
      ("--friction", ("0.02", "0")),
      ("--svg", ("a.svg", "b.svg")),
      ("--ppm", ("a.ppm", "b.ppm")),
      ("--slowest", ("10", "20")),
      ("--fastest", ("40", "30")),
      ("--deepest", ("0.5", "1")),
      ("--width", ("8", "801")),
      ("--height", ("4", "501")),
      ("--double-in", ("20", "30")),
      ("--slip", ("0", "2")),
      ("--riders", ("2.4", "2.6")),
    ])

    once = values.map((option, pair) => "{option} {pair.0}").join(" ")
    write_file("a.svg", "an earlier poster")
    options = run_command("--help").stdout.lines().filter_map(line => {
      [option, word, ..] = line.words().list() else return none
      if option.starts_with("--") and word == word.upper_ascii() { "{option}" } else { none }
    })

    expect options.size == values.size
    for option in options {
      (same, other) = values.get(option) else panic("{option} needs values to try")
      for arguments in [
        "square {once} {option} {same}",
        "square {once} {option} {other}",
        "square {once} {option}={other}",
        "{option} {other} square {once}",
      ] {
        expect run_command(arguments) == refusal("{option} was given twice (see --help)")
      }
    }

    expect run_command("square {once} still").exit_code == 2
    expect read_file("a.svg") == "an earlier poster"
    expect ["b.svg", "a.ppm", "b.ppm"].all(name => read_file_bytes(name) is none)
    expect run_command("square {once}").exit_code == 0
  })
}

test "a repeated --paper is harmless" with scenarios {
  with_tool(() => {
    once = run_command("square {small} --paper --ppm once.ppm")
    expect once.exit_code == 0
    expect run_command("square {small} --paper --ppm twice.ppm --paper") == once
    expect saved_pixels("twice.ppm") == saved_pixels("once.ppm")
  })
}

test "a poster that advises a crouch says when its time holds, and the report stays the same"
    with scenarios {
  with_tool(() => {
    ranges = "--slowest 34 --fastest 40 --deepest 0.5 --width 61 --height 26"
    map = "- --rope 2.5 --friction 0.02 {ranges} --double-in 20 --slip 2 --riders 2.4,2.6"
    stdout = """
      Rope 2.5 m, friction 0.02 per second. Left alone, it swings there and back 18.9 times a minute.
      Mapped 34 to 40 crouches a minute, up to 0.5 m deep, in 61 by 26 pixels.

      The gentlest successful crouch in each tongue:
      Tongue  Crouches/min  Depth (m)  Gain per crouch  Pixel (x,y)
           1        37.584   0.060000           1.380%        37,22

      To double the swing within 20 s, up to 2% off tempo (rope 2.5, 2.4, 2.6 m):
      Tongue  Crouches/min  Depth (m)   Doubles in (s)  Pixel (x,y)
           1        36.679   0.320000             18.3         28,9

      """
    for pictures in ["--paper --svg map.svg", "--svg map.svg"] {
      expect run_command("{map} {pictures}", input: rise_quickly) == CommandResult { stdout }
      expect advice_on_poster(saved_poster("map.svg")).last() == in_step
    }
  })
}
