// What a run adds to the report and the poster when it's asked for advice.
import server/scenarios { CommandResult, run_command }
import ../main { saved_pixels, saved_poster, small, with_tool }
import ../poster/viewer
import ../samples { rise_quickly, square, still }

const in_step = "The times hold once the swing is in step with the crouching. "
  + "A start that's out of step can take much longer."

// The poster's lines of words from the advice's heading down, each read from left to right.
fn advice_on_poster(seen: viewer.Poster) -> List<Text> {
  texts = seen.all("text")
  heading = texts.first_where(text => text.words.starts_with("To double")) else return []
  expect texts.all(text => not text.words.contains(" per crouch") or text.y() < heading.y() - 30.0)
  expect texts.all(text => seen.page.has(text.x(), text.y() + 10.0))

  var lines = Map<Int, List<Text>>()
  for text in texts.filter(text => text.y() >= heading.y()).sorted_by(text => text.x()) {
    lines.get_or_insert(text.y().round().to_int() else panic("no place"), []).push(text.words)
  }

  lines.entry_list().sorted_by(line => line.key).map(line => line.value.join(" "))
}

test "the README's example gets a crouch that three riders can follow" with scenarios {
  with_tool(() => {
    map = "- --rope 2.5 --friction 0.02"
    result = run_command("{map} --double-in 20 --slip 2 --riders 2.4,2.6", input: rise_quickly)
    stdout = """
      Rope 2.5 m, friction 0.02 per second. Left alone, it swings there and back 18.9 times a minute.
      Mapped 7.9 to 42 crouches a minute, up to 0.5 m deep, in 801 by 501 pixels.

      The gentlest successful crouch in each tongue:
      Tongue  Crouches/min  Depth (m)  Gain per crouch  Pixel (x,y)
           1        37.678   0.035000           0.143%      748,465
           2        18.600   0.168000           0.211%      410,332
           3        12.198   0.360000           0.125%      208,140
           4         9.106   0.415000           0.206%        68,85

      To double the swing within 20 s, up to 2% off tempo (rope 2.5, 2.4, 2.6 m):
      Tongue  Crouches/min  Depth (m)   Doubles in (s)  Pixel (x,y)
           1        36.745   0.306000             20.0      736,194
           2  none on this map
           3  none on this map
           4  none on this map

      """
    expect result == CommandResult { stdout }
  })
}

test "with no slip and no riders, a pixel only has to double in time itself" with scenarios {
  with_tool(() => {
    map = "- --rope 2.5 --friction 0.02 --width 201 --height 51"
    result = run_command("{map} --double-in 30", input: square)
    stdout = """
      Rope 2.5 m, friction 0.02 per second. Left alone, it swings there and back 18.9 times a minute.
      Mapped 7.9 to 42 crouches a minute, up to 0.5 m deep, in 201 by 51 pixels.

      The gentlest successful crouch in each tongue:
      Tongue  Crouches/min  Depth (m)  Gain per crouch  Pixel (x,y)
           1        37.678   0.050000           1.370%       187,45
           3        12.404   0.150000           3.767%        54,35

      To double the swing within 30 s, up to 0% off tempo (rope 2.5 m):
      Tongue  Crouches/min  Depth (m)   Doubles in (s)  Pixel (x,y)
           1        37.364   0.100000             26.4       186,40
           3        12.300   0.290000             30.0        53,21

      """
    expect result == CommandResult { stdout }
  })
}

test "a slip and a rider call for a deeper crouch" with scenarios {
  with_tool(() => {
    map = "- --rope 2.5 --friction 0.02 --width 201 --height 51"
    result = run_command("{map} --double-in 30 --slip 0.5 --riders 2.45", input: square)
    stdout = """
      Rope 2.5 m, friction 0.02 per second. Left alone, it swings there and back 18.9 times a minute.
      Mapped 7.9 to 42 crouches a minute, up to 0.5 m deep, in 201 by 51 pixels.

      The gentlest successful crouch in each tongue:
      Tongue  Crouches/min  Depth (m)  Gain per crouch  Pixel (x,y)
           1        37.678   0.050000           1.370%       187,45
           3        12.404   0.150000           3.767%        54,35

      To double the swing within 30 s, up to 0.5% off tempo (rope 2.5, 2.45 m):
      Tongue  Crouches/min  Depth (m)   Doubles in (s)  Pixel (x,y)
           1        37.678   0.130000             28.4       187,37
           3        12.198   0.400000             27.3        52,10

      """
    expect result == CommandResult { stdout }
  })
}

test "five tongues can each get advice that suits four riders" with scenarios {
  with_tool(() => {
    ranges = "--slowest 6 --fastest 40 --deepest 1.5 --width 181 --height 16"
    goal = "--double-in 45 --slip 0.50 --riders 2.98,3.02,2.990,3.01"
    arguments = "- --rope 3 --friction 0.01 {ranges} {goal} --paper --svg map.svg --paper"
    stdout = """
      Rope 3 m, friction 0.01 per second. Left alone, it swings there and back 17.3 times a minute.
      Mapped 6 to 40 crouches a minute, up to 1.5 m deep, in 181 by 16 pixels.

      The gentlest successful crouch in each tongue:
      Tongue  Crouches/min  Depth (m)  Gain per crouch  Pixel (x,y)
           1        34.151   0.200000           9.061%       165,13
           2        16.330   0.800000           4.746%         95,7
           3        11.292   0.300000          11.549%        60,12
           4         8.060   1.000000          16.387%         28,5
           5         6.667   0.500000          18.779%        10,10

      To double the swing within 45 s, up to 0.5% off tempo (rope 3, 2.98, 3.02, 2.99, 3.01 m):
      Tongue  Crouches/min  Depth (m)   Doubles in (s)  Pixel (x,y)
           1        34.151   0.200000             17.8       165,13
           2        15.822   1.400000             24.7         92,1
           3        11.057   0.600000             20.8         58,9
           4         7.892   1.400000             23.8         26,1
           5         6.392   1.200000             24.9          6,3

      """
    expect run_command(arguments, input: square) == CommandResult { stdout }
  })
}

test "advice is marked when its band reaches the side of the map" with scenarios {
  with_tool(() => {
    map = "- --rope 2.5 --friction 0.02 --slowest 34 --fastest 37.5 --width 36 --height 51"
    result = run_command("{map} --double-in 20 --slip 2.5", input: rise_quickly)
    stdout = """
      Rope 2.5 m, friction 0.02 per second. Left alone, it swings there and back 18.9 times a minute.
      Mapped 34 to 37.5 crouches a minute, up to 0.5 m deep, in 36 by 51 pixels.

      The gentlest successful crouch in each tongue:
      Tongue  Crouches/min  Depth (m)  Gain per crouch  Pixel (x,y)
           1        37.500   0.060000           1.240%        35,44  (at the side of the map)

      To double the swing within 20 s, up to 2.5% off tempo (rope 2.5 m):
      Tongue  Crouches/min  Depth (m)   Doubles in (s)  Pixel (x,y)
           1        36.567   0.290000             18.4        26,21  (at the side of the map)

      """
    expect result == CommandResult { stdout }
  })
}

test "a rider who's too unlike the others leaves no advice" with scenarios {
  with_tool(() => {
    map = "- --rope 2.5 --friction 0.02 --width 101 --height 26"
    result = run_command("{map} --double-in 20 --slip 2 --riders 1.8", input: rise_quickly)
    stdout = """
      Rope 2.5 m, friction 0.02 per second. Left alone, it swings there and back 18.9 times a minute.
      Mapped 7.9 to 42 crouches a minute, up to 0.5 m deep, in 101 by 26 pixels.

      The gentlest successful crouch in each tongue:
      Tongue  Crouches/min  Depth (m)  Gain per crouch  Pixel (x,y)
           1        37.364   0.100000           3.290%        93,20
           2        18.215   0.400000           4.698%         50,5

      To double the swing within 20 s, up to 2% off tempo (rope 2.5, 1.8 m):
      Tongue  Crouches/min  Depth (m)   Doubles in (s)  Pixel (x,y)
           1  none on this map
           2  none on this map

      """
    expect result == CommandResult { stdout }
  })
}

test "a map on which nothing grows gets no advice" with scenarios {
  with_tool(() => {
    map = "- --rope 2 --friction 0 --width 21 --height 6"
    result = run_command("{map} --double-in 3600 --slip 1", input: still)
    stdout = """
      Rope 2 m, friction 0 per second. Left alone, it swings there and back 21.1 times a minute.
      Mapped 8.8 to 47 crouches a minute, up to 0.4 m deep, in 21 by 6 pixels.

      No pixel of this map clearly grows.

      """
    expect result == CommandResult { stdout }
  })
}

test "the heading lists the ropes as they were given, with no trailing zeros" with scenarios {
  with_tool(() => {
    result = run_command("square {small} --double-in 100 --slip 10.0 --riders 100,2.50,0.5,2.5")
    expect result.stdout.lines().has(
      "To double the swing within 100 s, up to 10% off tempo (rope 2.5, 100, 2.5, 0.5, 2.5 m):"
    )
  })
}

test "asking for advice changes neither the PPM nor the gentlest crouches" with scenarios {
  with_tool(() => {
    plain = run_command("square {small} --ppm plain.ppm").stdout
    for goal in ["1", "3600 --slip 25", "20 --slip 1 --riders 2.4,0.5,100"] {
      advised = run_command("square {small} --ppm advised.ppm --double-in {goal}").stdout
      expect advised.starts_with("{plain}\nTo double the swing within ")
      expect saved_pixels("advised.ppm") == saved_pixels("plain.ppm")
    }
  })
}

test "below its cards, the poster repeats the report's advice, and only adds when it holds"
    with scenarios {
  with_tool(() => {
    long = "2.4000000000000004"
    for (options, lines) in [
      ("--double-in 30", 4),
      ("--double-in 20 --slip 2 --riders 2.4,2.6", 4),
      ("--double-in 20 --slip 2.5 --slowest 34 --fastest 37.5", 3),
      ("--double-in 60 --slowest 3 --deepest 2.5", 8),
      ("--double-in 20 --riders {long},{long},{long},{long}", 5),
      ("--double-in 1", 4),
      ("--double-in 20 --deepest 0.01", 0),
    ] {
      slowest = if options.contains("--slowest") { "" } else { "--slowest 10" }
      stdout = run_command("square {small} {slowest} {options} --svg map.svg").stdout
      printed = stdout.split_text("\n\n").get(2) else ""
      seen = advice_on_poster(saved_poster("map.svg"))
      has_time = printed.lines()
        .any(line => line.words().first()?.to_int() is not none and not line.contains("none"))
      expect seen.join(" ")
        == printed.words().list().join(" ") + if has_time { " {in_step}" } else { "" }
      expect seen.size >= lines and seen.all(line => line.size <= 110)
      expect stdout.ends_with("map)\n") or not options.contains("37.5")
    }
  })
}

test "a poster that advises a crouch says when its time holds, and the report stays the same"
    with scenarios {
  with_tool(() => {
    ranges = "--slowest 34 --fastest 40 --deepest 0.5 --width 61 --height 26"
    map = "- --rope 2.5 --friction 0.02 {ranges} --double-in 20 --slip 2 --riders 2.4,2.6"
    stdout = """
      Rope 2.5 m, friction 0.02 per second. Left alone, it swings there and back 18.9 times a minute.
      Mapped 34 to 40 crouches a minute, up to 0.5 m deep, in 61 by 26 pixels.

      The gentlest successful crouch in each tongue:
      Tongue  Crouches/min  Depth (m)  Gain per crouch  Pixel (x,y)
           1        37.584   0.060000           1.380%        37,22

      To double the swing within 20 s, up to 2% off tempo (rope 2.5, 2.4, 2.6 m):
      Tongue  Crouches/min  Depth (m)   Doubles in (s)  Pixel (x,y)
           1        36.679   0.320000             18.3         28,9

      """
    for pictures in ["--paper --svg map.svg", "--svg map.svg"] {
      expect run_command("{map} {pictures}", input: rise_quickly) == CommandResult { stdout }
      expect advice_on_poster(saved_poster("map.svg")).last() == in_step
    }
  })
}
