// What a run prints about the map and its gentlest crouches.
import server/scenarios { CommandResult, run_command, write_file }
import ../main { small, with_tool }
import ../samples { square }

test "the report gives a crouch for each tongue, from a file or from standard input"
    with scenarios {
  with_tool(() => {
    stdout = """
      Rope 2.5 m, friction 0.05 per second. Left alone, it swings there and back 18.9 times a minute.
      Mapped 10 to 40 crouches a minute, up to 0.5 m deep, in 61 by 21 pixels.

      The gentlest successful crouch in each tongue:
      Tongue  Crouches/min  Depth (m)  Gain per crouch  Pixel (x,y)
           1        37.321   0.125000           3.343%        57,15
           3        12.030   0.450000          11.768%          8,2

      """
    expect run_command("square {small} --slowest 10 --fastest 40") == CommandResult { stdout }
    expect run_command("- {small} --slowest 10 --fastest 40", input: square).stdout == stdout
  })
}

test "a shape can be a spreadsheet's file, in its own units" with scenarios {
  with_tool(() => {
    points = "1000,0\r\n1700,30\r\n\r\n2000,30 # hold\r\n2250,0\r\n2600,0\r\n"
    write_file("sheets/crouch.csv", "\u{feff}# milliseconds,centimeters\r\n{points}")
    ranges = "--slowest 38 --fastest 40 --deepest 0.5 --width 41 --height 26"
    stdout = """
      Rope 2.5 m, friction 0.02 per second. Left alone, it swings there and back 18.9 times a minute.
      Mapped 38 to 40 crouches a minute, up to 0.5 m deep, in 41 by 26 pixels.

      The gentlest successful crouch in each tongue:
      Tongue  Crouches/min  Depth (m)  Gain per crouch  Pixel (x,y)
           1        38.000   0.120000           1.533%         0,19  (at the side of the map)

      """
    expect run_command("sheets/crouch.csv --rope 2.5 --friction 0.02 {ranges}")
      == CommandResult { stdout }
  })
}

test "a shape needn't start by standing" with scenarios {
  with_tool(() => {
    ranges = "--slowest 16 --fastest 40 --deepest 0.5 --width 121 --height 26"
    input = "0 0.3\n0.4 0.3\n0.8 0\n1.6 0.3\n"
    stdout = """
      Rope 2.5 m, friction 0.02 per second. Left alone, it swings there and back 18.9 times a minute.
      Mapped 16 to 40 crouches a minute, up to 0.5 m deep, in 121 by 26 pixels.

      The gentlest successful crouch in each tongue:
      Tongue  Crouches/min  Depth (m)  Gain per crouch  Pixel (x,y)
           1        37.630   0.080000           1.434%       112,21
           2        18.218   0.300000           2.117%        17,10

      """
    expect run_command("- --rope 2.5 --friction 0.02 {ranges}", input: input)
      == CommandResult { stdout }
  })
}

test "the default ranges follow the rope" with scenarios {
  with_tool(() => {
    rest = "--friction 0 --width 2 --height 2"
    expect run_command("square --rope 0.1 {rest}").stdout
      .contains("Mapped 39.4 to 210.1 crouches a minute, up to 0.02 m deep")
    expect run_command("square --rope 100 {rest}").stdout
      .contains("Mapped 1.2 to 6.6 crouches a minute, up to 20 m deep")
  })
}

test "friction slows a swing that's left alone, and enough of it stops the swinging"
    with scenarios {
  with_tool(() => {
    rest = "--rope 2.5 --width 2 --height 2"
    expect run_command("square --friction 2 {rest}").stdout
      .lines()[0]
      .ends_with("Left alone, it swings there and back 16.3 times a minute.")
    expect run_command("square --friction 10 {rest}").stdout
      .lines()[0]
      .ends_with("Left alone, it comes to rest without swinging.")
  })
}

test "a swing that comes to rest without swinging has no tongue" with scenarios {
  with_tool(() => {
    ranges = "--slowest 10 --fastest 42 --deepest 0.5 --width 17 --height 6"
    stdout = """
      Rope 2.5 m, friction 4 per second. Left alone, it comes to rest without swinging.
      Mapped 10 to 42 crouches a minute, up to 0.5 m deep, in 17 by 6 pixels.

      No pixel of this map clearly grows.

      """
    expect run_command("- --rope 2.5 --friction 4 {ranges}", input: square)
      == CommandResult { stdout }
  })
}

test "nothing grows without a crouch, or against heavy friction" with scenarios {
  with_tool(() => {
    for arguments in ["still --friction 0", "square --friction 10"] {
      result = run_command("{arguments} --rope 2.5 --width 20 --height 10")
      expect result.exit_code == 0
      expect result.stdout.ends_with("\n\nNo pixel of this map clearly grows.\n")
    }
  })
}

test "a tongue that the map cuts off is marked" with scenarios {
  with_tool(() => {
    for range in ["--slowest 30 --fastest 36", "--slowest 38"] {
      expect run_command("square {small} {range}").stdout.ends_with("(at the side of the map)\n")
    }
  })
}

test "a tongue that's cut off is marked when several columns share the fastest tempo"
    with scenarios {
  with_tool(() => {
    line = run_command("square {small} --slowest 36 --fastest 36.01").stdout.lines()[5]
    expect line.contains(" 36.010 ") and line.ends_with("(at the side of the map)")
  })
}

test "a huge gain doesn't run into the depth beside it" with scenarios {
  with_tool(() => {
    // Twenty well-timed bobs make one crouch.
    bobs = List.filled_by(20, i => {
      (start, down, up) = (2414 * i, 2414 * i + 1000, 2414 * (i + 1))
      "{start} 0\n{down} 0\n{down} 1\n{up} 1\n{up} 0\n"
    })

    options = "--rope 1 --friction 0 --deepest 1 --slowest 2.45 --fastest 2.6 --width 30 --height 2"
    line = run_command("- {options}", input: bobs.join("")).stdout.lines()[5]
    expect line.words().list()[..3] == ["20", "2.475", "1.000000"]
  })
}
