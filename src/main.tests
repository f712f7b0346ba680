// These tests run the real main on a simulated machine.
import server/scenarios { CommandResult, run_command }

const square = "0 0\n0 1\n1 1\n1 0\n2 0\n"
const small = "--rope 2.5 --friction 0.05 --width 61 --height 21"

fn with_tool(scene: fn()) {
  files = [("square", square), ("still", "0 0\n1 0\n"), ("bad", "0 0\n1 x\n")]
  scenarios.run(main, autostart: false, files: files.map(x => (x.0, x.1.bytes)), scene)
}

fn refusal(message: Str) -> CommandResult {
  CommandResult { exit_code: 2, stderr: "pumping: {message}\n" }
}

test "the report gives a crouch for each tongue, from a file or from standard input"
    with scenarios {
  with_tool(() => {
    stdout = """
      Rope 2.5 m, friction 0.05 per second. Left alone, it swings there and back 18.9 times a minute.
      Mapped 10 to 40 crouches a minute, up to 0.5 m deep, in 61 by 21 pixels.

      The gentlest successful crouch in each tongue:
      Tongue  Crouches/min  Depth (m)  Gain per crouch  Pixel (x,y)
           1        37.500   0.100000           1.889%        55,16

      """
    expect run_command("square {small} --slowest 10 --fastest 40") == CommandResult { stdout }
    expect run_command("- {small} --slowest 10 --fastest 40", input: square).stdout == stdout
  })
}

test "a tongue that the map cuts off is marked" with scenarios {
  with_tool(() => {
    for range in ["--slowest 30 --fastest 36", "--slowest 38"] {
      expect run_command("square {small} {range}").stdout.ends_with("(at the side of the map)\n")
    }
  })
}

test "nothing grows without a crouch, or against heavy friction" with scenarios {
  with_tool(() => {
    for arguments in ["still --friction 0", "square --friction 10"] {
      result = run_command("{arguments} --rope 2.5 --width 20 --height 10")
      expect result.exit_code == 0
      expect result.stdout.ends_with("\n\nNo pixel of this map clearly grows.\n")
    }
  })
}

test "the default ranges follow the rope" with scenarios {
  with_tool(() => {
    rest = "--friction 0 --width 2 --height 2"
    expect run_command("square --rope 0.1 {rest}").stdout
      .contains("Mapped 39.4 to 210.1 crouches a minute, up to 0.02 m deep")
    expect run_command("square --rope 100 {rest}").stdout
      .contains("Mapped 1.2 to 6.6 crouches a minute, up to 20 m deep")
  })
}

test "bad input is refused, with its reason" with scenarios {
  with_tool(() => {
    expect run_command("missing {small}") == refusal("\"missing\": no such file or folder")
    expect run_command("bad {small}")
      == refusal("bad: line 2: expected a time and a level, such as 0.5 1")
    expect run_command("square {small} --slowest 42")
      == refusal("--slowest (42.000) has to be less than --fastest (42.000)")
    for depth in ["0", "2.500001"] {
      expect run_command("square {small} --deepest {depth}")
        == refusal("--deepest has to be above 0, and no more than the rope's length")
    }

    expect run_command("square --rope 0 --friction 0")
      == refusal("--rope: has to be from 0.1 to 100 meters (see --help)")
    expect run_command("square --rope 2 --friction -0.1")
      == refusal("--friction: has to be from 0 to 10 per second (see --help)")
  })
}
