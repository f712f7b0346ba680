// Runs that are refused or that fail, for their options, their shape or their files.
import server/scenarios { CommandResult, read_file, read_file_bytes, run_command, write_file }
import ../main { small, with_tool }
import ../samples { rise_quickly, square }

const tiny = "--rope 2.5 --friction 0.02 --width 41 --height 11"

fn refusal(message: Str) -> CommandResult {
  CommandResult { exit_code: 2, stderr: "pumping: {message}\n" }
}

test "bad input is refused, with its reason" with scenarios {
  with_tool(() => {
    expect run_command("missing {small}") == refusal("\"missing\": no such file or folder")
    expect run_command("bad {small}")
      == refusal("bad: line 2: expected a time and a level, such as 0.5 1")
    expect run_command("square {small} --slowest 42")
      == refusal("--slowest (42.000) has to be less than --fastest (42.000)")
    too_deep = refusal("--deepest has to be above 0, and no more than the rope's length")
    for depth in ["0", "2.500001"] {
      expect run_command("square {small} --deepest {depth}") == too_deep
      expect run_command("- {tiny} --deepest {depth}", input: rise_quickly) == too_deep
    }

    expect run_command("square --rope 0 --friction 0")
      == refusal("--rope: has to be from 0.1 to 100 meters (see --help)")
    expect run_command("square --rope 2 --friction -0.1")
      == refusal("--friction: has to be from 0 to 10 per second (see --help)")
  })
}

test "each option that the help gives a value can be given once, and not twice" with scenarios {
  with_tool(() => {
    values = Map.of_pairs([
      ("--rope", ("2.5", "2")),
      ("--friction", ("0.02", "0")),
      ("--svg", ("a.svg", "b.svg")),
      ("--ppm", ("a.ppm", "b.ppm")),
      ("--slowest", ("10", "20")),
      ("--fastest", ("40", "30")),
      ("--deepest", ("0.5", "1")),
      ("--width", ("8", "801")),
      ("--height", ("4", "501")),
      ("--double-in", ("20", "30")),
      ("--slip", ("0", "2")),
      ("--riders", ("2.4", "2.6")),
    ])

    once = values.map((option, pair) => "{option} {pair.0}").join(" ")
    write_file("a.svg", "an earlier poster")
    options = run_command("--help").stdout.lines().filter_map(line => {
      [option, word, ..] = line.words().list() else return none
      if option.starts_with("--") and word == word.upper_ascii() { "{option}" } else { none }
    })

    expect options.size == values.size
    for option in options {
      (same, other) = values.get(option) else panic("{option} needs values to try")
      for arguments in [
        "square {once} {option} {same}",
        "square {once} {option} {other}",
        "square {once} {option}={other}",
        "{option} {other} square {once}",
      ] {
        expect run_command(arguments) == refusal("{option} was given twice (see --help)")
      }
    }

    expect run_command("square {once} still").exit_code == 2
    expect read_file("a.svg") == "an earlier poster"
    expect ["b.svg", "a.ppm", "b.ppm"].all(name => read_file_bytes(name) is none)
    expect run_command("square {once}").exit_code == 0
  })
}

test "a bad request for advice names its option, and saves nothing" with scenarios {
  with_tool(() => {
    rest = "square {small} --svg map.svg --ppm map.ppm"
    expect run_command("{rest} --slip 2") == refusal("--slip needs --double-in")
    expect run_command("{rest} --slip 0") == refusal("--slip needs --double-in")
    expect run_command("{rest} --riders 2.4") == refusal("--riders needs --double-in")
    expect run_command("{rest} --double-in 20 --riders 2.4,0.45")
      == refusal("--riders can't be shorter than the deepest crouch (0.5 m)")
    expect run_command("{rest} --double-in 20 --deepest 2.5 --riders 2.499999")
      == refusal("--riders can't be shorter than the deepest crouch (2.5 m)")

    for (option, values) in [
      ("--double-in", "0 3601 -1 2.5 soon"),
      ("--slip", "-0.1 25.1 0.25 2% nan"),
      ("--riders", "0.09 100.1 -2 nan , 2.4, ,2.4 2.4,,2.6 2.4;2.6 2,2,2,2,2"),
    ] {
      goal = if option == "--double-in" { "" } else { "--double-in 20" }
      for value in values.words().list() + [""] {
        result = run_command("{rest} --deepest 0.01 {goal} {option}={value}")
        expect result.exit_code == 2 and result.stdout == ""
        expect result.stderr.starts_with("pumping: {option}")
          and not result.stderr.contains("twice")
      }
    }

    expect read_file("map.svg") is none and read_file_bytes("map.ppm") is none
  })
}

test "--paper needs a picture, takes no value, and excuses no other mistake" with scenarios {
  with_tool(() => {
    ranges = "--slowest 36 --fastest 38 --deepest 0.5 --width 21 --height 2"
    map = "--rope 2.5 --friction 0.02 {ranges} --paper"
    expect run_command("- {map}", input: rise_quickly) == refusal("--paper needs --svg or --ppm")
    expect run_command("square {map} --slip 2") == refusal("--slip needs --double-in")

    valued = run_command("square {map}=yes --svg map.svg")
    expect valued.exit_code == 2 and valued.stderr.contains("--paper")
    expect read_file("map.svg") is none

    write_file("crouch.txt", rise_quickly)
    expect run_command("crouch.txt {map} --svg crouch.txt")
      == refusal("saving crouch.txt would overwrite crouch.txt")
    expect read_file("crouch.txt") == rise_quickly
  })
}

test "a shape from standard input is refused with its mistake, and any line number" with scenarios {
  with_tool(() => {
    expect run_command("- {tiny}", input: "# time level\n0 0\n\n2 1\n1 0\n")
      == refusal("-: line 5: the time is earlier than the one before it")
    expect run_command("- {tiny}", input: "0 1\n1 2\n")
      == refusal("-: the last level has to equal the first, so that the crouch can repeat")
  })
}

test "a shape that never stands is refused, and nothing is saved" with scenarios {
  with_tool(() => {
    reason = "a crouch needs a point at level 0, "
      + "since level 0 is standing, and a greater level is a deeper crouch"
    from_pivot = "0 2.5\n0.7 2.8\n1 2.8\n1.25 2.5\n1.6 2.5\n"
    expect run_command("- {tiny}", input: from_pivot) == refusal("-: {reason}")
    expect run_command("- {tiny}", input: "0 1\n1 1\n") == refusal("-: {reason}")

    write_file("seat.txt", "0 1\n0.7 0.7\n1 0.7\n1.25 1\n1.6 1\n")
    expect run_command("seat.txt {tiny} --svg map.svg") == refusal("seat.txt: {reason}")
    expect read_file("map.svg") is none
  })
}

test "a picture never replaces the shape or the other picture" with scenarios {
  with_tool(() => {
    write_file("old", "an earlier map")
    for (svg, ppm) in [("new", "new"), ("newer", "./newer"), ("old", "old"), ("old", "./old")] {
      expect run_command("square {small} --svg {svg} --ppm {ppm}")
        == refusal("saving {ppm} would overwrite {svg}")
    }

    expect run_command("- {tiny} --svg old --ppm ./old", input: rise_quickly)
      == refusal("saving ./old would overwrite old")
    expect read_file("old") == "an earlier map"
    expect run_command("square {small} --svg square")
      == refusal("saving square would overwrite square")
    expect run_command("square {small} --ppm ./square")
      == refusal("saving ./square would overwrite square")
    expect read_file("square") == square
  })
}

test "a failed save is reported" with scenarios {
  with_tool(() => {
    stderr = "pumping: \"nowhere/map.ppm\": no such file or folder\n"
    for map in ["square {small}", "- {tiny}"] {
      expect run_command("{map} --ppm nowhere/map.ppm", input: rise_quickly)
        == CommandResult { exit_code: 1, stderr }
    }
  })
}
