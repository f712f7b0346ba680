import cli
import io
import system
import ./advice { Advice, Goal, Seconds }
import ./band { Slip }
import ./chart { Chart }
import ./failure { Failure }
import ./grid { Depth, Grid, Side, Tempo, meters }
import ./palette { Medium }
import ./poster/svg
import ./ppm
import ./report
import ./safety { Source }
import ./shape { Shape }
import ./swing { Friction, Rope, Swing }
import ./tongues { Crouch }

// Maps the tempos and depths of crouching that make a swing climb. SHAPE is a file, or - for
// standard input, with a time and a level on each line. Level 0 is standing.
data Options {
  shape: cli.FileOrDash,
  rope: Rope,           // from the pivot to the standing rider's center of mass
  friction: Friction,   // the share of its speed that drag takes per second, such as 0.02
  svg: cli.File?,       // save the map as a labeled poster
  ppm: cli.File?,       // save the bare map, with one pixel for each calculation
  paper: Bool,          // make the saved pictures fit to print, with white where nothing grows
  slowest: Tempo?,      // in crouches a minute (default: just past the fourth tongue)
  fastest: Tempo?,      // in crouches a minute (default: just past the first tongue)
  deepest: Depth?,      // the deepest crouch to try (default: a fifth of the rope)
  width: Side = 801,    // how many tempos to try
  height: Side = 501,   // how many depths to try
  double_in: Seconds?,  // advise a crouch in each tongue that doubles the swing this quickly
  slip: Slip?,          // how far off tempo a visitor may be, either way (default: 0)
  riders: Riders?,      // up to four more ropes that the advice has to suit, such as 2.4,2.6
}

Options is cli.Cli {
  shape as "SHAPE",
  rope as "--rope METERS",
  friction as "--friction RATE",
  svg as "--svg FILE",
  ppm as "--ppm FILE",
  slowest as "--slowest TEMPO",
  fastest as "--fastest TEMPO",
  deepest as "--deepest METERS",
  width as "--width PIXELS",
  height as "--height PIXELS",
  double_in as "--double-in SECONDS",
  slip as "--slip PERCENT",
  riders as "--riders METERS"
}

type Riders { ropes: List<Rope> }

Riders is Shown {
  fn text(self) -> Text { @ropes.map(rope => "{rope}").join(",") }
}

Riders is FromText {
  misfit = "has to be one to four lengths from 0.1 to 100 meters, such as 2.4,2.6"

  fn read(text: Str) -> Riders? {
    var ropes = List<Rope>()
    for length in text.split(',') { ropes.push(try Rope.of(try length.to_float())) }
    if 1 <= ropes.size <= 4 { Riders { ropes } } else { none }
  }
}

// The tempo, to a tenth, at which the swing makes this many passes per crouch.
fn tempo_for(swing: Swing, passes: F64) -> Tempo {
  tenths = (swing.passes_per_minute() / passes * 10.0).round().to_int(1, 10_000)
    else panic("every allowed rope has a tempo in range")
  Tempo.units(tenths * 100)
}

fn fifth_of_rope(swing: Swing) -> Depth {
  millimeters = (swing.rope * 200.0).round().to_int(1, 100_000) else panic("the rope has a range")
  Depth.units(millimeters * 1000)
}

fn choose_grid(options: Options, swing: Swing) -> Grid {
  slowest = options.slowest else tempo_for(swing, 4.8)
  fastest = options.fastest else tempo_for(swing, 0.9)
  deepest = options.deepest else fifth_of_rope(swing)
  if slowest >= fastest {
    fail Failure.bad_input("--slowest ({slowest}) has to be less than --fastest ({fastest})")
  }

  if deepest == 0 or meters(deepest) > swing.rope {
    fail Failure.bad_input("--deepest has to be above 0, and no more than the rope's length")
  }

  Grid { slowest, fastest, deepest, width: options.width, height: options.height }
}

fn goal_of(options: Options) -> Goal? {
  Goal {
    seconds: try options.double_in,
    slip: options.slip else 0,
    riders: options.riders?.ropes else [],
  }
}

fn check_goal(options: Options, grid: Grid) {
  if options.double_in is none {
    if options.slip is not none { fail Failure.bad_input("--slip needs --double-in") }
    if options.riders is not none { fail Failure.bad_input("--riders needs --double-in") }
  }

  if options.riders is some(riders) and riders.ropes.any(rope => rope < meters(grid.deepest)) {
    deepest = report.brief(grid.deepest)
    fail Failure.bad_input("--riders can't be shorter than the deepest crouch ({deepest} m)")
  }
}

fn choose_medium(options: Options) -> Medium {
  if not options.paper { return :screen }
  if options.svg is none and options.ppm is none {
    fail Failure.bad_input("--paper needs --svg or --ppm")
  }

  :paper
}

fn read_input(file: cli.FileOrDash) -> (List<u8>, Source) {
  if file.file() is some(named) { return (io.reader(named.path()).read_all(), :named(named)) }
  if io.open_stdin() is some(opened) { return (opened.read_all(), :redirected(opened.stat())) }
  (io.stdin().read_all(), :stream)
}

fn read_shape(file: cli.FileOrDash) -> (Shape, Source) {
  (bytes, source) = read_input(file) catch e { fail Failure.bad_input("{e}") }
  parsed = shape.parse(bytes.utf8_lossy()) catch e { fail Failure.bad_input("{file.text()}: {e}") }
  (parsed, source)
}

fn save(file: cli.File, picture: [u8]) {
  io.save(file.path(), picture) catch e { fail Failure.write_failed("{e}") }
}

// The pixel (x,y) that the report gives for a crouch has that crouch's color in the saved PPM.
pub proof fn report_points_into_picture(map: Chart, medium: Medium, picture: [u8], crouch: Crouch) {
  require ppm.is_picture_of(picture, map, medium) and tongues.is_pixel_of(map, crouch)

  spec x = crouch.column
  spec y = map.grid.height - 1 - crouch.row
  claim 0 <= x < map.grid.width and 0 <= y < map.grid.height
  claim report.names_pixel(report.crouch_line(map.grid, crouch), map.grid, crouch, x, y)
  claim ppm.has_color(picture, map.grid, x, y, palette.of_pixel(:grows(crouch.growth), medium))
}

// There's no advice unless it was asked for, and the map has a tongue.
fn advice_for(swing: Swing, shape: Shape, map: Chart, crouches: [Crouch], goal: Goal?) -> Advice? {
  claim if goal is some(asked) and crouches.size > 0 {
    result is some(given) and identical(given, advice.advise(swing, shape, map, crouches, asked))
  } else {
    result is none
  }

  if crouches.is_empty() { return none }
  advice.advise(swing, shape, map, crouches, try goal)
}

fn run(options: Options) {
  // The report and the pictures all come from one chart, for the rope and the friction asked for.
  claim if succeeds {
    any chart.calculate(swing, shape, grid) returned map {
      crouches = tongues.gentlest(map)
      advised = advice_for(swing, shape, map, crouches, goal_of(options))
      medium = if options.paper { Medium.paper } else { Medium.screen }
      identical(swing, Swing { rope: options.rope, friction: options.friction })
        and io.printed()
          == report.gentlest_text(swing, grid, crouches).bytes
            + report.advice_text(swing, grid, advised).bytes
        and (if options.ppm is some(file) {
          any io.save(path, picture) returned _ {
            path == file.path() and ppm.is_picture_of(picture, map, medium)
          }
        })
        and (if options.svg is some(file) {
          any io.save(path, picture) returned _ {
            path == file.path()
              and picture == svg.poster(swing, shape, map, crouches, advised, medium).bytes
          }
        })
    }
  }

  // Nothing else is saved, which might replace one of them.
  claim io.save.calls.size <= [options.svg, options.ppm].count(file => file is not none)
  claim never uses files except [files.read, io.save]

  // A picture is only saved to a name that was found not to lead to the report.
  claim before io.save(path, _) { safety.has_report(path) returned false }

  swing = Swing { rope: options.rope, friction: options.friction }
  grid = choose_grid(options, swing)
  check_goal(options, grid)
  medium = choose_medium(options)
  (shape, source) = read_shape(options.shape)
  safety.check_pictures(options.svg, options.ppm, source)
  map = chart.calculate(swing, shape, grid)
  crouches = tongues.gentlest(map)
  advised = advice_for(swing, shape, map, crouches, goal_of(options))

  if options.svg is some(file) {
    save(file, svg.poster(swing, shape, map, crouches, advised, medium))
  }

  if options.ppm is some(file) {
    // Two names for a new file only turn out to be one when the poster has made it. And the
    // shape's file may have been moved to the PPM's name while the map was calculated.
    safety.check_ppm(options.svg, options.ppm, source)
    save(file, ppm.encode(map, medium))
  }

  text = report.gentlest_text(swing, grid, crouches) + report.advice_text(swing, grid, advised)
  io.with_stdout(add => add(text)) catch e { fail Failure.write_failed("{e}") }
}

fn main() -> u8 {
  options = cli.read<Options>("pumping", reject_repeats: true) catch e { return cli.report(e) }
  run(options) catch failure {
    return match failure {
      :bad_input(message) => io.report(2, "pumping: {system.unquoted_line(message)}")
      :write_failed(message) => io.report(1, "pumping: {system.unquoted_line(message)}")
    }
  }

  0
}
