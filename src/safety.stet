// Keeps a picture from replacing the report, the shape or the other picture, under any name.
import cli
import file_details
import io
import ./failure { Failure }

// Where the shape came from: a named file, or standard input. A stream is a pipe or a terminal, but
// also a redirected file that's partly read already, or that's open for writing too.
pub type Source = named(cli.File) | redirected(io.Stat) | stream

// What a picture mustn't replace. The poster is saved first, so it's the one that the PPM could.
type Kept = report | shape(Source) | poster(cli.File)

// Refuses a run whose pictures don't each have a place of their own.
pub fn check_pictures(poster: cli.File?, ppm: cli.File?, source: Source) {
  protect(:report, from: poster)
  protect(:report, from: ppm)
  protect(:shape(source), from: poster)
  check_ppm(poster, ppm, source)
}

// Refuses a PPM that would replace the shape or the poster, as the files are now.
pub fn check_ppm(poster: cli.File?, ppm: cli.File?, source: Source) {
  protect(:shape(source), from: ppm)
  if poster is some(file) { protect(:poster(file), from: ppm) }
}

fn protect(kept: Kept, from: cli.File?) {
  picture = from else return
  would_replace = kept.is_at(picture.path()) catch e { fail Failure.write_failed("{e}") }
  if would_replace { fail Failure.bad_input(kept.refusal(picture)) }
}

fn Kept.is_at(self, path: Path) -> Bool {
  match self {
    :report => has_report(path)
    :shape(:named(file)) | :poster(file) => is_same(path, file.path())
    :shape(:redirected(input)) => io.stat(path) is some(stat) and stat.is_same_file(input)
    :shape(:stream) =>
      io.stat(path) is some(stat) and stat.kind is :file and io.is_same_file(path, "/dev/stdin")
  }
}

fn Kept.refusal(self, picture: cli.File) -> Text {
  match self {
    :report => "can't save {picture.text()}, since the report goes there"
    :shape(:named(file)) | :poster(file) => "saving {picture.text()} would overwrite {file.text()}"
    :shape(:redirected(_) | :stream) => "saving {picture.text()} would overwrite standard input"
  }
}

// Whether the path leads to where the report is printed. Nothing can be spoiled in /dev/null.
fn has_report(path: Path) -> Bool {
  is_same(path, "/dev/stdout") and not io.is_same_file(path, "/dev/null")
}

// On Linux, /dev/tty is a device of its own, which stands for the terminal that a program runs in.
const tty_numbers = (5, 0)

// Whether two names lead to one file, pipe or terminal.
fn is_same(first: Path, second: Path) -> Bool {
  if io.is_same_file(first, second) { return true }
  (some(one), some(other)) = (device_at(first), device_at(second)) else return false
  (one == tty_numbers and own_terminal() == other)
    or (other == tty_numbers and own_terminal() == one)
}

// The numbers of the device that a path leads to, if it leads to one.
fn device_at(path: Path) -> (Int, Int)? {
  found = try file_details.metadata(path, true)
  if found.kind is not :char_device { return none }
  (found.major, found.minor)
}

fn own_terminal() -> (Int, Int)? {
  status = io.read("/proc/self/stat") catch io.Error { reason: :missing, .. } { return none }
  terminal_in(status.utf8_lossy())
}

// The terminal's major and minor numbers, from a line of /proc/self/stat. It's the fifth field
// after the program's name, which may have anything in it.
fn terminal_in(status: Str) -> (Int, Int)? {
  fields = try status.cut_last(')').1
  packed = try (try fields.words().get(4)).to_int()

  // Linux packs the major number into bits 8 to 19, and splits the minor around it. The minor's low
  // byte is in bits 0 to 7, and the rest of it is in bits 20 to 31.
  major = (packed >> 8) & 0xfff
  minor = (packed & 0xff) | ((packed >> 12) & 0xfff00)
  (major, minor)
}
