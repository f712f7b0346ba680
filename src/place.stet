// Whether names lead to one file, pipe or terminal.
import file_details
import io

// On Linux, /dev/tty is a device of its own, which stands for the terminal that a program runs in.
const tty_numbers = (5, 0)

// The terminal's major and minor numbers, from a line of /proc/self/stat. It's the fifth field
// after the program's name, which may have anything in it.
fn terminal_in(status: Str) -> (Int, Int)? {
  fields = try status.cut_last(')').1
  packed = try (try fields.words().get(4)).to_int()
  ((packed >> 8) & 0xfff, (packed & 0xff) | ((packed >> 12) & 0xfff00))
}

// The numbers of the device that a path leads to, if it leads to one.
fn device_at(path: Path) -> (Int, Int)? {
  found = try file_details.metadata(path, true)
  if found.kind is not :char_device { return none }
  (found.major, found.minor)
}

fn own_terminal() -> (Int, Int)? {
  status = io.read("/proc/self/stat") catch io.Error { reason: :missing, .. } { return none }
  terminal_in(status.utf8_lossy())
}

pub fn is_same(first: Path, second: Path) -> Bool {
  if io.is_same_file(first, second) { return true }
  (some(one), some(other)) = (device_at(first), device_at(second)) else return false
  (one == tty_numbers and own_terminal() == other)
    or (other == tty_numbers and own_terminal() == one)
}

// Whether the path leads to where the report is printed. Nothing can be spoiled in /dev/null.
pub fn has_report(path: Path) -> Bool {
  is_same(path, "/dev/stdout") and not io.is_same_file(path, "/dev/null")
}
