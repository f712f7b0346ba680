// Runs the real main on a simulated machine, and reads what it saves. The tests are in runs/, by
// subject.
import server/scenarios { read_file, read_file_bytes }
import ./palette { Color }
import ./poster/viewer
import ./samples { square, still }

pub const small = "--rope 2.5 --friction 0.05 --width 61 --height 21"

pub fn with_tool(scene: fn()) {
  files = [("square", square), ("still", still), ("bad", "0 0\n1 x\n")]
  scenarios.run(main, autostart: false, files: files.map(x => (x.0, x.1.bytes)), scene)
}

// The rows of a PPM, from the top. Its size is `small`'s, unless another is given.
pub fn saved_pixels(name: Str, width: Size = 61, height: Size = 21) -> List<List<Color>> {
  bytes = read_file_bytes(name) else panic("nothing was saved")
  body = bytes.strip_prefix("P6\n{width} {height}\n255\n") else panic("the header is wrong")
  expect body.size == width * height * 3
  body.chunks(width * 3)
    .map(row => row.chunks(3).map(c => Color { red: c[0], green: c[1], blue: c[2] }))
}

pub fn saved_poster(name: Str) -> viewer.Poster {
  viewer.view(read_file(name) else panic("nothing was saved"))
}
