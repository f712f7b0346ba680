// The color of each pixel. A tongue has its own hue, which brightens as the gain rises.
import ./swing { Verdict }

pub data Color { red: u8, green: u8, blue: u8 }

const white = Color { red: 255, green: 255, blue: 255 }
const dark_blue = Color { red: 16, green: 23, blue: 42 }
const gray = Color { red: 128, green: 128, blue: 128 }

// What a picture is made for. Most of a map doesn't grow, so on paper that's what takes no ink.
pub table Medium | no_growth: Color | too_close: Color {
  screen         | dark_blue        | white
  paper          | white            | gray
}

// For the poster's bars. No pixel has it.
pub const advice = Color { red: 0, green: 240, blue: 255 }

// The gain per crouch, in percent, at which each shade begins.
pub const shade_starts = [0, 1, 2, 4, 7, 11, 16, 24, 36, 60]

pub type Shade = Int where 0 <= it < 10

// The dimmest and the brightest color of each tongue. After the last, they repeat.
const ramps = [
  (Color { red: 150, green: 44, blue: 52 }, Color { red: 255, green: 208, blue: 84 }),
  (Color { red: 14, green: 116, blue: 128 }, Color { red: 150, green: 255, blue: 196 }),
  (Color { red: 142, green: 58, blue: 176 }, Color { red: 255, green: 170, blue: 236 }),
  (Color { red: 48, green: 104, blue: 216 }, Color { red: 150, green: 220, blue: 255 }),
  (Color { red: 98, green: 138, blue: 28 }, Color { red: 226, green: 250, blue: 110 }),
]

fn blend(dim: u8, bright: u8, shade: Shade) -> u8 {
  u8((Int(dim) * (9 - shade) + Int(bright) * shade) / 9)
}

pub fn of_tongue(tongue: Int, shade: Shade) -> Color {
  claim every medium: Medium { result != medium.no_growth and result != medium.too_close }

  (dim, bright) = ramps[(tongue - 1).floor_mod(ramps.size)]
  Color {
    red: blend(dim.red, bright.red, shade),
    green: blend(dim.green, bright.green, shade),
    blue: blend(dim.blue, bright.blue, shade),
  }
}

fn shade_of(gain: F64) -> Shade {
  shade_starts[1..].count(percent => gain >= 1.0 + F64(percent) / 100.0)
}

pub fn of_pixel(pixel: Verdict, medium: Medium) -> Color {
  claim (result == medium.too_close) == (pixel is :too_close)
  claim (result == medium.no_growth) == (pixel is :no_growth)
  claim if pixel is :grows(growth) {
    any shade in 0..10 { result == of_tongue(growth.tongue, shade) }
  }

  match pixel {
    :no_growth => medium.no_growth
    :too_close => medium.too_close
    :grows(growth) => of_tongue(growth.tongue, shade_of(growth.gain))
  }
}

// On paper, pure white means that the swing doesn't grow, and nothing else.
claim every pixel: Verdict {
  (of_pixel(pixel, :paper) == Color { red: 255, green: 255, blue: 255 }) == (pixel is :no_growth)
}

// A handout's tongues match the screen's.
claim every pixel: Verdict {
  if pixel is :grows(_) { of_pixel(pixel, :paper) == of_pixel(pixel, :screen) }
}
