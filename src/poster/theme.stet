// The poster's colors, and all that differs between the screen's poster and the one for paper. The
// map's own colors are in palette.Medium, since the PPM has them too.
import ../palette { Color, Medium, Shade }

// Nearly black. On either medium, it's for a badge's number and a bar's outline.
internal const ink = "#090d19"

// For the frame and other thin lines. It's quiet on a dark page, and plain on a white one.
internal const hairline = "#34405e"

internal data Theme {
  page: Text,
  // The words and lines, from the boldest to the faintest.
  bold: Text,
  plain: Text,
  faint: Text,
  ring: Text?,  // Without one, a ring has its tongue's color.
  badge_outline: Text?,
  printed_width: Int?,  // In millimeters. Without one, each of the poster's units is a pixel.
}

internal table theme_for(medium: Medium) -> Theme {
  :screen => Theme {
    page: ink,
    bold: "#f2f5fb",
    plain: "#b9c3da",
    faint: "#8794b3",
    ring: none,
    badge_outline: none,
    printed_width: none,
  }
  :paper  => Theme {
    page: "#ffffff",
    bold: ink,
    plain: "#232c44",
    faint: "#414d6b",
    // A tongue's bright color hardly shows on white.
    ring: ink,
    badge_outline: ink,
    // A browser only shrinks a page so far to print it. This fits upright A4 and Letter.
    printed_width: 180,
  }
}

internal fn css(color: Color) -> Text {
  "#{Int(color.red).hex(2)}{Int(color.green).hex(2)}{Int(color.blue).hex(2)}"
}

// A mark has one of its tongue's brightest shades. So it stands out from the dim ones at the
// tongue's tip, and a dark number can be read on it.
const mark_shade: Shade = 8

// The color that stands for a tongue in its ring and its badges.
internal fn mark_color(tongue: Int) -> Text { css(palette.of_tongue(tongue, mark_shade)) }
