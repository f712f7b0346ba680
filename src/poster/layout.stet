// Where the map is on the page, and what the poster's parts have in common.
import markup
import ../grid { Grid }
import ./theme { Theme }

// A chart of any size is stretched to fill this frame. The default one fits it pixel for pixel.
internal const left = 84
internal const top = 100
internal const frame_width = 801
internal const frame_height = 501
internal const bottom = top + frame_height

// `along` is 0 at the middle of the first pixel, and 1 at the middle of the last.
internal fn x_at(grid: Grid, along: F64) -> F64 {
  F64(left) + (0.5 + along * F64(grid.width - 1)) * F64(frame_width) / F64(grid.width)
}

internal fn y_at(grid: Grid, along: F64) -> F64 {
  F64(bottom) - (0.5 + along * F64(grid.height - 1)) * F64(frame_height) / F64(grid.height)
}

internal data Spot { x: F64, y: F64 }

internal fn Spot.distance(self, other: Spot) -> F64 { (@x - other.x).hypot(@y - other.y) }

// The middle of a pixel.
internal fn spot_at(grid: Grid, row: Int, column: Int) -> Spot {
  Spot {
    x: x_at(grid, F64(column) / F64(grid.width - 1)),
    y: y_at(grid, F64(row) / F64(grid.height - 1)),
  }
}

internal fn heading(x: Int, y: Int, words: Str, theme: Theme) -> Html {
  "<text x='{x}' y='{y}' font-size='16' font-weight='bold' fill='{theme.bold}'>{words}</text>"
}
