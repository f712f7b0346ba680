// The bare chart as a binary PPM, with one pixel for each calculation.
import ./chart { Chart }
import ./grid { Grid }
import ./palette { Color, Medium }

spec fn header(grid: Grid) -> [u8] { "P6\n{grid.width} {grid.height}\n255\n".bytes }

// A PPM of this size has the color at x pixels from the left, and y from the top.
pub spec fn has_color(picture: [u8], grid: Grid, x: Int, y: Int, color: Color) -> Bool {
  at = header(grid).size + 3 * (y * grid.width + x)
  0 <= at
    and at + 3 <= picture.size
    and picture[at] == color.red
    and picture[at + 1] == color.green
    and picture[at + 2] == color.blue
}

// The file is a PPM of the chart and nothing more, with the deepest row at the top.
pub spec fn is_picture_of(picture: [u8], chart: Chart, medium: Medium) -> Bool {
  (width, height) = (chart.grid.width, chart.grid.height)
  header(chart.grid).is_prefix_of(picture)
    and picture.size == header(chart.grid).size + 3 * width * height
    and every y in 0..height {
      every x in 0..width {
        color = palette.of_pixel(chart.rows[height - 1 - y][x], medium)
        has_color(picture, chart.grid, x, y, color)
      }
    }
}

pub fn encode(chart: Chart, medium: Medium) -> List<u8> {
  claim is_picture_of(result, chart, medium)

  var out = concat(["P6\n{chart.grid.width} {chart.grid.height}\n255\n"])
  spec start = header(chart.grid)
  spec width = chart.grid.width
  spec height = chart.grid.height
  for at, row in reverse chart.rows {
    invariant start.is_prefix_of(out) and out.size == start.size + 3 * width * (height - at)
    invariant every y in 0..height - at {
      every x in 0..width {
        has_color(out, chart.grid, x, y, palette.of_pixel(chart.rows[height - 1 - y][x], medium))
      }
    }

    for column, pixel in row {
      invariant every x in 0..column {
        has_color(out, chart.grid, x, height - 1 - at, palette.of_pixel(row[x], medium))
      }

      color = palette.of_pixel(pixel, medium)
      out.extend([color.red, color.green, color.blue])
    }
  }

  out
}
