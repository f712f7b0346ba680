// The bare chart as a binary PPM, with one pixel for each calculation.
import ./chart { Chart }
import ./palette

pub fn encode(chart: Chart) -> List<u8> {
  var out = concat(["P6\n{chart.grid.width} {chart.grid.height}\n255\n"])
  for _, row in reverse chart.rows {
    for pixel in row {
      color = palette.of_pixel(pixel)
      out.extend([color.red, color.green, color.blue])
    }
  }

  out
}
