// The gentlest successful crouch in each tongue of a chart.
import ./chart { Chart }
import ./grid { Depth, Grid, Tempo }
import ./swing { Growth }

pub data Crouch { row: Size, column: Size, tempo: Tempo, depth: Depth, growth: Growth }

pub fn Crouch.is_at_side(self, grid: Grid) -> Bool { grid.reaches_side(@tempo, @tempo) }

// The crouch is a growing pixel of the chart, with that pixel's own numbers.
pub spec fn is_pixel_of(chart: Chart, crouch: Crouch) -> Bool {
  crouch.row < chart.grid.height
    and crouch.column < chart.grid.width
    and chart.rows[crouch.row][crouch.column] is :grows(growth)
    and identical(growth, crouch.growth)
    and crouch.tempo == chart.grid.tempo(crouch.column)
    and crouch.depth == chart.grid.depth(crouch.row)
}

// Returns a crouch for each tongue, in the order of their numbers.
pub fn gentlest(chart: Chart) -> List<Crouch> {
  claim every crouch in result { is_pixel_of(chart, crouch) }

  // Every growing pixel's tongue is reported, with a crouch that's no deeper.
  claim every row in 0..chart.grid.height {
    every pixel in chart.rows[row] {
      if pixel is :grows(growth) {
        any crouch in result {
          crouch.growth.tongue == growth.tongue and crouch.depth <= chart.grid.depth(row)
        }
      }
    }
  }

  // No tongue is reported twice.
  claim every j in 0..result.size {
    every i in 0..j { result[i].growth.tongue < result[j].growth.tongue }
  }

  found = gentlest_by_tongue(chart)
  found.keys().sorted().map(tongue => found.get(tongue) else panic("it's one of the keys"))
}

fn gentlest_by_tongue(chart: Chart) -> Map<Int, Crouch> {
  claim every tongue, crouch in result {
    is_pixel_of(chart, crouch) and crouch.growth.tongue == tongue
  }

  claim every row in 0..chart.grid.height {
    every pixel in chart.rows[row] {
      if pixel is :grows(growth) {
        result.get(growth.tongue) is some(crouch) and crouch.depth <= chart.grid.depth(row)
      }
    }
  }

  var found = Map<Int, Crouch>()
  for row, pixels in chart.rows {
    depth = chart.grid.depth(row)
    for column, pixel in pixels {
      :grows(growth) = pixel else continue
      crouch = Crouch { row, column, tempo: chart.grid.tempo(column), depth, growth }
      if found.get(growth.tongue) is some(best) and not is_gentler(crouch, best) { continue }
      found[growth.tongue] = crouch
    }
  }

  found
}

// Between equally shallow crouches, the one that gains more is reported.
fn is_gentler(a: Crouch, b: Crouch) -> Bool {
  a.depth < b.depth or (a.depth == b.depth and a.growth.gain > b.growth.gain)
}
