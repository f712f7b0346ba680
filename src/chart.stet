// The stability chart: a verdict for each pixel.
import parallel
import ./grid { Grid, meters, per_minute }
import ./shape { Shape }
import ./swing { Swing, Verdict }

pub type Chart { pub readonly grid: Grid, pub readonly rows: List<List<Verdict>> }
  claim @rows.size == @grid.height
  claim every row in @rows { row.size == @grid.width }

spec fn on_same_side(a: Verdict, b: Verdict) -> Bool {
  (a is :no_growth and b is :no_growth)
    or (a is :grows(x) and b is :grows(y) and x.tongue == y.tongue)
}

// A pixel keeps the verdict at its center, unless a boundary lies between that and a corner.
fn call_pixel(center: Verdict, corners: [Verdict; 4]) -> Verdict {
  claim if every corner in corners { on_same_side(center, corner) } {
    identical(result, center)
  } else {
    result is :too_close
  }

  is_clear = match center {
    :no_growth => corners.all(corner => corner is :no_growth)
    :grows(growth) => corners.all(corner => corner is :grows(g) and g.tongue == growth.tongue)
    :too_close => false
  }

  if is_clear { center } else { :too_close }
}

fn verdict_at(swing: Swing, shape: Shape, grid: Grid, row: Int, column: Int) -> Verdict {
  swing.follow(shape, per_minute(grid.tempo(column)), meters(grid.depth(row))).verdict()
}

// The verdict at the corner that's just below `row`, and just to the left of `column`.
spec fn corner_verdict(swing: Swing, shape: Shape, grid: Grid, row: Int, column: Int) -> Verdict {
  swing.follow(shape, grid.edge_tempo(column), grid.edge_depth(row)).verdict()
}

// The pixel has the verdict of its own tempo and depth if its four corners agree with that, and
// otherwise is too close to call. A point that rounding could flip agrees with nothing.
spec fn is_rightly_called(
  pixel: Verdict,
  swing: Swing,
  shape: Shape,
  grid: Grid,
  row: Int,
  column: Int,
) -> Bool {
  center = swing.follow(shape, per_minute(grid.tempo(column)), meters(grid.depth(row))).verdict()
  is_clear = on_same_side(center, corner_verdict(swing, shape, grid, row, column))
    and on_same_side(center, corner_verdict(swing, shape, grid, row, column + 1))
    and on_same_side(center, corner_verdict(swing, shape, grid, row + 1, column))
    and on_same_side(center, corner_verdict(swing, shape, grid, row + 1, column + 1))
  if is_clear { identical(pixel, center) } else { pixel is :too_close }
}

fn corner_row(swing: Swing, shape: Shape, grid: Grid, edge: Int) -> List<Verdict> {
  claim result.size == grid.width + 1
  claim every at in 0..=grid.width {
    identical(result[at], corner_verdict(swing, shape, grid, edge, at))
  }

  depth = grid.edge_depth(edge)
  List.filled_by(grid.width + 1, at => swing.follow(shape, grid.edge_tempo(at), depth).verdict())
}

fn pixel_row(
  swing: Swing,
  shape: Shape,
  grid: Grid,
  row: Int,
  corners: [List<Verdict>],
) -> List<Verdict> {
  require 0 <= row < grid.height and corners.size == grid.height + 1

  // This is a condition of the last claim, and not a `proved require`, because the prover checks
  // the parallel closure that calls this without knowing its corners. `calculate`'s own claims have
  // no such condition, so they still show that it's met.
  spec has_true_corners = every edge in 0..=grid.height {
    corners[edge].size == grid.width + 1 and every at in 0..=grid.width {
      identical(corners[edge][at], corner_verdict(swing, shape, grid, edge, at))
    }
  }

  claim result.size == grid.width
  claim if grid.depth(row) == 0 or shape.is_still() {
    every pixel in result { pixel is :no_growth }
  }

  claim if has_true_corners and grid.depth(row) > 0 and not shape.is_still() {
    every column in 0..grid.width {
      is_rightly_called(result[column], swing, shape, grid, row, column)
    }
  }

  // A rider who doesn't move does no work. That's certain even at a resonance with no friction,
  // which the calculation could only find too close to call.
  if grid.depth(row) == 0 or shape.is_still() { return List.filled(grid.width, Verdict.no_growth) }

  below = corners[row]
  above = corners[row + 1]
  List.filled_by(grid.width, column => {
    center = verdict_at(swing, shape, grid, row, column)
    call_pixel(center, [below[column], below[column + 1], above[column], above[column + 1]])
  })
}

pub fn calculate(swing: Swing, shape: Shape, grid: Grid) -> Chart {
  claim result.grid == grid

  // With no crouching, the swing is never shown gaining height.
  claim every row in 0..grid.height {
    if grid.depth(row) == 0 or shape.is_still() {
      every pixel in result.rows[row] { pixel is :no_growth }
    }
  }

  // Any other pixel is left uncalled just when its own center and corners don't all agree.
  claim every row in 0..grid.height {
    if grid.depth(row) > 0 and not shape.is_still() {
      every column in 0..grid.width {
        is_rightly_called(result.rows[row][column], swing, shape, grid, row, column)
      }
    }
  }

  corners = parallel.filled_by(grid.height + 1, edge => corner_row(swing, shape, grid, edge))
  rows = parallel.filled_by(grid.height, row => pixel_row(swing, shape, grid, row, corners))
  Chart { grid, rows }
}
