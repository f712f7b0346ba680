import ../grid { Grid }
import ../samples { square }
import ./svg { draw, middle }
import ./viewer

test "the key gives each pixel's color its true meaning" {
  // The first has more tongues than there are hues, and the last has none.
  grid = each(
    Grid { slowest: 4, fastest: 45, deepest: 2, width: 150, height: 16 },
    Grid { slowest: 38, fastest: 44, deepest: 0.3, width: 12, height: 40 },
    Grid { slowest: 30, fastest: 45, deepest: 1, width: 3, height: 2 },
  )
  (map, _, seen) = draw(shape.parse(square), grid, each(Medium.all))
  var meanings = Map<Text, viewer.Meaning>()
  for row, verdicts in map.rows {
    for column, verdict in verdicts {
      (x, y) = middle(seen, grid, row, column)
      color = seen.color_at(x, y)
      meaning = copy meanings.get_or_insert_by(color, () => seen.meaning(color))
      expect match verdict {
        :no_growth => meaning == :no
        :too_close => meaning == :too_close
        :grows(growth) =>
          meaning is :yes(from, below) and from <= 100.0 * (growth.gain - 1.0) < below
      }
    }
  }
}
