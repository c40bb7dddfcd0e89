// What the enlargement and its repairs share: padded tables that have an item for each cell of the
// grid, and the test of whether a cell shows a temperature.

part of enlarge

// How many times a table's outer items are repeated on every side, so that no window is cut off.
const padding = 2

// `item_for` takes a column and a row of the grid.
inline fn padded<T: Plain>(
  width: Side,
  height: Side,
  item_for: fn(Int, Int) -> T,
) -> List<List<T>> {
  List.filled_by(height + 2 * padding, y => List.filled_by(width + 2 * padding, x => {
    item_for((x - padding).clamp(0, width - 1), (y - padding).clamp(0, height - 1))
  }))
}

// Looks up a column and a row of the grid in a padded table. They may be in the padding.
inline fn item_at<T: Plain>(items: [List<T>], column: Int, row: Int) -> T {
  items[row + padding][column + padding]
}

// Whether enough of a cell's pixels are drawn within a range. A quarter is enough, so that a pipe
// keeps its outline. Asking for much less would let the blurred pixels along an edge pass for
// showing it.
fn shows(lines: [List<Temperature>], left: Int, right: Int, wanted: Range) -> Bool {
  showing = lines.sum(line => line[left..right].count(estimate => wanted.has(estimate)))
  4 * showing >= lines.size * (right - left)
}
