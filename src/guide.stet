// Finds what each thermal sample was looking at, which is the mean color of its part of the
// photograph. Those colors guide the enlargement.

import parallel
import ./alignment { Axis }
import ./raster { Color, Picture }

// Returns a list of colors for each row of the grid.
internal fn sample_colors(photo: Picture, columns: Axis, rows: Axis) -> List<List<Color>> {
  footprints = List.filled_by(columns.samples, column => columns.footprint(column))
  parallel.filled_by(rows.samples, row => {
    (top, bottom) = rows.footprint(row)
    var totals = List.filled(3 * photo.width, u32(0))
    for y in top..bottom { add_row(photo.row(y), edit totals) }
    footprints.map(((left, right)) => mean_color(totals[3 * left..3 * right], bottom - top))
  })
}

simd fn add_row(rgb: [u8], edit totals: [u32]) {
  require totals.size == rgb.size

  for i in 0..rgb.size { totals[i] += rgb[i] }
}

// Each three totals are the red, green and blue of one column of pixels.
fn mean_color(totals: [u32], height: Int) -> Color {
  var red = 0, green = 0, blue = 0
  for at in 0..totals.size by 3 {
    red += totals[at]
    green += totals[at + 1]
    blue += totals[at + 2]
  }

  pixels = totals.size / 3 * height
  Color { red: u8(red / pixels), green: u8(green / pixels), blue: u8(blue / pixels) }
}
