// Turns pixels of the photograph into lengths and areas on a wall that's faced squarely.

import ./alignment { Distance, Lens, Millimeters }
import ./raster { Side }

pub type SquareMeters = Decimal(3)

// Lengths on the wall count this many parts in a millimeter, which makes a lens's extent times a
// distance a whole number.
const millimeter = 10_000_000
const square_millimeter = millimeter * millimeter

// A photograph's size in pixels, and how it was taken.
internal data Ruler { columns: Side, rows: Side, lens: Lens, distance: Distance }

// Whether an area is that of some pixels, rounded up. Pixels take their share of what the lens
// sees, which grows with the distance. Lengths count hundredths of a millimeter, so a meter is
// 100,000.
internal spec fn Ruler.gives(self, pixels: Int, area: SquareMeters) -> Bool {
  seen = @lens.width.units * @lens.height.units * @distance.units * @distance.units
  thousandth = 1000 * (100 * 100_000) * (100 * 100_000) * @columns * @rows
  (area.units - 1) * thousandth < pixels * seen <= area.units * thousandth
}

// This and the next are rounded up to a millimeter.
internal fn Ruler.width_of(self, columns: Size) -> Millimeters {
  length_of(columns, @columns, @lens.width.units * @distance.units)
}

internal fn Ruler.height_of(self, rows: Size) -> Millimeters {
  length_of(rows, @rows, @lens.height.units * @distance.units)
}

fn length_of(pixels: Size, side: Side, span: Int) -> Millimeters {
  Millimeters(Int(divide_up(i128(pixels) * span, side * millimeter)))
}

// It's rounded up to a thousandth of a square meter.
internal fn Ruler.area_of(self, pixels: Size) -> SquareMeters {
  claim @gives(pixels, result)

  (parts, has_fraction) = @exact_area(pixels)
  thousandths = divide_up(parts + Int(has_fraction), 1000 * square_millimeter)
  proof rounds_up_once(
    pixels * (@lens.width.units * @distance.units) * (@lens.height.units * @distance.units),
    @columns * @rows,
    parts + Int(has_fraction),
    thousandths,
  )
  SquareMeters.units(Int(thousandths))
}

// Whether the area of that many pixels is large enough, before it's rounded.
internal fn Ruler.reaches(self, pixels: Size, square_centimeters: Size) -> Bool {
  @exact_area(pixels).0 >= i128(square_centimeters) * 100 * square_millimeter
}

// Returns an area in whole square parts, and whether a fraction of one is left over. The wall's
// area is divided before it's multiplied, since its product with the pixels may not fit in 128
// bits.
fn Ruler.exact_area(self, pixels: Size) -> (i128, Bool) {
  require pixels <= @columns * @rows
  spec exact =
    pixels * (@lens.width.units * @distance.units) * (@lens.height.units * @distance.units)
  claim result.0 == exact / (@columns * @rows) and result.1 == (exact % (@columns * @rows) != 0)

  wall = i128(@lens.width.units * @distance.units) * (@lens.height.units * @distance.units)
  all = @columns * @rows
  rest = wall % all * pixels
  (wall / all * pixels + rest / all, rest % all != 0)
}

fn divide_up(number: i128, divisor: Int) -> i128 { (number + divisor - 1) / divisor }

// Rounding up to a square part and then to a thousandth is the same as rounding up once.
proof fn rounds_up_once(exact: Int, all: Int, parts: Int, thousandths: Int) {
  spec unit = 1000 * square_millimeter

  require exact >= 0, all > 0, parts == exact / all + Int(exact % all != 0)
  require thousandths == (parts + unit - 1) / unit

  claim (thousandths - 1) * unit * all < exact <= thousandths * unit * all
}
