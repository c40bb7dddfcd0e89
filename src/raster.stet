// The two kinds of image: a picture in color, and a grid of temperatures. Both are stored a row at
// a time from the top left, with no padding.

// With sides up to this size, the alignment's products fit in 128 bits, and the sum of a column of
// bytes fits in 32.
pub const max_side = 1 << 24

pub type Side = Int where 1 <= it <= max_side

// In hundredths of a degree Celsius, so 1850 is 18.50 °C.
pub type Temperature = i16

pub data Color { red: u8, green: u8, blue: u8 }

internal spec fn Color.channel(self, number: Int) -> Int {
  if number == 0 { @red } else if number == 1 { @green } else { @blue }
}

// A pixel, counted from 0 at the top left.
pub data Point { x: Int, y: Int }

pub data Rect { left: Int, top: Int, width: Size, height: Size }

pub fn Rect.right(self) -> Int { @left + @width }
pub fn Rect.bottom(self) -> Int { @top + @height }

// Claims use this in place of `has`, so that a slip in the code can't change them too.
internal spec fn Rect.covers(self, x: Int, y: Int) -> Bool {
  @left <= x < @left + @width and @top <= y < @top + @height
}

internal spec fn Rect.is_inside(self, frame: Rect) -> Bool {
  frame.left <= @left
    and @left + @width <= frame.left + frame.width
    and frame.top <= @top
    and @top + @height <= frame.top + frame.height
}

internal spec fn Rect.is_clear_of(self, other: Rect) -> Bool {
  @left + @width <= other.left
    or other.left + other.width <= @left
    or @top + @height <= other.top
    or other.top + other.height <= @top
}

pub fn Rect.has(self, point: Point) -> Bool {
  claim result == @covers(point.x, point.y)

  @left <= point.x < @right() and @top <= point.y < @bottom()
}

internal fn Rect.holds(self, other: Rect) -> Bool { other.within(self) == other }

internal fn Rect.overlaps(self, other: Rect) -> Bool {
  @left < other.right()
    and other.left < @right()
    and @top < other.bottom()
    and other.top < @bottom()
}

// Returns the part that's inside the frame, which may be empty.
internal fn Rect.within(self, frame: Rect) -> Rect {
  left = max(@left, frame.left)
  top = max(@top, frame.top)
  width = max(min(@right(), frame.right()) - left, 0)
  Rect { left, top, width, height: max(min(@bottom(), frame.bottom()) - top, 0) }
}

// The same, but none if that's empty. It also takes a caller's rectangle that's so far off that its
// far edges would overflow.
internal fn Rect.part_in(self, frame: Rect) -> Rect? {
  if @width > 0 and @height > 0 and @overlaps(frame) { @within(frame) } else { none }
}

pub type BadImage = side_out_of_range(Int) | wrong_length(expected: Int, found: Int)

pub BadImage is Shown {
  fn text(self) -> Text {
    match self {
      :side_out_of_range(side) => "an image's sides must be from 1 to {max_side}, and not {side}"
      :wrong_length(expected, found) => "the image needs {expected} values, and has {found}"
    }
  }
}

pub type Picture { pub readonly width: Side, pub readonly height: Side, pub readonly rgb: List<u8> }
  where rgb.size == 3 * width * height

// Takes three bytes for each pixel: red, green and blue.
pub fn Picture.new(width: Int, height: Int, take rgb: List<u8>) -> Picture fails BadImage {
  columns = side(width)
  rows = side(height)
  if rgb.size != 3 * columns * rows { fail :wrong_length(3 * columns * rows, rgb.size) }
  Picture { width: columns, height: rows, rgb }
}

// One channel of a pixel.
internal spec fn Picture.byte(self, x: Int, y: Int, channel: Int) -> Int {
  @rgb.get(3 * (y * @width + x) + channel) else 0
}

pub fn Picture.color_at(self, x: Int, y: Int) -> Color {
  require 0 <= x < @width, 0 <= y < @height
  claim every channel in 0..3 { result.channel(channel) == @byte(x, y, channel) }

  at = 3 * (y * @width + x)
  Color { red: @rgb[at], green: @rgb[at + 1], blue: @rgb[at + 2] }
}

pub fn Picture.row(self, y: Int) -> [u8] {
  require 0 <= y < @height

  @rgb.chunk(y, 3 * @width)
}

// How many pixels wide a dot of the drawing is, so that a report looks much the same whatever the
// size of its photograph.
internal type Zoom = Int where 1 <= it <= 1 << 16

internal fn Picture.zoom(self) -> Zoom { max(min(@width / 480, @height / 360), 1) }

// What the heat camera's sensor read. Nothing can change a grid once it's made.
pub type Grid {
  pub readonly width: Side,
  pub readonly height: Side,
  pub readonly readings: List<Temperature>,
} where readings.size == width * height

pub fn Grid.new(width: Int, height: Int, take readings: List<Temperature>) -> Grid fails BadImage {
  columns = side(width)
  rows = side(height)
  if readings.size != columns * rows { fail :wrong_length(columns * rows, readings.size) }
  Grid { width: columns, height: rows, readings }
}

pub fn Grid.reading(self, column: Int, row: Int) -> Temperature {
  require 0 <= column < @width, 0 <= row < @height

  @readings[row * @width + column]
}

internal fn side(length: Int) -> Side fails BadImage {
  Side.of(length) else fail :side_out_of_range(length)
}
