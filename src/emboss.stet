// Presses the photograph's outlines into the colors, as a light line on the brighter side of each
// edge and a dark line on the other. Unlike light from one side, that shows edges at every angle.

import ./raster { Picture }

// How deep the outlines are, as a percentage of the usual depth.
pub type Depth = Int where 0 <= it <= 400

// Differences in brightness up to this are the photograph's grain, and aren't drawn.
const grain = 12

// The most that an outline changes a channel, so that some of its color always shows.
const max_relief = 96

// How many pixels away a pixel's neighbors are taken to be, which is how wide a line is.
internal type Reach = Int where 1 <= it <= 1 << 16

// How much an outline adds to each channel of a pixel.
internal spec fn relief_at(photo: Picture, x: Int, y: Int, depth: Int, reach: Int) -> Int {
  // An outline never hides a color, and there's none if none was asked for.
  claim if depth >= 0 { -96 <= result <= 96 }
  claim if depth == 0 { result == 0 }

  around = brightness_at(photo, x - reach, y)
    + brightness_at(photo, x + reach, y)
    + brightness_at(photo, x, y - reach)
    + brightness_at(photo, x, y + reach)

  relief_for(4 * brightness_at(photo, x, y) - around, depth * 32 / 100)
}

spec fn relief_for(contrast: Int, gain: Int) -> Int {
  height = min(max(min(max(contrast, -contrast) - 12, 255), 0) * gain / 16, 96)
  if contrast < 0 { -height } else { height }
}

// Beyond the photograph, that's the brightness at its edge.
spec fn brightness_at(photo: Picture, x: Int, y: Int) -> Int {
  line = max(min(y, photo.height - 1), 0)
  brightness_of(photo.rgb, line * photo.width + max(min(x, photo.width - 1), 0))
}

spec fn brightness_of(rgb: [u8], pixel: Int) -> Int {
  (
    77 * (rgb.get(3 * pixel) else 0) + 150 * (rgb.get(3 * pixel + 1) else 0)
      + 29 * (rgb.get(3 * pixel + 2) else 0)
  ) / 256
}

// Embosses part of a row. It keeps the brightness of that part, with `reach` more on each side, and
// of the rows above and below it.
internal type Embosser {
  pub readonly depth: Depth,
  pub readonly reach: Reach,
  pub readonly left: Size,
  above: List<u8>,
  middle: List<u8>,
  below: List<u8>,
}

internal fn Embosser.new(depth: Depth, reach: Reach, left: Size, width: Size) -> Embosser {
  claim result.depth == depth and result.reach == reach and result.left == left

  above = List.filled(width, u8(0))
  Embosser { depth, reach, left, above, middle: List.filled(width + 2 * reach, 0), below: above }
}

internal fn Embosser.press(edit self, photo: Picture, y: Int, edit rgb: [u8]) {
  claim @depth == old @depth and @reach == old @reach and @left == old @left
  claim every at, byte in rgb {
    byte == max(min(old rgb[at] + relief_at(photo, @left + at / 3, y, @depth, @reach), 255), 0)
  }

  read_brightness(photo.row(max(y - @reach, 0)), @left, edit @above)
  read_brightness(photo.row(y), @left - @reach, edit @middle)
  read_brightness(photo.row(min(y + @reach, photo.height - 1)), @left, edit @below)
  add_relief(@above, @middle, @below, @reach, @depth, edit rgb)
}

// Reads the pixels from `left` on. Those past either end of the row repeat the pixel at that end.
simd fn read_brightness(row: [u8], left: Int, edit brightness: [u8]) {
  require max(left, 0) < min(left + brightness.size, row.size / 3)
  claim every x, value in brightness {
    value == brightness_of(row, max(min(left + x, row.size / 3 - 1), 0))
  }

  start = max(-left, 0)
  end = min(row.size / 3 - left, brightness.size)
  rgb = row[3 * (left + start)..3 * (left + end)]
  edit inside = brightness[start..end]
  for x in 0..inside.size {
    inside[x] =
      u8((77 * u16(rgb[3 * x]) + 150 * u16(rgb[3 * x + 1]) + 29 * u16(rgb[3 * x + 2])) >> 8)
  }

  brightness[..start].fill(brightness[start])
  brightness[end..].fill(brightness[end - 1])
}

simd fn add_relief(
  above: [u8],
  middle: [u8],
  below: [u8],
  reach: Reach,
  depth: Depth,
  edit rgb: [u8],
) {
  require below.size == above.size,
    middle.size == above.size + 2 * reach,
    rgb.size == 3 * above.size

  claim every at, byte in rgb {
    x = at / 3
    contrast = 4 * middle[x + reach] - above[x] - below[x] - middle[x] - middle[x + 2 * reach]
    byte == max(min(old rgb[at] + relief_for(contrast, depth * 32 / 100), 255), 0)
  }

  gain = i16(depth * 32 / 100)
  for x in 0..above.size {
    around = i16(above[x]) + below[x] + middle[x] + middle[x + 2 * reach]
    change = relief(4 * i16(middle[x + reach]) - around, gain)
    for channel in 0..3 {
      rgb[3 * x + channel] = u8((i16(rgb[3 * x + channel]) + change).clamp(0, 255))
    }
  }
}

// The contrast is how much brighter a pixel is than its four neighbors together, and the gain is in
// sixteenths.
inline fn relief(contrast: i16, gain: i16) -> i16 {
  require -1020 <= contrast <= 1020, 0 <= gain <= 128
  claim result == relief_for(contrast, gain)

  strength = (max(contrast, -contrast) - grain).clamp(0, 255)
  height = min((strength * gain) >> 4, max_relief)
  if contrast < 0 { -height } else { height }
}
