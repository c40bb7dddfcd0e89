// Hatches what's colder than the dry spot. Nothing here knows about palettes or scales, and each
// stripe is a black line beside a white one, so that it shows on any color.

import ./raster { Temperature, Zoom }

// A difference in temperature, in hundredths of a degree.
pub type Margin = u16

internal inline fn is_damp(temperature: Temperature, dry: Temperature, margin: Margin) -> Bool {
  i32(dry) - temperature > i32(margin)
}

internal simd fn has_damp(temperatures: [Temperature], dry: Temperature, margin: Margin) -> Bool {
  temperatures.any(temperature => is_damp(temperature, dry, margin))
}

internal const black: u8 = 0
internal const white: u8 = 255
internal const clear: u8 = 1

// One repeat of the pattern, in dots.
const pattern = [black, white, clear, clear, clear, clear, clear]

// The stripes for rows of some width. Each row starts one pixel further into them, so they slant.
internal type Stripes { period: Size, inks: List<u8> }

// The ink at some distance along the stripes, in pixels: a dot of black, one of white and five
// clear.
internal spec fn ink_at(along: Int, zoom: Zoom) -> Int {
  dot = along % (7 * zoom) / zoom
  if dot == 0 { 0 } else if dot == 1 { 255 } else { clear }
}

internal spec fn Stripes.are_for(self, zoom: Zoom) -> Bool {
  @period == 7 * zoom and every x, ink in @inks { ink == ink_at(x, zoom) }
}

internal fn Stripes.new(zoom: Zoom, width: Size) -> Stripes {
  claim result.are_for(zoom)

  period = pattern.size * zoom
  Stripes { period, inks: List.filled_by(width + period, x => pattern[x % period / zoom]) }
}

internal fn Stripes.row(self, y: Size) -> [u8] {
  claim every zoom: Zoom {
    if @are_for(zoom) {
      every x, ink in result { ink == ink_at(x + y, zoom) }
    }
  }

  @inks[y % @period..][..@inks.size - @period]
}

internal simd fn hatch(
  temperatures: [Temperature],
  dry: Temperature,
  margin: Margin,
  inks: [u8],
  edit rgb: [u8],
) {
  require inks.size == temperatures.size, rgb.size == 3 * temperatures.size

  // A byte takes a stripe's ink if its pixel is cold enough, and otherwise stays as it was.
  claim every at, byte in rgb {
    byte
      == if temperatures[at / 3] + margin < dry and inks[at / 3] != clear {
        inks[at / 3]
      } else {
        old rgb[at]
      }
  }

  for x in 0..temperatures.size {
    is_inked = is_damp(temperatures[x], dry, margin) & (inks[x] != clear)
    for channel in 0..3 {
      rgb[3 * x + channel] = if is_inked { inks[x] } else { rgb[3 * x + channel] }
    }
  }
}
