// Chooses the color that stands for each temperature.

import ./raster { Color, Temperature }

pub type Palette = iron | rainbow | ocean | gray

// Evenly spaced colors, from cold to warm.
fn Palette.stops(self) -> List<u32> {
  match self {
    :iron => [0x140c50, 0x4b0f96, 0x961996, 0xd23c5a, 0xf5781e, 0xfdbe28, 0xfff5b4]
    :rainbow => [0x28288c, 0x1e6ee6, 0x1ec8d2, 0x50dc64, 0xe6e632, 0xfa8c1e, 0xc81e1e]
    :ocean => [0x0a1e5a, 0x1455a5, 0x3296c8, 0x96d2d7, 0xf5f0d7]
    :gray => [0x141414, 0xebebeb]
  }
}

// The temperatures at the two ends of a palette.
pub data Scale { coldest: Temperature, warmest: Temperature }

// Whether each end is a whole degree, or the end of a Temperature's range, and couldn't move in by
// a degree. `needs` says whether it has to hold some temperature from one to another.
internal spec fn Scale.is_narrowest(self, needs: fn(Int, Int) -> Bool) -> Bool {
  (@coldest % 100 == 0 or @coldest == -32_768)
    and (@warmest % 100 == 0 or @warmest == 32_767)
    and needs(@coldest, @coldest + 99)
    and (needs(@warmest - 99, @warmest) or @warmest <= @coldest + 100)
}

// Returns the narrowest scale of whole degrees that holds both temperatures.
internal fn Scale.around(coldest: Temperature, warmest: Temperature) -> Scale {
  require coldest <= warmest
  claim result.coldest <= coldest and warmest <= result.warmest and result.coldest < result.warmest
  claim coldest - result.coldest < 100 and result.warmest - warmest <= 100
  claim result.warmest - warmest < 100 or result.warmest - result.coldest <= 100
  claim result.coldest % 100 == 0 or result.coldest == -32_768
  claim result.warmest % 100 == 0 or result.warmest == 32_767

  low = Int(coldest).floor_div(100) * 100
  high = max(Int(warmest).ceil_div(100) * 100, low + 100)

  // The whole degree beyond either end of a Temperature's range doesn't fit in one.
  Scale { coldest: Temperature(max(low, -32_768)), warmest: Temperature(min(high, 32_767)) }
}

// The color of every temperature on a scale.
internal type Ramp { pub readonly scale: Scale, colors: List<Color> }
  claim @scale.coldest < @scale.warmest and @colors.size == @scale.warmest - @scale.coldest + 1

internal spec fn Ramp.color_for(self, temperature: Int) -> Color {
  @colors[max(min(temperature, @scale.warmest), @scale.coldest) - @scale.coldest]
}

internal fn Ramp.new(palette: Palette, scale: Scale) -> Ramp {
  require scale.coldest < scale.warmest

  stops = palette.stops()
  span = Int(scale.warmest) - scale.coldest
  colors = List.filled_by(span + 1, step => {
    along = step * (stops.size - 1)
    before = min(along / span, stops.size - 2)
    mix(stops[before], stops[before + 1], along - before * span, span)
  })

  Ramp { scale, colors }
}

// A temperature beyond the scale gets the color of the nearer end.
internal inline fn Ramp.color_of(self, temperature: Temperature) -> Color {
  @colors[Int(min(max(temperature, @scale.coldest), @scale.warmest)) - @scale.coldest]
}

fn mix(from: u32, to: u32, part: Int, whole: Int) -> Color {
  var mixed = [u8(0); 4]
  for i, start in from.be_bytes() {
    mixed[i] = u8((Int(start) * (whole - part) + Int(to.be_bytes()[i]) * part) / whole)
  }

  Color { red: mixed[1], green: mixed[2], blue: mixed[3] }
}
