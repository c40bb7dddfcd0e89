test Scale.around {
  1612, 2040       => Scale { coldest: 1600, warmest: 2100 }
  1600, 2000       => Scale { coldest: 1600, warmest: 2000 }
  -250, -101       => Scale { coldest: -300, warmest: -100 }
  1800, 1800       => Scale { coldest: 1800, warmest: 1900 }
  -32_768, -32_768 => Scale { coldest: -32_768, warmest: -32_700 }
  32_767, 32_767   => Scale { coldest: 32_700, warmest: 32_767 }
}

test "a ramp runs from a palette's first color to its last, and stays there beyond the scale" {
  ramp = Ramp.new(:iron, Scale { coldest: 1000, warmest: 1600 })
  expect ramp.color_of(each(-32_768, 1000)) == Color { red: 0x14, green: 0x0c, blue: 0x50 }
  expect ramp.color_of(1300) == Color { red: 0xd2, green: 0x3c, blue: 0x5a }
  expect ramp.color_of(1350) == Color { red: 0xe3, green: 0x5a, blue: 0x3c }
  expect ramp.color_of(each(1600, 32_767)) == Color { red: 0xff, green: 0xf5, blue: 0xb4 }
}

test "no palette gives two of 200 even steps the same color" {
  ramp = Ramp.new(each(Palette.all), Scale { coldest: -100, warmest: 99 })
  expect Set.of(ramp.colors).size == 200
}

test "in every palette but the rainbow, warmer is brighter" {
  ramp = Ramp.new(each(Palette.iron, :ocean, :gray), Scale { coldest: 0, warmest: 24 })
  expect ramp.colors
    .map(color => 3 * Int(color.red) + 6 * Int(color.green) + color.blue)
    .is_sorted()
}

test "the rainbow's hue goes steadily from blue to red" {
  colors = Ramp.new(:rainbow, Scale { coldest: 0, warmest: 24 }).colors
  expect colors.reversed().map(hue).is_sorted()
}

// As an angle, from red at 0 through green to blue.
fn hue(color: Color) -> Int {
  (red, green, blue) = (F64(color.red), F64(color.green), F64(color.blue))
  degrees = (3.0.sqrt() * (green - blue)).atan2(2.0 * red - green - blue).to_degrees()
  (degrees.round().to_int() else panic("an angle is finite")).floor_mod(360)
}

test "the widest scale has a ramp" {
  ramp = Ramp.new(:gray, Scale { coldest: -32_768, warmest: 32_767 })
  expect ramp.color_of(0) == Color { red: 127, green: 127, blue: 127 }
}
