test is_damp {
  1999, 2000, 0           => true
  2000, 2000, 0           => false
  2001, 2000, 0           => false
  1849, 2000, 150         => true
  1850, 2000, 150         => false
  -300, -100, 150         => true
  -32_768, 32_767, 65_534 => true
  -32_768, 32_767, 65_535 => false
  32_767, -32_768, 0      => false
}

test "the stripes slant, and grow with the zoom" {
  expect Stripes.new(1, 9).row(0) == [0, 255, 1, 1, 1, 1, 1, 0, 255]
  expect Stripes.new(1, 9).row(8) == [255, 1, 1, 1, 1, 1, 0, 255, 1]
  expect Stripes.new(2, 6).row(13) == [1, 0, 0, 255, 255, 1]
}

test "a stripe is drawn only where it's cold" {
  var rgb = List.filled(12, u8(90))
  hatch([5, 5, 5, 10], 10, 0, [black, white, clear, black], edit rgb)
  expect rgb == [0, 0, 0, 255, 255, 255, 90, 90, 90, 90, 90, 90]
}
