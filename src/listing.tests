test "a line is only broken if it's too long, and then at a space" {
  // That's 37 characters, which take 221 dots.
  line = "P1 ≥1234.000m² 10000×123400mm 16.00°C"
  zoom = each(1, 3)
  expect wrap([line, "TOTAL"], 237 * zoom, zoom) == [line, "TOTAL"]
  expect wrap([line, "TOTAL"], 237 * zoom - 1, zoom)
    == ["P1 ≥1234.000m² 10000×123400mm", "  16.00°C", "TOTAL"]
}

test "the longest lines fit below the narrowest picture" {
  lines: List<Text> = [
    "P20 ≥10000000000.000m² 100000000×100000000mm -327.68°C",
    "{1 << 48} MORE 10000000000.000m²",
  ]

  expect wrap(lines, legend.min_width, 1) == [
    "P20 ≥10000000000.000m²",
    "  100000000×100000000mm -327.68°C",
    "281474976710656 MORE",
    "  10000000000.000m²",
  ]
}
