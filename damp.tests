fn readme_survey() -> Survey {
  photo = Picture.new(640, 480, List.filled(640 * 480 * 3, 200))
  grid = Grid.new(80, 60, List.filled_by(80 * 60, i => if i % 80 < 20 { 1625 } else { 2010 }))
  rig = Rig {
    photo: Lens.from_degrees(66.0, 52.0),
    thermal: Lens.from_degrees(51.0, 39.0),
    offset_down: 12.5,
  }

  Survey.new(photo, grid, rig, 1800)
}

test "the README's example" {
  drawn = Report.draw(readme_survey(), Style {
    dry_spot: Point { x: 420, y: 240 },
    margin: 150,
    spots: [Point { x: 130, y: 240 }],
  })

  expect drawn.labels.map(label => label.text) == ["DRY 20.10°C", "16.25°C"]
  expect drawn.scale == Scale { coldest: 1600, warmest: 2100 }
}

test "the README's schedule" {
  window = Rect { left: 0, top: 100, width: 250, height: 100 }
  drawn = Report.draw(readme_survey(), Style {
    dry_spot: Point { x: 420, y: 240 },
    margin: 150,
    schedule: ScheduleRequest { smallest_area: 100, left_out: [window] },
  })

  // The window cuts the cold strip in two.
  found = drawn.schedule else panic("one was asked for")
  expect drawn.labels.map(label => label.text) == ["DRY 20.10°C", "P1 16.25°C", "P2 16.25°C"]
  expect found.patches[0].bounds.top == 200 and found.patches[1].bounds.bottom() == 100
  expect found.lines() == [
    "P1 ≥0.344m² 432×798mm 16.25°C",
    "P2 ≥0.049m² 432×114mm 16.25°C",
    "TOTAL ≥0.393m²",
    "LEFT OUT 0.158m²",
  ]
}

test "the README's radiator" {
  photo = Picture.new(640, 480, List.filled(640 * 480 * 3, 200))
  readings = List.filled_by(80 * 60, i => match (i % 80, i / 80) {
    (10..=14, 10..=14) => Temperature(1800)
    (50..=64, 35..=44) => 6000
    else => 2000
  })

  lens = Lens { width: 1280, height: 960 }
  room = Survey.new(photo, Grid.new(80, 60, readings), Rig { photo: lens, thermal: lens }, 2500)
  radiator = Rect { left: 376, top: 256, width: 168, height: 128 }
  style = Style { dry_spot: Point { x: 420, y: 240 }, margin: 100, scale_ignores: [radiator] }
  expect Report.draw(room, style).scale == Scale { coldest: 1800, warmest: 2000 }

  // A reader is likely to try it on the first example's survey.
  expect Report.draw(readme_survey(), style).scale == Scale { coldest: 1600, warmest: 2100 }
}

test "a length from outside can be checked" {
  expect Distance.of(Millimeters(1800)) is not none and Distance.of(Millimeters(0)) is none
  expect Extent.of(Millimeters(-1)) is none and Offset.of(Millimeters(-1)) is not none
}
