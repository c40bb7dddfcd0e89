test "the README's example" {
  photo = Picture.new(640, 480, List.filled(640 * 480 * 3, 200))
  grid = Grid.new(80, 60, List.filled_by(80 * 60, i => if i % 80 < 20 { 1625 } else { 2010 }))
  rig = Rig {
    photo: Lens.from_degrees(66.0, 52.0),
    thermal: Lens.from_degrees(51.0, 39.0),
    offset_down: 12.5,
  }

  drawn = Report.draw(Survey.new(photo, grid, rig, 1800), Style {
    dry_spot: Point { x: 420, y: 240 },
    margin: 150,
    spots: [Point { x: 130, y: 240 }],
  })

  expect drawn.labels.map(label => label.text) == ["DRY 20.10°C", "16.25°C"]
  expect drawn.scale == Scale { coldest: 1600, warmest: 2100 }
}

test "the README's schedule" {
  photo = Picture.new(640, 480, List.filled(640 * 480 * 3, 200))
  grid = Grid.new(80, 60, List.filled_by(80 * 60, i => if i % 80 < 20 { 1600 } else { 2000 }))
  lens = Lens { width: 1280, height: 960 }
  survey = Survey.new(photo, grid, Rig { photo: lens, thermal: lens }, 2500)
  window = Rect { left: 0, top: 100, width: 250, height: 100 }
  drawn = Report.draw(survey, Style {
    dry_spot: Point { x: 600, y: 400 },
    margin: 200,
    schedule: ScheduleRequest { smallest_area: 100, left_out: [window] },
  })

  found = drawn.schedule else panic("one was asked for")
  expect found.lines() == [
    "P1 ≥1.120m² 800×1400mm 16.00°C",
    "P2 ≥0.400m² 800×500mm 16.00°C",
    "TOTAL ≥1.520m²",
    "LEFT OUT 0.400m²",
  ]
}

test "a length from outside can be checked" {
  expect Distance.of(Millimeters(1800)) is not none and Distance.of(Millimeters(0)) is none
  expect Extent.of(Millimeters(-1)) is none and Offset.of(Millimeters(-1)) is not none
}
