import random
import ./alignment { Extent, Lens, Rig }
import ./colors { Palette }
import ./emboss { Depth }
import ./plain
import ./scenes {
  Scene, find_text, gray, grid_of, matched_rig, picture_of, points_of, random_point_in_view,
  random_scene, shows, shows_at, square_lens, survey_of,
}

fn corner_of(survey: Survey) -> Point { Point { x: survey.view().left, y: survey.view().top } }

test "beyond the thermal view, the photograph is left as it was" (seed: u32, palette: Palette) {
  survey = survey_of(random_scene(seed))
  picture = Report.draw(survey, Style { dry_spot: corner_of(survey), margin: 0, palette }).picture
  for point in points_of(survey.photo) {
    if survey.reading_at(point) is none {
      expect picture.color_at(point.x, point.y) == survey.photo.color_at(point.x, point.y)
    }
  }
}

test "every pixel of the photograph is drawn as the plain version draws it" (
  seed: u32,
  palette: Palette,
  outlines: Depth,
  margin: u8,
  coldest: i8?,
) {
  survey = survey_of(random_scene(seed))
  var rng = random.new(seed)
  style = Style {
    dry_spot: random_point_in_view(survey, edit rng),
    spots: List.filled_by(rng.below(3), _ => random_point_in_view(survey, edit rng)),
    margin,
    palette,
    scale: coldest.map(coldest_end => Scale { coldest: coldest_end, warmest: 1900 }),
    outlines,
  }

  report = Report.draw(survey, style)
  ramp = Ramp.new(palette, style.scale else report.scale)
  for point in points_of(survey.photo) {
    if report.labels.any(label => label.area.has(point)) { continue }
    expect report.picture.color_at(point.x, point.y) == plain.pixel(survey, style, ramp, 1, point)
  }
}

test "an outline is drawn on its edge, wherever the thermal view begins" {
  photo = picture_of(80, 40, (x, y) => gray(if x < 50 and y < 20 { 100 } else { 130 }))
  rig = Rig { ..matched_rig, offset_right: each(0, 250), offset_down: each(0, 250) }
  survey = survey_of(Scene { photo, grid: grid_of(2, 2, (_, _) => 0), rig })
  scale = Scale { coldest: -100, warmest: 100 }
  picture = Report.draw(survey, Style {
    dry_spot: Point { x: 79, y: 39 },
    margin: 0,
    palette: :gray,
    scale,
  }).picture

  expect List.filled_by(4, i => picture.color_at(48 + i, 15).red) == [127, 91, 163, 127]
  expect List.filled_by(4, i => picture.color_at(30, 18 + i).red) == [127, 91, 163, 127]
}

// A blank wall, which warms from 14.20 °C on the left to 18.70 °C on the right.
fn sloping_wall() -> Survey {
  photo = picture_of(200, 60, (_, _) => gray(170))
  survey_of(Scene { photo, grid: grid_of(10, 3, (x, _) => 1420 + 50 * x), rig: matched_rig })
}

// Where that wall reads 17.20 °C.
const dry_spot = Point { x: 130, y: 30 }

test "hatching is measured from the dry spot, whatever else is labeled" {
  spots = each([Point { x: 10, y: 50 }].list(), [Point { x: 190, y: 50 }].list())
  picture = Report.draw(sloping_wall(), Style { dry_spot, margin: 0, spots }).picture
  for x in 0..200 by 7 { expect (picture.color_at(x, 0) == gray(0)) == (x < 130) }
  expect shows(picture, "BELOW 17.20°C", 60 + 40)
}

test "a leak along the joint of a wall and a floor is hatched" {
  // The joint runs through the middle of the one row of samples that reads 5 degrees colder.
  photo = picture_of(160, 80, (_, y) => gray(if y < 60 { 200 } else { 80 }))
  grid = grid_of(20, 10, (_, y) => if y == 7 { 1500 } else { 2000 })
  survey = survey_of(Scene { photo, grid, rig: matched_rig })
  style = Style { dry_spot: Point { x: 20, y: 10 }, margin: 150, outlines: 0 }
  picture = Report.draw(survey, style).picture
  for y in 56..64 { expect picture.color_at(70 - y, y) == gray(0) }
}

test "each palette has its own colors" {
  (palette, cold, warm): (Palette, u32, u32) = each(
    (:iron, 0x140c50, 0xfff5b4),
    (:rainbow, 0x28288c, 0xc81e1e),
    (:ocean, 0x0a1e5a, 0xf5f0d7),
    (:gray, 0x141414, 0xebebeb),
  )

  scale = Scale { coldest: 1500, warmest: 1800 }
  picture = Report.draw(sloping_wall(), Style { dry_spot, margin: 0, palette, scale }).picture
  expect picture.row(0)[3 * 2..3 * 3] == cold.be_bytes()[1..]
  expect picture.row(0)[3 * 199..3 * 200] == warm.be_bytes()[1..]
}

test "the scale is fitted to the picture, unless one is given" {
  survey = sloping_wall()
  expect Report.draw(survey, Style { dry_spot, margin: 0 }).scale
    == Scale { coldest: 1400, warmest: 1900 }
  scale = Scale { coldest: 1500, warmest: 1600 }
  expect Report.draw(survey, Style { dry_spot, margin: 0, scale }).scale == scale
}

test "a scale that's empty or backward is refused" {
  scale = Scale { coldest: 1500, warmest: each(1500, 1499) }
  expect Report.draw(sloping_wall(), Style {
    dry_spot,
    margin: 0,
    scale,
  }) fails BadStyle.empty_scale
}

test "a dry spot beyond the thermal view is refused" {
  style = Style { dry_spot: Point { x: 200, y: 30 }, margin: 0 }
  expect Report.draw(sloping_wall(), style) fails BadStyle.out_of_view(Point { x: 200, y: 30 })
}

test "the scale's numbers and the hatching's limit are written below the photograph" {
  picture = Report.draw(sloping_wall(), Style { dry_spot, margin: 150 }).picture
  expect picture.width == 240 and picture.height == 60 + 54
  expect ["14.00°C", "16.50°C", "19.00°C"].all(text => shows(picture, text, 60 + 27))
  expect shows(picture, "BELOW 15.70°C", 60 + 40)
}

test "a number on the scale is rounded to the nearest hundredth" {
  photo = picture_of(400, 60, (_, _) => gray(170))
  survey = survey_of(Scene { photo, grid: grid_of(1, 1, (_, _) => 1500), rig: matched_rig })
  scale = Scale { coldest: 1500, warmest: 1601 }
  picture = Report.draw(survey, Style { dry_spot, margin: 0, scale }).picture
  expect shows(picture, "15.25°C", 87) and shows(picture, "15.76°C", 87)
}

test "an end of the scale says when the picture goes beyond it" {
  cut = Report.draw(sloping_wall(), Style {
    dry_spot,
    margin: 0,
    scale: Scale { coldest: 1500, warmest: 1600 },
  })

  expect shows(cut.picture, "≤15.00°C", 87) and shows(cut.picture, "≥16.00°C", 87)

  scale = Scale { coldest: 1000, warmest: 2000 }
  whole = Report.draw(sloping_wall(), Style { dry_spot, margin: 0, scale }).picture
  expect not shows(whole, "≤10.00°C", 87) and not shows(whole, "≥20.00°C", 87)
}

test "each end is marked by itself, from the first hundredth of a degree beyond it" {
  photo = picture_of(200, 60, (_, _) => gray(170))
  grid = grid_of(10, 3, (x, _) => if x < 5 { 1500 } else { 1600 })
  survey = survey_of(Scene { photo, grid, rig: matched_rig })
  (coldest, low): (Temperature, Text) = each((1500, "15.00°C"), (1501, "≤15.01°C"))
  (warmest, high): (Temperature, Text) = each((1600, "16.00°C"), (1599, "≥15.99°C"))
  picture =
    Report.draw(survey, Style { dry_spot, margin: 0, scale: Scale { coldest, warmest } }).picture
  expect find_text(picture, low, 87) == 8
  expect find_text(picture, high, 87) == 233 - 6 * high.char_count()
  expect not shows(picture, "≥16.00°C", 87)
}

test "with a margin of 0, a hundredth of a degree is enough to be hatched" {
  photo = picture_of(200, 60, (_, _) => gray(170))
  grid = grid_of(10, 3, (x, _) => if x < 5 { 1999 } else { 2000 })
  picture = Report.draw(survey_of(Scene { photo, grid, rig: matched_rig }), Style {
    dry_spot,
    margin: 0,
  }).picture

  expect picture.color_at(0, 0) == gray(0) and picture.color_at(196, 0) != gray(0)
}

test "the longest numbers fit, even below a photograph of one pixel" {
  (width, ticks) = each((1, 2), (399, 2), (400, 4))
  photo = picture_of(width, 1, (_, _) => gray(0))
  survey = survey_of(Scene { photo, grid: grid_of(1, 1, (_, _) => -32_768), rig: matched_rig })
  scale = Scale { coldest: -32_000, warmest: -31_600 }
  picture =
    Report.draw(survey, Style { dry_spot: corner_of(survey), margin: 65_535, scale }).picture
  expect shows(picture, "≤-320.00°C", 28) and shows(picture, "BELOW -983.03°C", 41)
  for tick in 1..=ticks { expect shows(picture, "-{320 - 4 * tick / ticks}.00°C", 28) }
}

test "a wall has the color that the bar has at its temperature" {
  // The bar is 224 pixels long and starts at 8, so each pixel is a hundredth of a degree.
  scale = Scale { coldest: 1500, warmest: 1723 }
  survey = sloping_wall()
  picture =
    Report.draw(survey, Style { dry_spot, margin: 50, palette: each(Palette.all), scale }).picture
  for x in 0..200 {
    temperature = survey.estimate_at(Point { x, y: 0 }) else panic("that's in view")
    if plain.ink(survey, 1670, 1, Point { x, y: 0 }) is not none { continue }
    expect picture.color_at(x, 0)
      == picture.color_at(8 + (Int(temperature) - 1500).clamp(0, 223), 68)
  }

  // The lower half of the bar is hatched up to 16.70 °C.
  for step in 0..224 {
    is_hatched = [0, 1, 2, 3, 4, 5, 6].any(y => picture.color_at(8 + step, 75 + y) == gray(0))
    expect is_hatched == (step < 170)
  }
}

test "a label quotes the sensor, where the enlarged temperature is warmer" {
  photo = picture_of(200, 60, (_, _) => gray(170))
  grid = grid_of(10, 3, (x, y) => if x == 2 and y == 1 { -305 } else { 2000 })
  survey = survey_of(Scene { photo, grid, rig: matched_rig })
  spot = Point { x: 59, y: 20 }
  expect survey.estimate_at(spot) is some(estimate) and estimate > 1000

  labels = Report.draw(survey, Style { dry_spot, margin: 0, spots: [spot] }).labels
  expect labels.map(label => label.text) == ["DRY 20.00°C", "-3.05°C"]
}

test "a label's box is black right to its rim" {
  report = Report.draw(sloping_wall(), Style { dry_spot, margin: 0 })
  area = report.labels[0].area
  for point in points_of(report.picture).filter(point => area.has(point)) {
    if point.x == area.left
        or point.x == area.right() - 1
        or point.y == area.top
        or point.y == area.bottom() - 1 {
      expect report.picture.color_at(point.x, point.y) == gray(0)
    }
  }
}

test "a label that's listed below lines up with the scale" {
  photo = picture_of(20, 20, (_, _) => gray(170))
  survey = survey_of(Scene { photo, grid: grid_of(1, 1, (_, _) => 1500), rig: matched_rig })
  picture = Report.draw(survey, Style { dry_spot: corner_of(survey), margin: 0 }).picture
  expect find_text(picture, "DRY 15.00°C AT 0,0", 20 + 56) == 8
  expect find_text(picture, "15.00°C", 20 + 27) == 8
}

test "any spot beyond the thermal view is refused" {
  style = Style { dry_spot, margin: 0, spots: [dry_spot, Point { x: 5, y: -1 }] }
  expect Report.draw(sloping_wall(), style) fails BadStyle.out_of_view(Point { x: 5, y: -1 })
}

test "however spots crowd, each reading can be read whole, and none is drawn beyond the view" (
  picks: List<(u8, u8)>,
) {
  // The view is 120 by 60 pixels from 20,10, and each sample has 10 by 10 of them.
  photo = picture_of(160, 80, (_, _) => gray(170))
  grid = grid_of(12, 6, (x, y) => 37 * x + 501 * y - 1200)
  rig = Rig { photo: square_lens, thermal: Lens { width: 750, height: 750 } }
  survey = survey_of(Scene { photo, grid, rig })
  spots = picks.map(((x, y)) => Point { x: 20 + Int(x) % 120, y: 10 + Int(y) % 60 })
  report = Report.draw(survey, Style { dry_spot, margin: 0, spots })

  expect report.labels.map(label => label.spot) == [dry_spot].list() + spots
  for label in report.labels {
    expect label.reading == 37 * (label.spot.x / 10 - 2) + 501 * (label.spot.y / 10 - 1) - 1200
    expect label.text.words().has("{(F64(label.reading) / 100.0).to_fixed(2)}°C")
    corner = Point { x: label.area.left + 2, y: label.area.top + 2 }
    expect shows_at(report.picture, label.text, corner)
  }

  for point in points_of(photo) {
    expect survey.view().has(point) or report.picture.color_at(point.x, point.y) == gray(170)
  }
}

// A wall of tiles, which warms from 14.20 °C on the left to 18.70 °C on the right. The thermal view
// covers the given share of its height, in thousandths, and leaves a border on the left.
fn large_wall(zoom: Int, height: Extent) -> Survey {
  photo = picture_of(480 * zoom, 360 * zoom, (x, y) => gray(u8(150 + (x / 50 + y / 9) % 2 * 15)))
  rig = Rig { photo: square_lens, thermal: Lens { width: 750, height }, offset_right: 100 }
  survey_of(Scene { photo, grid: grid_of(10, 3, (x, _) => 1420 + 50 * x), rig })
}

test "on a large photograph, the stripes, outlines, markers and labels all grow" {
  zoom = each(2, 3)
  survey = large_wall(zoom, 50)
  style = Style {
    dry_spot: Point { x: 340 * zoom, y: 180 * zoom },
    margin: 0,
    spots: [Point { x: 110 * zoom, y: 172 * zoom }, Point { x: 112 * zoom, y: 186 * zoom }],
  }

  report = Report.draw(survey, style)
  expect report.labels.map(label => label.text)
    == ["DRY 17.20°C", "14.20°C AT {110 * zoom},{172 * zoom}", "14.20°C"]

  for label in report.labels {
    corner = Point { x: label.area.left + 2 * zoom, y: label.area.top + 2 * zoom }
    expect shows_at(report.picture, label.text, corner, zoom)
  }

  ramp = Ramp.new(:iron, report.scale)
  for y in 165 * zoom..195 * zoom {
    for x in 0..survey.photo.width {
      point = Point { x, y }
      if report.labels.any(label => label.area.has(point)) { continue }
      expect report.picture.color_at(x, y) == plain.pixel(survey, style, ramp, zoom, point)
    }
  }
}

test "on a large photograph, each number of the scale is below its own color" {
  zoom = each(1, 2, 3)
  scale = Scale { coldest: 1400, warmest: 1900 }
  style = Style { dry_spot: Point { x: 340 * zoom, y: 180 * zoom }, margin: 150, scale }
  picture = Report.draw(large_wall(zoom, 10), style).picture
  top = 360 * zoom
  expect picture.width == 480 * zoom and picture.height == top + (54 + 11) * zoom

  // Each tick is a white line that hangs from the bar.
  ticks = List
    .filled_by(picture.width, x => x)
    .filter(x => picture.color_at(x, top + 22 * zoom) == gray(255))

  expect ticks.size == 5 * zoom
  ramp = Ramp.new(:iron, scale)
  for i, number in ["14.00°C", "15.25°C", "16.50°C", "17.75°C", "19.00°C"] {
    tick = ticks[i * zoom]
    expect find_text(picture, number, top + 27 * zoom, zoom) is some(left)
      and left <= tick < left + 41 * zoom

    // A dot of the bar spans a little over a hundredth of a degree.
    expect [-1, 0, 1].any(error => {
      ramp.color_of(Temperature(1400 + 125 * i + error)) == picture.color_at(tick, top + 8 * zoom)
    })
  }

  // The bar's lower half has the wall's stripes, at its cold end.
  for x in 0..14 * zoom {
    y = top + 21 * zoom
    stripe = (x + y) / zoom % 7
    expect picture.color_at(8 * zoom + x, y)
      == if stripe < 2 {
        gray(u8(255 * stripe))
      } else {
        picture.color_at(8 * zoom + x, top + 8 * zoom)
      }
  }

  // The key is a hatched swatch, and then the limit.
  expect find_text(picture, "BELOW 15.70°C", top + 40 * zoom, zoom) == 35 * zoom
  for y in top + 40 * zoom..top + 47 * zoom {
    for x in 0..21 * zoom {
      expect picture.color_at(8 * zoom + x, y)
        == gray([u8(0), 255, 128, 128, 128, 128, 128][(x + y) / zoom % 7])
    }
  }
}
