import ./scenes {
  Scene, gray, grid_of, matched_rig, picture_of, points_of, random_scene, survey_of,
}

fn corner_of(survey: Survey) -> Point { Point { x: survey.view().left, y: survey.view().top } }

test "beyond the thermal view, the photograph is left as it was" (seed: u32, palette: Palette) {
  survey = survey_of(random_scene(seed))
  picture = Report.draw(survey, Style { dry_spot: corner_of(survey), palette }).picture
  for point in points_of(survey.photo) {
    if survey.reading_at(point) is none {
      expect picture.color_at(point.x, point.y) == survey.photo.color_at(point.x, point.y)
    }
  }
}

// A blank wall, which warms from 14.20 °C on the left to 18.70 °C on the right.
fn sloping_wall() -> Survey {
  photo = picture_of(200, 60, (_, _) => gray(170))
  survey_of(Scene { photo, grid: grid_of(10, 3, (x, _) => 1420 + 50 * x), rig: matched_rig })
}

// Where that wall reads 17.20 °C.
const dry_spot = Point { x: 130, y: 30 }

test "the scale is fitted to the picture, unless one is given" {
  survey = sloping_wall()
  expect Report.draw(survey, Style { dry_spot }).scale == Scale { coldest: 1400, warmest: 1900 }
  scale = Scale { coldest: 1500, warmest: 1600 }
  expect Report.draw(survey, Style { dry_spot, scale }).scale == scale
}

test "a scale that's empty or backward is refused" {
  scale = Scale { coldest: 1500, warmest: each(1500, 1499) }
  expect Report.draw(sloping_wall(), Style { dry_spot, scale }) fails BadStyle.empty_scale
}

test "a dry spot beyond the thermal view is refused" {
  style = Style { dry_spot: Point { x: 200, y: 30 } }
  expect Report.draw(sloping_wall(), style) fails BadStyle.out_of_view(Point { x: 200, y: 30 })
}
