import ./colors { Palette, Scale }
import ./plain
import ./raster { Picture }
import ./scenes {
  Scene, gray, grid_of, matched_rig, picture_of, points_of, random_scene, survey_of,
}

fn picture_after(survey: Survey, brush: Brush) -> Picture {
  var rgb = List.filled(survey.photo.rgb.size, u8(0))
  paint(survey, brush, edit rgb, 3 * survey.photo.width)
  Picture.new(survey.photo.width, survey.photo.height, rgb) catch e { panic("{e}") }
}

test "without outlines or hatching, each pixel in view has its temperature's color" (
  seed: u32,
  palette: Palette,
) {
  survey = survey_of(random_scene(seed))
  ramp = Ramp.new(palette, Scale { coldest: -100, warmest: 2000 })
  picture = picture_after(survey, Brush { ramp, outlines: 0, dry: -32_768, margin: 0, zoom: 1 })
  for point in points_of(picture) {
    temperature = survey.estimate_at(point) else continue
    expect picture.color_at(point.x, point.y) == ramp.color_of(temperature)
  }
}

test "an outline shows on a wall that's all one temperature, and changes nothing else" {
  photo = picture_of(8, 1, (x, _) => gray(if x < 4 { 100 } else { 130 }))
  survey = survey_of(Scene { photo, grid: grid_of(2, 1, (_, _) => 0), rig: matched_rig })
  ramp = Ramp.new(:gray, Scale { coldest: -100, warmest: 100 })
  picture = picture_after(survey, Brush { ramp, outlines: 100, dry: -32_768, margin: 0, zoom: 1 })
  expect List.filled_by(8, x => picture.color_at(x, 0).red)
    == [127, 127, 127, 91, 163, 127, 127, 127]
}

test "stripes and borders cover just what's cold enough, under any palette and scale" (
  seed: u32,
  palette: Palette,
  outlines: Depth,
  coldest: i8,
  margin: u8,
) {
  survey = survey_of(random_scene(seed))
  dry = survey.grid.readings[Int(seed) % survey.grid.readings.size]
  ramp = Ramp.new(palette, Scale { coldest, warmest: 1700 })
  zoom = each(1, 2, 5)
  brush = Brush { ramp, outlines, dry, margin, zoom }
  hatched = picture_after(survey, brush)
  bare = picture_after(survey, Brush { ..brush, dry: -32_768 })
  for point in points_of(hatched) {
    ink = plain.ink(survey, Int(dry) - margin, zoom, point)
    expect hatched.color_at(point.x, point.y) == (ink else bare.color_at(point.x, point.y))
  }
}
