import ./colors { Palette, Scale }
import ./raster { Picture }
import ./scenes { points_of, random_scene, survey_of }

fn painted(survey: Survey, ramp: Ramp) -> Picture {
  var rgb = List.filled(survey.photo.rgb.size, u8(0))
  paint(survey, ramp, edit rgb, 3 * survey.photo.width)
  Picture.new(survey.photo.width, survey.photo.height, rgb) catch e { panic("{e}") }
}

test "each pixel in view has its temperature's color" (seed: u32, palette: Palette) {
  survey = survey_of(random_scene(seed))
  ramp = Ramp.new(palette, Scale { coldest: -100, warmest: 2000 })
  picture = painted(survey, ramp)
  for point in points_of(picture) {
    temperature = survey.estimate_at(point) else continue
    expect picture.color_at(point.x, point.y) == ramp.color_of(temperature)
  }
}
