// Checks the scale that a report gets when none is chosen.

import ./alignment { Lens, Rig }
import ./colors { Scale }
import ./raster { Point }
import ./report { Report, Style }
import ./scenes { Scene, blank_wall, gray, grid_of, picture_of, shows, square_lens, survey_of }
import ./survey { Survey }

const style = Style { dry_spot: Point { x: 600, y: 400 }, margin: 150 }
const lone_spot = Point { x: 244, y: 244 }

// A wall at 20 °C, but for the sample under that spot.
fn wall_with_lone(reading: Int) -> Survey {
  blank_wall(640, 480, grid_of(80, 60, (x, y) => if x == 30 and y == 30 { reading } else { 2000 }))
}

test "a fitted scale holds a lone reading, whether or not it's labeled" {
  (reading, text, scale) = each(
    (1700, "17.00°C", Scale { coldest: 1700, warmest: 2000 }),
    (2300, "23.00°C", Scale { coldest: 2000, warmest: 2300 }),
  )

  survey = wall_with_lone(reading)
  labeled = Report.draw(survey, Style { ..style, spots: [lone_spot] })
  expect labeled.labels[1].text == text and labeled.scale == scale
  expect Report.draw(survey, style).scale == scale
}

test "a reading that's far outside the photograph doesn't widen a fitted scale" {
  survey = survey_of(Scene {
    photo: picture_of(640, 480, (_, _) => gray(128)),
    grid: grid_of(80, 60, (x, _) => if x == 0 { 500 } else { 2000 }),
    rig: Rig { photo: square_lens, thermal: Lens { width: 2000, height: 2000 } },
  })

  expect Report.draw(survey, style).scale == Scale { coldest: 2000, warmest: 2100 }
}

test "a chosen scale's ends are marked for the colors that are drawn, and not for a lone reading" {
  scale = Scale { coldest: 1800, warmest: 2200 }
  picture = Report.draw(wall_with_lone(each(1700, 2300)), Style { ..style, scale }).picture
  expect shows(picture, "18.00°C", 480 + 27) and not shows(picture, "≤18.00°C", 480 + 27)
  expect shows(picture, "22.00°C", 480 + 27) and not shows(picture, "≥22.00°C", 480 + 27)
}
