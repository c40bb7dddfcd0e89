// Checks the scale that's fitted to the whole view. scale_ignores.tests adds rectangles to ignore.

import random
import ./alignment { Lens, Rig }
import ./report { Report }
import ./scenes { Scene, grid_of, points_of, random_scene, shows, survey_of }
import ./style { Style }
import ./walls { lone_sample, usual_rig, wall_grid, wall_of }

const usual_style = Style { dry_spot: Point { x: 600, y: 400 }, margin: 150 }
const lone_spot = Point { x: 244, y: 244 }

test "a fitted scale holds a lone reading, whether or not it's labeled" {
  (reading, text, scale) = each(
    (1700, "17.00°C", Scale { coldest: 1700, warmest: 2000 }),
    (2300, "23.00°C", Scale { coldest: 2000, warmest: 2300 }),
  )

  survey = wall_of(lone_sample(reading))
  labeled = Report.draw(survey, Style { ..usual_style, spots: [lone_spot] })
  expect labeled.labels[1].text == text and labeled.scale == scale
  expect Report.draw(survey, usual_style).scale == scale
}

test "a reading that's far outside the photograph doesn't widen a fitted scale" {
  rig = Rig { ..usual_rig, thermal: Lens { width: 2560, height: 1920 } }
  survey = wall_of(wall_grid((x, _) => if x == 0 { 500 } else { 2000 }), rig: rig)
  expect Report.draw(survey, usual_style).scale == Scale { coldest: 2000, warmest: 2100 }
}

test "a chosen scale's ends are marked for the colors that are drawn, and not for a lone reading" {
  scale = Scale { coldest: 1800, warmest: 2200 }
  picture =
    Report.draw(wall_of(lone_sample(each(1700, 2300))), Style { ..usual_style, scale }).picture
  expect shows(picture, "18.00°C", 480 + 27) and not shows(picture, "≤18.00°C", 480 + 27)
  expect shows(picture, "22.00°C", 480 + 27) and not shows(picture, "≥22.00°C", 480 + 27)
}

// The grid may go beyond the photograph, or be so fine that some samples are under no pixel.
test "a fitted scale is the narrowest that holds what's drawn and read at each pixel" (seed: u32) {
  var rng = random.new(seed)
  scene = random_scene(seed)

  // Each outlier is likely to be the only sample that reaches its degree.
  grid = grid_of(1 + rng.below(30), 1 + rng.below(30), (_, _) => {
    if rng.below(20) == 0 { rng.below(8000) - 4000 } else { 0 }
  })

  survey = survey_of(Scene { ..scene, grid })
  in_view = points_of(survey.photo).filter(point => survey.view().has(point))
  shown = in_view.filter_map(point => survey.estimate_at(point))
    + in_view.filter_map(point => survey.reading_at(point))

  scale =
    Report.draw(survey, Style { ..usual_style, dry_spot: in_view[rng.below(in_view.size)] }).scale
  expect scale.coldest % 100 == 0 and scale.warmest % 100 == 0
  expect shown.all(temperature => scale.coldest <= temperature <= scale.warmest)
  expect shown.any(temperature => temperature < scale.coldest + 100)
  expect shown.any(temperature => temperature > scale.warmest - 100)
    or (scale.warmest == scale.coldest + 100 and shown.all(other => other == scale.coldest))
}
