// Checks the scale that a report gets when none is chosen.

import random
import ./alignment { Lens, Rig }
import ./jobs { Job, random_job }
import ./plain_schedule { plain_schedule }
import ./raster { Temperature }
import ./report { Report, Style }
import ./scenes {
  Scene, blank_wall, grid_of, points_of, random_point_in_view, random_scene, rect, shows, survey_of,
}
import ./schedule { ScheduleRequest }
import ./walls { lone_sample, usual_rig, wall_grid, wall_of }

const style = Style { dry_spot: Point { x: 600, y: 400 }, margin: 150 }
const lone_spot = Point { x: 244, y: 244 }

test "a fitted scale holds a lone reading, whether or not it's labeled" {
  (reading, text, scale) = each(
    (1700, "17.00°C", Scale { coldest: 1700, warmest: 2000 }),
    (2300, "23.00°C", Scale { coldest: 2000, warmest: 2300 }),
  )

  survey = wall_of(lone_sample(reading))
  labeled = Report.draw(survey, Style { ..style, spots: [lone_spot] })
  expect labeled.labels[1].text == text and labeled.scale == scale
  expect Report.draw(survey, style).scale == scale
}

test "a reading that's far outside the photograph doesn't widen a fitted scale" {
  rig = Rig { ..usual_rig, thermal: Lens { width: 2560, height: 1920 } }
  survey = wall_of(wall_grid((x, _) => if x == 0 { 500 } else { 2000 }), rig: rig)
  expect Report.draw(survey, style).scale == Scale { coldest: 2000, warmest: 2100 }
}

test "a chosen scale's ends are marked for the colors that are drawn, and not for a lone reading" {
  scale = Scale { coldest: 1800, warmest: 2200 }
  picture = Report.draw(wall_of(lone_sample(each(1700, 2300))), Style { ..style, scale }).picture
  expect shows(picture, "18.00°C", 480 + 27) and not shows(picture, "≤18.00°C", 480 + 27)
  expect shows(picture, "22.00°C", 480 + 27) and not shows(picture, "≥22.00°C", 480 + 27)
}

// The grid may go beyond the photograph, or be so fine that some samples are under no pixel.
test "a fitted scale is the narrowest that holds what's drawn and read at each pixel" (seed: u32) {
  var rng = random.new(seed)
  scene = random_scene(seed)

  // Each outlier is likely to be the only sample that reaches its degree.
  grid = grid_of(1 + rng.below(30), 1 + rng.below(30), (_, _) => {
    if rng.below(20) == 0 { rng.below(8000) - 4000 } else { 0 }
  })

  survey = survey_of(Scene { ..scene, grid })
  in_view = points_of(survey.photo).filter(point => survey.view().has(point))
  shown = in_view.filter_map(point => survey.estimate_at(point))
    + in_view.filter_map(point => survey.reading_at(point))

  scale = Report.draw(survey, Style { ..style, dry_spot: in_view[rng.below(in_view.size)] }).scale
  expect scale.coldest % 100 == 0 and scale.warmest % 100 == 0
  expect shown.all(temperature => scale.coldest <= temperature <= scale.warmest)
  expect shown.any(temperature => temperature < scale.coldest + 100)
  expect shown.any(temperature => temperature > scale.warmest - 100)
    or (scale.warmest == scale.coldest + 100 and shown.all(other => other == scale.coldest))
}

// They may overlap, be empty, reach beyond the photograph or cover all of it.
fn random_rects(survey: Survey, edit rng: random.Rng) -> List<Rect> {
  (width, height) = (survey.photo.width + 8, survey.photo.height + 8)
  List.filled_by(rng.below(5), _ => {
    if rng.below(20) == 0 { return rect(-4, -4, width, height) }
    rect(rng.below(width) - 8, rng.below(height) - 8, rng.below(width), rng.below(height))
  })
}

// What's drawn and read at each pixel that's in view, and in none of the rectangles.
fn shown_outside(survey: Survey, rects: [Rect]) -> List<Temperature> {
  points = points_of(survey.photo).filter(point => not rects.any(area => area.has(point)))
  points.filter_map(point => survey.estimate_at(point))
    + points.filter_map(point => survey.reading_at(point))
}

test "the range outside some rectangles is that of the pixels there" (seed: u32) {
  var rng = random.new(seed)
  survey = survey_of(random_scene(seed))
  rects = random_rects(survey, edit rng)
  shown = shown_outside(survey, rects)
  range = survey.range_of_both_outside(rects)
  expect range?.coldest == shown.min() and range?.warmest == shown.max()
}

test "one pixel outside is enough, at either end of a temperature's range" {
  reading: Temperature = each(-32_768, 32_767)
  survey = blank_wall(3, 1, grid_of(1, 1, (_, _) => reading))
  expect survey.range_of_both_outside([rect(0, 0, 1, 1), rect(2, 0, 1, 1)]) == Range.at(reading)
  expect survey.range_of_both_outside([rect(0, 0, 2, 1), rect(2, 0, 1, 1)]) is none
}

// Many of these ignore all but a strip or a corner of the view, and so most labels and damp.
fn ignoring_job(seed: u32) -> Job {
  var rng = random.new(seed)
  job = random_job(seed)
  view = job.survey.view()
  scale_ignores = random_rects(job.survey, edit rng)
    + List.filled(rng.below(2), Rect { ..view, left: view.left + 2 })
    + [Rect { ..view, top: view.top + 2, width: rng.below(2) * view.width }].list()

  spots = List.filled_by(rng.below(2), _ => random_point_in_view(job.survey, edit rng))
  schedule = if rng.below(4) == 0 { none } else { job.style.schedule }
  Job { ..job, style: Style { ..job.style, scale_ignores, spots, schedule } }
}

// A slow, plain version of the fitted scale, written from NOTES.md.
fn plain_scale(job: Job) -> Scale {
  patches = if job.style.schedule is none { [] } else { plain_schedule(job).patches }
  outside = shown_outside(job.survey, job.style.scale_ignores)
  held = (if outside.is_empty() { shown_outside(job.survey, []) } else { outside })
    + ([job.style.dry_spot].list() + job.style.spots).filter_map(at => job.survey.reading_at(at))
    + patches.map(patch => patch.reading)

  sorted = held.sorted()
  Scale.around(sorted[0], sorted[sorted.size - 1])
}

test "whatever is ignored, the scale is the plain version's" (seed: u32) {
  job = ignoring_job(seed)
  expect Report.draw(job.survey, job.style).scale == plain_scale(job)
}

test "in the generated jobs, rectangles narrow the scale, and patches widen its cold end" {
  scales = List.filled_by(200, seed => {
    job = ignoring_job(u32(seed))
    unscheduled = Style { ..job.style, schedule: none }
    (
      Report.draw(job.survey, Style { ..job.style, scale_ignores: [] }).scale,
      Report.draw(job.survey, job.style).scale,
      Report.draw(job.survey, unscheduled).scale,
    )
  })

  expect scales.any(((usual, fitted, _)) => fitted != usual)
  expect scales.any(((_, fitted, unscheduled)) => fitted.coldest < unscheduled.coldest)
}

test "whatever is ignored or left out, a schedule changes the scale only by its labels" (
  seed: u32,
) {
  var rng = random.new(seed ^ 1)
  job = ignoring_job(seed)
  smallest_area = job.style.schedule?.smallest_area else 0
  for left_out in [[], random_rects(job.survey, edit rng)] {
    schedule = ScheduleRequest { smallest_area, left_out }
    drawn = Report.draw(job.survey, Style { ..job.style, schedule })
    spots = drawn.labels[1..].map(label => label.spot)
    expect drawn.scale
      == Report.draw(job.survey, Style { ..job.style, spots, schedule: none }).scale
    expect drawn.labels.all(label => drawn.scale.coldest <= label.reading <= drawn.scale.warmest)
  }
}

test "ignoring changes nothing that choosing the same scale wouldn't" (seed: u32) {
  job = ignoring_job(seed)
  fitted = Report.draw(job.survey, job.style)
  chosen = Report.draw(job.survey, Style { ..job.style, scale: fitted.scale, scale_ignores: [] })
  expect fitted.picture.rgb == chosen.picture.rgb
  expect fitted.labels == chosen.labels and fitted.schedule == chosen.schedule
}

test "no rectangle is refused" (scale_ignores: List<Rect>) {
  survey = blank_wall(8, 8, grid_of(4, 4, (x, y) => 1000 * x - 700 * y))
  _ = Report.draw(survey, Style { dry_spot: Point { x: 0, y: 0 }, margin: 0, scale_ignores })
}
