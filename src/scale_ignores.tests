// Checks what the rectangles in `Style.scale_ignores` do to a report, first on a few rooms and then
// on generated scenes.

import random
import ./colors { Scale }
import ./jobs { Job, random_job }
import ./plain_schedule { plain_schedule }
import ./range { Range }
import ./raster { Point, Rect, Temperature }
import ./report { Report }
import ./scenes {
  blank_wall, gray, grid_of, points_of, random_point_in_view, random_scene, rect, shows, survey_of,
}
import ./schedule { ScheduleRequest }
import ./style { Style }
import ./survey { Survey }
import ./walls { schedule_of, wall_grid, wall_of, wall_photo }

const usual_style = Style { dry_spot: Point { x: 600, y: 400 }, margin: 100 }

// These are the pixels of a radiator or a window, and two samples more on each side.
const around_fixture = Rect { left: 384, top: 264, width: 152, height: 112 }
const on_fixture = Point { x: 460, y: 320 }

// A wall at 20 °C, with a leak at 18 °C.
fn room_with(fixture: Int) -> Survey {
  wall_of(wall_grid((x, y) => {
    if 10 <= x <= 14 and 10 <= y <= 14 { return 1800 }
    if 50 <= x <= 64 and 35 <= y <= 44 { fixture } else { 2000 }
  }))
}

fn radiator_room() -> Survey { room_with(6000) }
fn window_room() -> Survey { room_with(500) }

fn degrees(coldest: Temperature, warmest: Temperature) -> Scale {
  Scale { coldest: 100 * coldest, warmest: 100 * warmest }
}

fn ignoring(survey: Survey, scale_ignores: [Rect], usual: Style = usual_style) -> Report {
  Report.draw(survey, Style { ..usual, scale_ignores })
}

fn scale_shows(report: Report, text: Str) -> Bool { shows(report.picture, text, 480 + 27) }

fn are_same(a: Report, b: Report) -> Bool {
  a.picture.rgb == b.picture.rgb
    and a.scale == b.scale
    and a.labels == b.labels
    and a.schedule == b.schedule
}

test "an ignored radiator is drawn just as it is on a chosen scale" {
  survey = radiator_room()
  expect Report.draw(survey, usual_style).scale == degrees(18, 60)

  report = ignoring(survey, [around_fixture])
  expect report.scale == degrees(18, 20)
  expect scale_shows(report, "18.00°C") and not scale_shows(report, "≤18.00°C")
  expect scale_shows(report, "≥20.00°C")
  expect are_same(report, Report.draw(survey, Style { ..usual_style, scale: degrees(18, 20) }))
}

test "the heat that blurs past a rectangle is on the scale" {
  (survey, radiator) = (radiator_room(), rect(400, 280, 120, 80))
  expect ignoring(survey, [radiator]).scale == degrees(18, 39)
  expect survey.range_of_both_outside([radiator])?.warmest == 3813
}

test "a reading is on the scale if any pixel over it is outside the rectangles" {
  expect ignoring(radiator_room(), [rect(401, 264, 135, 112)]).scale == degrees(18, 60)
}

test "rectangles may overlap, be empty or reach beyond the photograph" {
  survey = radiator_room()
  rects = [rect(384, 264, 100, 112), rect(460, 264, 500, 112), rect(100, 100, 0, 50)]
  expect ignoring(survey, rects).scale == degrees(18, 20)
  expect ignoring(survey, rects[..1]).scale == degrees(18, 60)
}

test "ignoring every pixel is the same as ignoring none" {
  survey = radiator_room()
  expect are_same(ignoring(survey, [rect(-10, -10, 700, 500)]), Report.draw(survey, usual_style))
}

test "with a chosen scale, the rectangles do nothing" {
  (survey, chosen) = (radiator_room(), Style { ..usual_style, scale: degrees(10, 30) })
  expect are_same(ignoring(survey, [around_fixture], chosen), Report.draw(survey, chosen))
}

test "an ignored window is beyond the scale's cold end, and is hatched as before" {
  survey = window_room()
  (usual, report) = (Report.draw(survey, usual_style), ignoring(survey, [around_fixture]))
  expect usual.scale == degrees(5, 20) and report.scale == degrees(18, 20)
  expect scale_shows(report, "≤18.00°C")
  expect scale_shows(report, "20.00°C") and not scale_shows(report, "≥20.00°C")

  expect report.picture.color_at(450, 320) == gray(0)
  for y in around_fixture.top..around_fixture.bottom() {
    for x in around_fixture.left..around_fixture.right() {
      for ink in [gray(0), gray(255)] {
        expect (report.picture.color_at(x, y) == ink) == (usual.picture.color_at(x, y) == ink)
      }
    }
  }
}

fn with_schedule(left_out: [Rect] = [], smallest_area: Size = 0) -> Style {
  Style { ..usual_style, schedule: ScheduleRequest { smallest_area, left_out } }
}

test "a schedule has the same lines, whether or not the radiator is ignored" {
  (survey, scheduled) = (radiator_room(), with_schedule([rect(100, 100, 1, 1)]))
  (usual, report) = (Report.draw(survey, scheduled), ignoring(survey, [around_fixture], scheduled))
  expect usual.scale == degrees(18, 60) and report.scale == degrees(18, 20)
  expect schedule_of(report) == schedule_of(usual)
  expect schedule_of(report).lines()
    == ["P1 ≥0.039m² 200×200mm 18.00°C", "TOTAL ≥0.039m²", "LEFT OUT 0.001m²"]
}

test "a rectangle may be as far off, or as large, as its numbers allow" {
  survey = radiator_room()
  (least, most, long) = (Int.min_value(), Int.max_value(), 1 << 56)
  far = [rect(most, 0, long, 9), rect(0, most, 9, long), rect(least, least, long, long)]
  expect ignoring(survey, far).scale == degrees(18, 60)
  expect ignoring(survey, [rect(384, 264, long, long)]).scale == degrees(18, 20)
}

test "a spot that's labeled in an ignored rectangle is still on the scale" {
  labeled = each(
    Style { ..usual_style, spots: [on_fixture] },
    Style { ..usual_style, dry_spot: on_fixture },
  )
  expect ignoring(radiator_room(), [around_fixture], labeled).scale == degrees(18, 60)
  expect ignoring(window_room(), [around_fixture], labeled).scale == degrees(5, 20)
}

test "a label widens the scale only as far as its own reading" {
  leak = rect(64, 64, 72, 72)
  labeled = Style { ..usual_style, spots: [Point { x: 100, y: 100 }] }
  expect ignoring(radiator_room(), [around_fixture, leak]).scale == degrees(20, 21)
  expect ignoring(radiator_room(), [around_fixture, leak], labeled).scale == degrees(18, 20)
}

test "a patch that's listed in an ignored rectangle is still on the scale" {
  report = ignoring(window_room(), [around_fixture], with_schedule())
  expect report.labels[1].text == "P1 5.00°C" and report.scale == degrees(5, 20)
  expect schedule_of(report).lines()[0] == "P1 0.301m² 660×460mm 5.00°C"
}

test "leaving out an ignored window, or its coldest part, takes its label's reading off the scale" {
  survey = wall_of(wall_grid((x, y) => {
    if 50 <= x <= 64 and 35 <= y <= 44 {
      if x < 55 { 500 } else { 1000 }
    } else {
      2000
    }
  }))

  (left_out, scale): (List<Rect>, Scale) = each(
    ([], degrees(5, 20)),
    ([rect(384, 264, 70, 112)], degrees(10, 20)),
    ([around_fixture], degrees(20, 21)),
  )

  expect ignoring(survey, [around_fixture], with_schedule(left_out)).scale == scale
}

test "damp under a warm reading isn't listed by itself, and doesn't widen the scale" {
  // A dark pipe hides in one column of samples, whose other pixels are drawn as cold as the leak.
  photo = wall_photo((x, _) => if 404 <= x < 408 { 0 } else { 255 })
  grid = wall_grid((x, y) => {
    if x == 50 { 2300 } else if 40 <= x < 50 and 35 <= y <= 44 { 0 } else { 2000 }
  })

  survey = wall_of(grid, photo)
  (pipe, leak) = (rect(376, 0, 64, 480), rect(0, 0, 400, 480))
  alone = ignoring(survey, [pipe], with_schedule([leak]))
  expect schedule_of(alone).unlisted_count == 1 and alone.labels.size == 1
  expect alone.scale == degrees(0, 20)
  expect ignoring(survey, [pipe], with_schedule()).scale == degrees(0, 20)
  expect ignoring(survey, [pipe], with_schedule(smallest_area: 100)).scale == degrees(0, 20)
}

test "an ignored window that's too small to list stays off the scale" {
  survey = window_room()
  usual = schedule_of(Report.draw(survey, with_schedule()))

  // Each pixel is a quarter of a square centimeter.
  area = usual.patches[0].pixels / 4
  expect ignoring(survey, [around_fixture], with_schedule([], area)).scale == degrees(5, 20)
  expect ignoring(survey, [around_fixture], with_schedule([], area + 1)).scale == degrees(18, 20)
}

test "a schedule doesn't bring back an ignored radiator that's beside a leak" {
  photo = wall_photo((x, y) => if 404 <= x < 520 and 280 <= y < 360 { 240 } else { 180 })
  grid = wall_grid((x, y) => match (x, y) {
    (40..=49, 35..=44) => 1800
    (50, 35..=44) => 3900
    (51..=64, 35..=44) => 6000
    else => 2000
  })

  (survey, radiator) = (wall_of(grid, photo), rect(376, 256, 168, 128))
  usual = each(usual_style, with_schedule(), with_schedule(smallest_area: 50))
  expect ignoring(survey, [radiator], usual).scale == degrees(18, 20)

  labeled = Style { ..usual, spots: [Point { x: 450, y: 300 }] }
  expect ignoring(survey, [radiator], labeled).scale == degrees(18, 60)
}

test "a window that's both ignored and left out is off the scale" {
  report = ignoring(window_room(), [around_fixture], with_schedule([around_fixture]))
  expect report.scale == degrees(18, 20)
  expect schedule_of(report).lines()
    == ["P1 0.039m² 200×200mm 18.00°C", "TOTAL 0.039m²", "LEFT OUT 0.301m²"]
}

// They may overlap, be empty, reach beyond the photograph or cover all of it.
fn random_rects(survey: Survey, edit rng: random.Rng) -> List<Rect> {
  (width, height) = (survey.photo.width + 8, survey.photo.height + 8)
  List.filled_by(rng.below(5), _ => {
    if rng.below(20) == 0 { return rect(-4, -4, width, height) }
    rect(rng.below(width) - 8, rng.below(height) - 8, rng.below(width), rng.below(height))
  })
}

// What's drawn and read at each pixel that's in view, and in none of the rectangles.
fn shown_outside(survey: Survey, rects: [Rect]) -> List<Temperature> {
  points = points_of(survey.photo).filter(point => not rects.any(area => area.has(point)))
  points.filter_map(point => survey.estimate_at(point))
    + points.filter_map(point => survey.reading_at(point))
}

test "the range outside some rectangles is that of the pixels there" (seed: u32) {
  var rng = random.new(seed)
  survey = survey_of(random_scene(seed))
  rects = random_rects(survey, edit rng)
  shown = shown_outside(survey, rects)
  range = survey.range_of_both_outside(rects)
  expect range?.coldest == shown.min() and range?.warmest == shown.max()
}

test "one pixel outside is enough, at either end of a temperature's range" {
  reading: Temperature = each(-32_768, 32_767)
  survey = blank_wall(3, 1, grid_of(1, 1, (_, _) => reading))
  expect survey.range_of_both_outside([rect(0, 0, 1, 1), rect(2, 0, 1, 1)]) == Range.at(reading)
  expect survey.range_of_both_outside([rect(0, 0, 2, 1), rect(2, 0, 1, 1)]) is none
}

// Many of these ignore all but a strip or a corner of the view, and so most labels and damp.
fn ignoring_job(seed: u32) -> Job {
  var rng = random.new(seed)
  job = random_job(seed)
  view = job.survey.view()
  scale_ignores = random_rects(job.survey, edit rng)
    + List.filled(rng.below(2), Rect { ..view, left: view.left + 2 })
    + [Rect { ..view, top: view.top + 2, width: rng.below(2) * view.width }].list()

  spots = List.filled_by(rng.below(2), _ => random_point_in_view(job.survey, edit rng))
  schedule = if rng.below(4) == 0 { none } else { job.style.schedule }
  Job { ..job, style: Style { ..job.style, scale_ignores, spots, schedule } }
}

// A slow, plain version of the fitted scale, written from NOTES.md.
fn plain_scale(job: Job) -> Scale {
  patches = if job.style.schedule is none { [] } else { plain_schedule(job).patches }
  outside = shown_outside(job.survey, job.style.scale_ignores)
  held = (if outside.is_empty() { shown_outside(job.survey, []) } else { outside })
    + ([job.style.dry_spot].list() + job.style.spots).filter_map(at => job.survey.reading_at(at))
    + patches.map(patch => patch.reading)

  sorted = held.sorted()
  Scale.around(sorted[0], sorted[sorted.size - 1])
}

test "whatever is ignored, the scale is the plain version's" (seed: u32) {
  job = ignoring_job(seed)
  expect Report.draw(job.survey, job.style).scale == plain_scale(job)
}

test "in the generated jobs, rectangles narrow the scale, and patches widen its cold end" {
  scales = List.filled_by(200, seed => {
    job = ignoring_job(u32(seed))
    unscheduled = Style { ..job.style, schedule: none }
    (
      Report.draw(job.survey, Style { ..job.style, scale_ignores: [] }).scale,
      Report.draw(job.survey, job.style).scale,
      Report.draw(job.survey, unscheduled).scale,
    )
  })

  expect scales.any(((usual, fitted, _)) => fitted != usual)
  expect scales.any(((_, fitted, unscheduled)) => fitted.coldest < unscheduled.coldest)
}

test "whatever is ignored or left out, a schedule changes the scale only by its labels" (
  seed: u32,
) {
  var rng = random.new(seed ^ 1)
  job = ignoring_job(seed)
  smallest_area = job.style.schedule?.smallest_area else 0
  for left_out in [[], random_rects(job.survey, edit rng)] {
    schedule = ScheduleRequest { smallest_area, left_out }
    drawn = Report.draw(job.survey, Style { ..job.style, schedule })
    spots = drawn.labels[1..].map(label => label.spot)
    expect drawn.scale
      == Report.draw(job.survey, Style { ..job.style, spots, schedule: none }).scale
    expect drawn.labels.all(label => drawn.scale.coldest <= label.reading <= drawn.scale.warmest)
  }
}

test "ignoring changes nothing that choosing the same scale wouldn't" (seed: u32) {
  job = ignoring_job(seed)
  fitted = Report.draw(job.survey, job.style)
  chosen = Report.draw(job.survey, Style { ..job.style, scale: fitted.scale, scale_ignores: [] })
  expect fitted.picture.rgb == chosen.picture.rgb
  expect fitted.labels == chosen.labels and fitted.schedule == chosen.schedule
}

test "no rectangle is refused" (scale_ignores: List<Rect>) {
  survey = blank_wall(8, 8, grid_of(4, 4, (x, y) => 1000 * x - 700 * y))
  _ = Report.draw(survey, Style { dry_spot: Point { x: 0, y: 0 }, margin: 0, scale_ignores })
}
