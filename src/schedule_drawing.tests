// Checks what a schedule adds to a report's picture: its labels, its lines and its frames.

import ./alignment { Lens, Rig }
import ./colors { Ramp }
import ./jobs { random_job }
import ./plain
import ./raster { Point, Rect }
import ./report { Report }
import ./scenes { gray, grid_of, picture_of, points_of, rect, shows_at, square_lens }
import ./schedule { ScheduleRequest }
import ./style { Style }
import ./survey { Survey }
import ./walls {
  all_dry, blank_photo, cold_strip, schedule_of, scheduled, two_blocks, unscheduled, wall_of,
}

fn label_texts(report: Report) -> List<Text> { report.labels.map(label => label.text) }

test "each listed patch gets a marker and a label" {
  report = scheduled(wall_of(two_blocks()), smallest_area: each(0, 386))
  expect label_texts(report) == ["DRY 20.00°C", "P1 15.00°C", "P2 16.00°C"]
  for step in -4..=4 { expect report.picture.color_at(90 + step, 90) == gray(255) }
}

test "a patch that isn't listed has no marker or label, and is still hatched" {
  survey = wall_of(two_blocks())
  report = scheduled(survey, smallest_area: 387)
  expect label_texts(report) == ["DRY 20.00°C", "P1 15.00°C"]

  usual = Report.draw(survey, unscheduled).picture
  for y in 70..130 { expect report.picture.row(y) == usual.row(y) }
}

test "the patches' labels follow the caller's, and may move one" {
  survey = wall_of(two_blocks())

  // All of this spot's places cover damp, so only a marker can move its label.
  style = Style { ..unscheduled, spots: [Point { x: 340, y: 283 }] }
  report = Report.draw(survey, Style { ..style, schedule: ScheduleRequest { smallest_area: 0 } })
  expect label_texts(report) == ["DRY 20.00°C", "16.00°C", "P1 15.00°C", "P2 16.00°C"]
  expect Report.draw(survey, style).labels[1].area.left > 340
    and report.labels[1].area.right() < 340
}

test "on a dry wall, the photograph's part of the report is as it is with no schedule" {
  survey = wall_of(all_dry())
  size = 3 * 640 * 480
  expect scheduled(survey).picture.rgb[..size]
    == Report.draw(survey, unscheduled).picture.rgb[..size]
}

test "however patches crowd, each label can be read whole" (seed: u32) {
  job = random_job(seed)
  report = Report.draw(job.survey, job.style)
  patches = schedule_of(report).patches
  expect report.labels.size == 1 + patches.size
  for i, patch in patches {
    label = report.labels[i + 1]
    expect label.spot == patch.spot and job.survey.reading_at(patch.spot) == label.reading
    expect label.text.starts_with("P{i + 1} {(F64(patch.reading) / 100.0).to_fixed(2)}°C")
  }

  for label in report.labels {
    expect shows_at(report.picture, label.text, Point {
      x: label.area.left + 2,
      y: label.area.top + 2,
    })
  }
}

// Whether the picture ends with those rows of text.
fn ends_with(report: Report, rows: [Text], zoom: Int = 1) -> Bool {
  top = report.picture.height - 11 * zoom * rows.size
  List.filled_by(rows.size, i => i).all(i => {
    shows_at(report.picture, rows[i], Point { x: 8 * zoom, y: top + (11 * i + 2) * zoom }, zoom)
  })
}

test "the lines are written below the scale, and grow with the photograph" {
  (width, zoom) = each((640, 1), (960, 2))
  survey = wall_of(two_blocks(), blank_photo(width))
  report = scheduled(survey, [rect(0, 0, 100, 200)])
  lines = schedule_of(report).lines()
  expect ends_with(report, lines, zoom)
  expect report.picture.height == survey.photo.height + (54 + 11 * lines.size) * zoom
}

test "a line that's too long goes on below, after the labels that are listed" {
  lens = Lens { width: 100_000, height: 100_000 }
  grid = grid_of(2, 1, (x, _) => if x == 0 { -32_768 } else { 32_767 })
  photo = picture_of(2, 1, (x, _) => gray(u8(255 * x)))
  survey = Survey.new(photo, grid, Rig { photo: lens, thermal: lens }, 1_000_000)
  style = Style {
    dry_spot: Point { x: 1, y: 0 },
    margin: 30_000,
    schedule: ScheduleRequest { smallest_area: 0 },
  }

  report = Report.draw(survey, style)
  expect schedule_of(report).lines()[0] == "P1 ≥5000000000.000m² 50000000×100000000mm -327.68°C"
  expect ends_with(report, [
    "DRY 327.67°C AT 1,0",
    "P1 -327.68°C AT 0,0",
    "P1 ≥5000000000.000m²",
    "  50000000×100000000mm -327.68°C",
    "TOTAL ≥5000000000.000m²",
  ])
}

test "however many labels are listed, every line can be read below them" (seed: u32) {
  job = random_job(seed)
  report = Report.draw(job.survey, job.style)
  expect ends_with(report, schedule_of(report).lines())
}

test "every pixel of the photograph is drawn as the plain version draws it" (seed: u32) {
  job = random_job(seed)
  report = Report.draw(job.survey, job.style)
  expect report.scale == Report.draw(job.survey, Style { ..job.style, schedule: none }).scale

  marked = Style { ..job.style, spots: schedule_of(report).patches.map(patch => patch.spot) }
  ramp = Ramp.new(:iron, report.scale)
  for point in points_of(job.survey.photo) {
    if report.labels.any(label => label.area.has(point)) { continue }
    expect report.picture.color_at(point.x, point.y)
      == plain.pixel(job.survey, marked, ramp, 1, point)
  }
}

test "a rectangle that's left out has a frame, and is still hatched inside it" {
  survey = wall_of(cold_strip())
  picture = scheduled(survey, [rect(-50, 100, 300, 100), rect(0, 150, 80, 50)]).picture
  expect picture.color_at(249, 130) == gray(0) and picture.color_at(248, 130) == gray(255)

  // The first one's left side is beyond the photograph, so it has none there.
  usual = Report.draw(survey, unscheduled).picture
  for y in 102..150 { expect picture.row(y)[..3 * 248] == usual.row(y)[..3 * 248] }
}

test "a frame grows with the photograph, and markers and labels go on top of it" {
  survey = wall_of(all_dry(), blank_photo(1440))
  left_out = [rect(590, 398, 100, 30), rect(560, 380, 2, 40), rect(500, 390, 70, 10)]
  style = Style { ..unscheduled, schedule: ScheduleRequest { smallest_area: 0, left_out } }
  report = Report.draw(survey, style)
  area = report.labels[0].area
  expect shows_at(report.picture, "DRY 20.00°C", Point { x: area.left + 6, y: area.top + 6 }, 3)

  ramp = Ramp.new(:iron, report.scale)
  for y in 370..440 {
    for x in 490..700 {
      if area.has(Point { x, y }) { continue }
      expect report.picture.color_at(x, y) == plain.pixel(survey, style, ramp, 3, Point { x, y })
    }
  }
}

test "no rectangle is refused, or drawn beyond the view" (left_out: List<Rect>) {
  rig = Rig { photo: square_lens, thermal: Lens { width: 500, height: 500 } }
  photo = picture_of(16, 16, (_, _) => gray(128))
  survey = Survey.new(photo, grid_of(2, 2, (x, _) => 1000 * x), rig, 1000)
  schedule = ScheduleRequest { smallest_area: 0, left_out }
  report = Report.draw(survey, Style { dry_spot: Point { x: 11, y: 11 }, margin: 0, schedule })
  for point in points_of(photo) {
    expect survey.view().has(point) or report.picture.color_at(point.x, point.y) == gray(128)
  }
}

test "a rectangle may be as far off, or as large, as its numbers allow" {
  survey = wall_of(two_blocks())
  (least, most, long) = (Int.min_value(), Int.max_value(), 1 << 56)
  left_out = [rect(most, 0, long, 9), rect(0, most, 9, long), rect(least, least, long, long)]
  expect scheduled(survey, left_out).picture.rgb == scheduled(survey).picture.rgb

  everything = scheduled(survey, [rect(-long / 2, -long / 2, long, long)])
  expect schedule_of(everything).lines() == ["TOTAL 0.000m²", "LEFT OUT 0.358m²"]
}
