// Checks that a schedule of a 12-megapixel photograph takes seconds at most, and counts every damp
// pixel, whatever shape the damp has.

import damp {
  BadImage, Grid, Lens, Picture, Point, Rect, Report, Rig, Schedule, ScheduleRequest, Style, Survey,
}

const width = 4000
const height = 3000
const margin = 200
const lens = Lens { width: 1280, height: 960 }
const dry_spot = Point { x: 0, y: 0 }

fn main() {
  flooded = wall(10, (x, y) => x > 2 or y > 2)
  check("one vast patch", flooded, 1)

  // These are upright, so each row of the photograph crosses the patch 100 times.
  check(
    "one winding patch",
    wall(10, (x, y) => {
      y > 2 and (x % 4 >= 2 or if x % 8 < 2 { y >= 298 } else { y < 5 })
    }),
    1,
  )

  check("specks", wall(5, (x, y) => x % 4 >= 2 and y % 4 >= 2), 30_000)

  // With a sample for each pixel, these are the most patches that fit, and the most runs in one.
  check("single pixels", wall(1, (x, y) => x % 2 == 1 and y % 2 == 1), 3_000_000)
  check("a checkerboard", wall(1, (x, y) => (x + y) % 2 == 1), 1)

  nested = List.filled_by(200, i => {
    Rect { left: 100 + i, top: 100 + i, width: 3800 - 2 * i, height: 2800 - 2 * i }
  })

  check("200 rectangles", flooded, 1, nested)
  check_too_tall()
}

// This photograph leaves just enough room for the scale and the dry spot's label.
fn check_too_tall() {
  rows = (1 << 24) - 54 - 11
  photo = Picture.new(1, rows, List.filled(3 * rows, 0))
  rig = Rig { photo: lens, thermal: Lens { width: 1280, height: 1 } }
  survey = Survey.new(photo, Grid.new(1, 1, [0]), rig, 1000)
  style = Style {
    dry_spot: Point { x: 0, y: rows / 2 },
    margin,
    schedule: ScheduleRequest { smallest_area: 0 },
  }

  _ = Report.draw(survey, style) catch BadImage(_) { return }

  panic("a report that's too tall for its schedule was drawn")
}

// Each sample is `grain` pixels square. The cold ones are dark in the photograph, which keeps their
// edges sharp.
fn wall(grain: Int, is_cold: fn(Int, Int) -> Bool) -> Survey {
  (columns, rows) = (width / grain, height / grain)
  cold = List.filled_by(columns * rows, i => is_cold(i % columns, i / columns))
  rgb = List.filled_by(3 * width * height, i => {
    if cold[i / 3 / width / grain * columns + i / 3 % width / grain] { u8(20) } else { 230 }
  })

  grid = Grid.new(columns, rows, cold.map(sample => if sample { i16(1600) } else { 2000 }))
  Survey.new(Picture.new(width, height, rgb), grid, Rig { photo: lens, thermal: lens }, 2500)
}

fn check(name: Str, survey: Survey, patches: Int, left_out: [Rect] = []) {
  request = ScheduleRequest { smallest_area: 0, left_out }
  start = Clock.monotonic()
  report = Report.draw(survey, Style { dry_spot, margin, schedule: request })
  time = Clock.monotonic() - start
  schedule = report.schedule else panic("a schedule was asked for")
  Console.print("{name}: {schedule.total.pixels} pixels in {time}")
  if time > 5s { panic("{name} took {time}") }

  found = schedule.patches.size + schedule.unlisted_count
  if found != patches { panic("{name} has {found} patches") }
  if counted(schedule) != damp_pixels(survey) { panic("{name} is miscounted") }
}

fn counted(schedule: Schedule) -> Int {
  schedule.patches.sum(patch => patch.pixels) + schedule.unlisted.pixels + schedule.left_out.pixels
}

fn damp_pixels(survey: Survey) -> Int {
  var count = 0
  for y in 0..height {
    for x in 0..width {
      count += Int(
        survey.estimate_at(Point { x, y }) is some(estimate) and 2000 - estimate > margin
      )
    }
  }

  count
}
