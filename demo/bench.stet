// Times each stage, from a pocket heat camera's images up to the largest that phones take.

import damp { Point, Rect, Report, ScheduleRequest, Style, Survey }
import ./room

const rounds = 7

fn main() {
  time(640, 480, 80, 60)
  time(1440, 1080, 160, 120)
  time(4000, 3000, 160, 120)
  time(8000, 6000, 640, 480)
}

fn time(width: Int, height: Int, columns: Int, rows: Int) {
  photo = room.photograph(width, height)
  grid = room.thermal_image(columns, rows)
  style = Style { dry_spot: Point { x: width / 2, y: height / 2 }, margin: 150 }
  var enlarging = 1h, drawing = 1h
  for _ in 0..rounds {
    var own_photo = copy photo
    start = Clock.monotonic()
    survey = Survey.new(take own_photo, copy grid, room.rig, room.distance)
    enlarged = Clock.monotonic()
    report = Report.draw(survey, style)
    drawing = min(drawing, Clock.monotonic() - enlarged)
    enlarging = min(enlarging, enlarged - start)
    if report.picture.width != width { panic("the report is as wide as its photograph") }
  }

  Console.print("{columns}x{rows} on {width}x{height}: enlarged in {enlarging}, drawn in {drawing}")

  survey = Survey.new(photo, grid, room.rig, room.distance)
  scheduled = Style { ..style, schedule: ScheduleRequest { smallest_area: 100 } }
  scale_ignores =
    [Rect { left: width / 2, top: height / 2, width: width / 2, height: height / 3 }].list()

  time_drawing("with a schedule", survey, scheduled)
  time_drawing("ignoring the radiator", survey, Style { ..style, scale_ignores })
  time_drawing("with both", survey, Style { ..scheduled, scale_ignores })
}

fn time_drawing(name: Str, survey: Survey, style: Style) {
  var drawing = 1h
  for _ in 0..rounds {
    start = Clock.monotonic()
    report = Report.draw(survey, style)
    drawing = min(drawing, Clock.monotonic() - start)
    if (report.schedule is none) != (style.schedule is none) {
      panic("the report has a schedule just when one was asked for")
    }
  }

  Console.print("  drawn {name} in {drawing}")
}
