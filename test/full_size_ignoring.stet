// Checks the scale of a 12-megapixel photograph that has rectangles to ignore, and that fitting it
// takes seconds at most.

import damp {
  Grid, Lens, Picture, Point, Rect, Report, Rig, Scale, ScheduleRequest, Style, Survey, Temperature,
}

const width = 4000
const height = 3000
const grain = 10  // Pixels to a sample, across and down.
const lens = Lens { width: 1280, height: 960 }
const style = Style { dry_spot: Point { x: 0, y: 0 }, margin: 100 }

fn main() {
  room = wall((x, y) => {
    if 50 <= x < 75 and 50 <= y < 75 { return 1800 }
    if 250 <= x < 325 and 175 <= y < 225 { 6000 } else { 2000 }
  })

  radiator = Rect { left: 2470, top: 1720, width: 810, height: 560 }
  nested = List.filled_by(200, i => {
    Rect { left: 1000 + i, top: 100 + i, width: 2900 - 2 * i, height: 2800 - 2 * i }
  })

  columns = List.filled_by(3000, i => Rect { left: 1000 + i, top: 0, width: 1, height })
  narrow = Scale { coldest: 1800, warmest: 2000 }
  check("a radiator", room, Style { ..style, scale_ignores: [radiator] }, narrow)
  check("200 nested rectangles", room, Style { ..style, scale_ignores: nested }, narrow)
  check("3,000 columns", room, Style { ..style, scale_ignores: columns }, narrow)

  // Under the rectangle, thin warm lines cross a cold wall. Some damp lies under their readings,
  // which no label has.
  lined = wall((x, y) => {
    if x < 10 { 2000 } else if x % 4 == 0 { Temperature(2001 + y) } else { -3000 }
  })

  check(
    "damp under warm readings",
    lined,
    Style {
      ..style,
      scale_ignores: [Rect { left: 40, top: 0, width, height }],
      schedule: ScheduleRequest { smallest_area: 0 },
    },
    Scale { coldest: -3000, warmest: 2000 },
  )
}

// A blank wall.
fn wall(reading_at: fn(Int, Int) -> Temperature) -> Survey {
  (columns, rows) = (width / grain, height / grain)
  readings = List.filled_by(columns * rows, i => reading_at(i % columns, i / columns))
  photo = Picture.new(width, height, List.filled(3 * width * height, 128))
  Survey.new(photo, Grid.new(columns, rows, readings), Rig { photo: lens, thermal: lens }, 2500)
}

fn check(name: Str, survey: Survey, ignoring: Style, expected: Scale) {
  start = Clock.monotonic()
  scale = Report.draw(survey, ignoring).scale
  time = Clock.monotonic() - start
  Console.print("{name}: {scale.coldest} to {scale.warmest} in {time}")
  if time > 10s { panic("{name} took {time}") }
  if scale != expected { panic("{name} has the wrong scale") }
}
