// Surveys a made-up room with a leak, and saves photo.png and report.png in the current folder.

import damp { Point, Rect, Report, ScheduleRequest, Style, Survey }
import io
import ./png
import ./room

fn main() {
  survey =
    Survey.new(room.photograph(960, 720), room.thermal_image(80, 60), room.rig, room.distance)
  air_vent = Rect { left: 465, top: 108, width: 112, height: 86 }
  report = Report.draw(survey, Style {
    dry_spot: Point { x: 450, y: 350 },
    margin: 150,
    spots: [Point { x: 660, y: 490 }],
    schedule: ScheduleRequest { smallest_area: 100, left_out: [air_vent] },
  })

  for label in report.labels { Console.print("{label.spot.x},{label.spot.y}: {label.text}") }
  if report.schedule is some(schedule) { Console.print(schedule.lines().join("\n")) }

  io.save("photo.png", png.encode(survey.photo))
  io.save("report.png", png.encode(report.picture))
  Console.print("Saved photo.png and report.png.")
}
