// Surveys a made-up room with a leak, and saves photo.png and report.png in the current folder.

import damp { Point, Report, Style, Survey }
import io
import ./png
import ./room

fn main() {
  survey =
    Survey.new(room.photograph(960, 720), room.thermal_image(80, 60), room.rig, room.distance)
  report = Report.draw(survey, Style {
    dry_spot: Point { x: 450, y: 350 },
    margin: 150,
    spots: [Point { x: 250, y: 120 }, Point { x: 275, y: 555 }, Point { x: 660, y: 490 }],
  })

  for label in report.labels { Console.print("{label.spot.x},{label.spot.y}: {label.text}") }
  io.save("photo.png", png.encode(survey.photo))
  io.save("report.png", png.encode(report.picture))
  Console.print("Saved photo.png and report.png.")
}
