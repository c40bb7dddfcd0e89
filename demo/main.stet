// Surveys a made-up room with a leak, and saves photo.png and report.png in the current folder.

import damp { Report, Style, Survey }
import io
import ./png
import ./room

fn main() {
  survey =
    Survey.new(room.photograph(960, 720), room.thermal_image(80, 60), room.rig, room.distance)
  report = Report.draw(survey, Style {})

  io.save("photo.png", png.encode(survey.photo))
  io.save("report.png", png.encode(report.picture))
  Console.print("Saved photo.png and report.png.")
}
