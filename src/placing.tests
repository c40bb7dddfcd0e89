// Checks which of its places a label takes.

import ./raster { Point }
import ./report { Report, Style }
import ./scenes { grid_of }
import ./walls { rect, wall_of }

const style = Style { dry_spot: Point { x: 200, y: 244 }, margin: 100 }

test "a label moves off a small leak" {
  survey = wall_of(grid_of(80, 60, (x, y) => if x == 30 and y == 30 { 1700 } else { 2000 }))
  expect Report.draw(survey, style).labels[0].area == rect(125, 239, 69, 11)

  // With this margin, nothing is damp.
  expect Report.draw(survey, Style { ..style, margin: 150 }).labels[0].area
    == rect(207, 239, 69, 11)
}

test "a label whose places all cover damp takes the first" {
  survey = wall_of(grid_of(80, 60, (x, _) => if x < 20 { 1600 } else { 2000 }))
  report = Report.draw(survey, Style { ..style, spots: [Point { x: 60, y: 240 }] })
  expect report.labels[1].area == rect(67, 235, 45, 11)
}
