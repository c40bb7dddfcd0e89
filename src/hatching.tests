// Checks which pixels of a finished report get the hatching's ink.

import random
import ./raster { Point }
import ./report { Report, Style }
import ./scenes { blank_wall, gray, grid_of, points_of }
import ./survey { Survey }

const dry_spot = Point { x: 600, y: 400 }

// On a blank wall, nothing else but the labels and markers is pure black or pure white.
fn is_inked(report: Report, point: Point) -> Bool {
  color = report.picture.color_at(point.x, point.y)
  color == gray(0) or color == gray(255)
}

fn is_by_label(report: Report, point: Point, zoom: Int) -> Bool {
  report.labels.any(label => {
    away = max((point.x - label.spot.x).abs(), (point.y - label.spot.y).abs())
    label.area.has(point) or away < 6 * zoom
  })
}

fn inked_points(survey: Survey, style: Style) -> List<Point> {
  report = Report.draw(survey, style)
  points_of(survey.photo).filter(point => {
    is_inked(report, point) and not is_by_label(report, point, survey.photo.zoom())
  })
}

test "an even wall has no hatching, even with a margin of 0" {
  survey = blank_wall(640, 480, grid_of(80, 60, (_, _) => 2000))
  expect inked_points(survey, Style { dry_spot, margin: 0 }) == []
}

test "a margin that covers the noise leaves a dry wall clear, wherever the dry spot is" (
  seed: u32,
) {
  var rng = random.new(seed)
  survey = blank_wall(96, 64, grid_of(12, 8, (_, _) => 1990 + rng.below(21)))
  anywhere = Point { x: rng.below(96), y: rng.below(64) }
  expect inked_points(survey, Style { dry_spot: anywhere, margin: 20 }) == []
}

test "the margin needs to be just the noise's whole spread" {
  survey = blank_wall(640, 480, grid_of(80, 60, (x, _) => if x < 40 { 1990 } else { 2010 }))
  expect inked_points(survey, Style { dry_spot, margin: 20 }) == []
  expect inked_points(survey, Style { dry_spot, margin: 19 }) != []
}

test "a lone cold sample isn't hatched if it's drawn within the margin" {
  grid = grid_of(80, 60, (x, y) => if x == 30 and y == 30 { 1700 } else { 2000 })
  survey = blank_wall(640, 480, grid)
  expect survey.extremes().coldest == 1868
  expect inked_points(survey, Style { dry_spot, margin: 150 }) == []
}
