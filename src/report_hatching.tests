// Checks which pixels of a finished report get the hatching's ink.

import random
import ./colors { Scale }
import ./hatch { Margin }
import ./raster { Point }
import ./report { Report }
import ./scenes {
  blank_wall, gray, grid_of, points_of, random_point_in_view, random_scene, survey_of,
}
import ./style { Style }
import ./survey { Survey }
import ./walls { all_dry, blank_photo, cold_strip, lone_sample, wall_grid, wall_of }

const dry_spot = Point { x: 600, y: 400 }

// On a blank wall, nothing else but the labels and markers is pure black or pure white.
fn is_inked(report: Report, point: Point) -> Bool {
  color = report.picture.color_at(point.x, point.y)
  color == gray(0) or color == gray(255)
}

fn is_by_label(report: Report, point: Point, zoom: Int) -> Bool {
  report.labels.any(label => {
    away = max((point.x - label.spot.x).abs(), (point.y - label.spot.y).abs())
    label.area.has(point) or away < 6 * zoom
  })
}

fn is_colder(survey: Survey, point: Point, limit: Int) -> Bool {
  survey.estimate_at(point) is some(estimate) and estimate < limit
}

fn beside(point: Point) -> List<Point> {
  [(-1, 0), (1, 0), (0, -1), (0, 1)].map(((x, y)) => Point { x: point.x + x, y: point.y + y })
}

fn inked_points(survey: Survey, style: Style) -> List<Point> {
  report = Report.draw(survey, style)
  points_of(survey.photo).filter(point => {
    is_inked(report, point) and not is_by_label(report, point, survey.photo.zoom())
  })
}

test "an even wall has no hatching, even with a margin of 0" {
  survey = wall_of(all_dry())
  expect inked_points(survey, Style { dry_spot, margin: 0 }) == []
}

test "a margin that covers the noise leaves a dry wall clear, wherever the dry spot is" (
  seed: u32,
) {
  var rng = random.new(seed)
  survey = blank_wall(96, 64, grid_of(12, 8, (_, _) => 1990 + rng.below(21)))
  anywhere = random_point_in_view(survey, edit rng)
  expect inked_points(survey, Style { dry_spot: anywhere, margin: 20 }) == []
}

test "the margin needs to be just the noise's whole spread" {
  survey = wall_of(wall_grid((x, _) => if x < 40 { 1990 } else { 2010 }))
  expect inked_points(survey, Style { dry_spot, margin: 20 }) == []
  expect inked_points(survey, Style { dry_spot, margin: 19 }) != []
}

test "a lone cold sample isn't hatched if it's drawn within the margin" {
  survey = wall_of(lone_sample(1700))
  expect survey.range_of_estimates().coldest == 1868
  expect inked_points(survey, Style { dry_spot, margin: 150 }) == []
}

test "a streak that lies between two stripes gets a border" {
  grid = grid_of(160, 120, (x, y) => if x + y == 121 and 20 <= y < 100 { 1600 } else { 2000 })
  survey = wall_of(grid)
  damp = points_of(survey.photo).filter(point => is_colder(survey, point, 1850))
  inked = inked_points(survey, Style { dry_spot, margin: 150 })
  expect damp.size == 1584 and inked.size == 638 and inked.all(point => damp.has(point))
}

test "a border is one dot wide, and there's none where the view ends" {
  (width, zoom) = each((640, 1), (960, 2))
  survey = wall_of(cold_strip(), blank_photo(width))
  style = Style { dry_spot, margin: 200 }
  end = width / 4
  expect inked_points(survey, style) == points_of(survey.photo).filter(point => {
    point.x < end and (point.x >= end - zoom or (point.x + point.y) / zoom % 7 < 2)
  })
}

test "no palette or scale changes which pixels are inked, or their ink" {
  survey = wall_of(cold_strip())
  usual = Style { dry_spot, margin: 200 }
  other = each(
    Style { ..usual, palette: :rainbow },
    Style { ..usual, palette: :ocean },
    Style { ..usual, palette: :gray },
    Style { ..usual, scale: Scale { coldest: 0, warmest: 1000 } },
  )

  inked = inked_points(survey, usual)
  expect inked_points(survey, other) == inked

  (before, after) = (Report.draw(survey, usual).picture, Report.draw(survey, other).picture)
  expect inked.all(point => after.color_at(point.x, point.y) == before.color_at(point.x, point.y))
  expect Set.of(List.filled_by(480, y => after.color_at(159, y))) == Set.of([gray(0), gray(255)])
}

// Takes a pixel out of the set, with all that are joined to it side by side, and returns them.
fn take_area(edit pixels: Set<Point>, start: Point) -> List<Point> {
  var area = List<Point>(), waiting = [start].list()
  while waiting.pop() is some(point) {
    if not pixels.swap_remove(point) { continue }
    area.push(point)
    waiting.append(beside(point))
  }

  area
}

test "every damp area gets ink, whatever its shape, unless it fills the view" (seed: u32) {
  survey = survey_of(random_scene(seed))
  in_view = points_of(survey.photo).filter(point => survey.view().has(point))
  spot = in_view[Int(seed) % in_view.size]
  report = Report.draw(survey, Style { dry_spot: spot, margin: 0, outlines: 0 })
  dry = report.labels[0].reading
  var damp = Set.of(in_view.filter(point => is_colder(survey, point, dry)))
  for start in in_view {
    area = take_area(edit damp, start)
    if area.is_empty() or area.size == in_view.size { continue }
    expect area.any(point => is_inked(report, point) or is_by_label(report, point, 1))
  }
}

test "a border has dashes of both inks, whichever way it runs, and even along a stripe" {
  (right, down) =
    each((1, 0), (0, 1), (1, 1), (-1, -1), (1, -1), (2, 1), (1, -2), (3, 2), (-2, 3), (9, 1))

  // The wall warms steadily toward the dry spot. Each margin moves the border by a pixel.
  slope = 100 / max(right.abs(), down.abs())
  grid = grid_of(100, 100, (x, y) => slope * (right * (x - 50) + down * (y - 50)))
  survey = blank_wall(100, 100, grid)

  // In a corner, its label is clear of the middle.
  spot = Point { x: if right < 0 { 5 } else { 95 }, y: if down < 0 { 5 } else { 95 } }
  dry = survey.reading_at(spot) else panic("that's in view")
  limit = 100 * each(-3..4) + 5
  report = Report.draw(survey, Style { dry_spot: spot, margin: Margin(dry - limit) })
  border = points_of(survey.photo).filter(point => {
    is_central = 30 <= point.x < 70 and 30 <= point.y < 70
    is_central
      and is_colder(survey, point, limit)
      and beside(point).any(other => not is_colder(survey, other, limit))
  })

  inks = border
    .sorted_by(point => right * point.y - down * point.x)
    .map(point => report.picture.color_at(point.x, point.y))

  expect inks.size >= 30
  for at in 0..=inks.size - 8 {
    expect Set.of(inks[at..at + 8]) == Set.of([gray(0), gray(255)])
  }
}
