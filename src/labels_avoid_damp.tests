// Checks that a label in a finished report takes a place that covers no damp, if it has one.

import random
import ./alignment { Rig }
import ./labels { Label }
import ./raster { Point, Rect }
import ./report { Report }
import ./scenes { blank_wall, grid_of, random_point_in_view, rect }
import ./schedule { ScheduleRequest }
import ./style { Style }
import ./survey { Survey }
import ./walls { blank_photo, cold_strip, lone_sample, usual_rig, wall_grid, wall_of }

const usual_style = Style { dry_spot: Point { x: 200, y: 244 }, margin: 100 }

test "a label moves off a small leak" {
  survey = wall_of(lone_sample(1700))
  expect Report.draw(survey, usual_style).labels[0].area == rect(125, 239, 69, 11)

  // With this margin, nothing is damp.
  expect Report.draw(survey, Style { ..usual_style, margin: 150 }).labels[0].area
    == rect(207, 239, 69, 11)
}

test "a label with leaks on both sides goes below its spot, or else above" {
  (leaks, area): (List<(Int, Int)>, Rect) = each(
    ([(20, 30), (30, 30)], rect(166, 251, 69, 11)),
    ([(20, 30), (30, 30), (25, 32)], rect(166, 227, 69, 11)),
  )

  survey = wall_of(wall_grid((x, y) => if leaks.has((x, y)) { 1700 } else { 2000 }))
  expect Report.draw(survey, usual_style).labels[0].area == area
}

test "on a large photograph, a label moves off a small leak too" {
  survey = wall_of(lone_sample(1700), blank_photo(960))
  (margin, left): (u16, Int) = each((100, 149), (150, 313))
  report = Report.draw(survey, Style { dry_spot: Point { x: 300, y: 366 }, margin })
  expect report.labels[0].area == rect(left, 355, 138, 22)
}

test "a label whose places all cover damp takes the first" {
  survey = wall_of(cold_strip())
  report = Report.draw(survey, Style { ..usual_style, spots: [Point { x: 60, y: 240 }] })
  expect report.labels[1].area == rect(67, 235, 45, 11)
}

// A wall with scattered leaks and labels. Some of the damp may be listed, or left out.
fn labeled_wall(seed: u32) -> (Survey, Style) {
  var rng = random.new(seed)
  rarity = 5 + rng.below(100)
  survey =
    blank_wall(200, 60, grid_of(50, 15, (_, _) => if rng.below(rarity) == 0 { 1500 } else { 2000 }))
  spots = List.filled_by(1 + rng.below(6), _ => random_point_in_view(survey, edit rng))
  request = ScheduleRequest {
    smallest_area: rng.below(50),
    left_out: [rect(0, 0, rng.below(201), 60)],
  }

  schedule = if rng.below(2) == 0 { none } else { request }
  (survey, Style { dry_spot: spots[0], margin: u16(rng.below(200)), spots: spots[1..], schedule })
}

// The places that a label may take, in order: right, left, below and above. Each is in view, and
// clear of every marker and of the labels before it.
fn free_places(view: Rect, all: [Label], number: Int) -> List<Rect> {
  (x, y) = (all[number].spot.x, all[number].spot.y)
  width = 6 * all[number].text.cut_text(" AT ").0.char_count() + 3
  (left, top) = ((x - width / 2).clamp(0, view.width - width), (y - 5).clamp(0, view.height - 11))
  taken = all.map(label => rect(label.spot.x - 5, label.spot.y - 5, 11, 11))
    + all[..number].map(label => label.area)

  [(x + 7, top), (x - 6 - width, top), (left, y + 7), (left, y - 17)]
    .map(corner => rect(corner.0, corner.1, width, 11))
    .filter(place => view.holds(place) and not taken.any(other => other.overlaps(place)))
}

fn damp_under(survey: Survey, limit: Int, area: Rect) -> Int {
  List
    .filled_by(area.width * area.height, i => Point {
      x: area.left + i % area.width,
      y: area.top + i / area.width,
    })
    .count(point => survey.estimate_at(point) is some(estimate) and estimate < limit)
}

test "a label takes its first free place that covers no damp, or else its first" (seed: u32) {
  (survey, labeled) = labeled_wall(seed)
  all = Report.draw(survey, labeled).labels
  limit = Int(all[0].reading) - labeled.margin
  for number, label in all {
    free = free_places(survey.view(), all, number)
    match free.first_where(place => damp_under(survey, limit, place) == 0) else free.first() {
      some(place) => expect label.area == place
      none => expect label.area.top >= survey.photo.height
    }
  }
}

test "damp is found where it is in the photograph, wherever the view begins" {
  grid = wall_grid((x, y) => if x == 20 and y == 25 { 1700 } else { 2000 })

  // From 2,500 mm, that moves the view by 10 samples across and 5 down.
  survey = wall_of(grid, rig: Rig { ..usual_rig, offset_right: 400, offset_down: 200 })
  expect Report.draw(survey, usual_style).labels[0].area == rect(125, 239, 69, 11)
}
