// Checks the rules on a 12-megapixel photograph. Unlike the other tests, this runs on several cores
// and with a zoom above 1.

import damp { BadImage, Color, Grid, Palette, Picture, Point, Report, Rig, Style, Survey }
import /demo/room

const margin = 150
const black = Color { red: 0, green: 0, blue: 0 }
const white = Color { red: 255, green: 255, blue: 255 }

fn main() {
  photo = room.photograph(4000, 3000)
  survey = Survey.new(photo, room.thermal_image(160, 120), room.rig, room.distance)
  for palette in Palette.all { check(survey, palette) }
  check_too_tall()
}

// The tallest photograph leaves no room for a scale. Drawing it first would take 12 GB.
fn check_too_tall() {
  photo = Picture.new(1, 1 << 24, List.filled(3 << 24, 0))
  rig = Rig { photo: room.rig.photo, thermal: room.rig.photo }
  survey = Survey.new(photo, Grid.new(1, 1, [0]), rig, 1000)
  _ = Report.draw(survey, Style { dry_spot: Point { x: 0, y: 0 }, margin: 0 }) catch BadImage(_) {
    return
  }

  panic("a report that's too tall was drawn")
}

fn check(survey: Survey, palette: Palette) {
  dry_spot = Point { x: 1900, y: 1450 }
  report = Report.draw(survey, Style { dry_spot, margin, palette, outlines: 0 })
  dry = report.labels[0].reading
  if dry != survey.reading_at(dry_spot) { panic("the label isn't the sensor's reading") }

  coldest = survey.grid.readings.min() else panic("a grid has readings")
  warmest = survey.grid.readings.max() else panic("a grid has readings")
  var hatched = 0
  for y in 0..3000 {
    for x in 0..4000 {
      color = report.picture.color_at(x, y)
      estimate = survey.estimate_at(Point { x, y }) else {
        if color != survey.photo.color_at(x, y) { panic("{x},{y} is colored beyond the view") }
        continue
      }

      if not (coldest <= estimate <= warmest) { panic("{x},{y} is outside the samples' range") }
      if (x - dry_spot.x).abs() < 50 and (y - dry_spot.y).abs() < 50 { continue }
      if report.labels[0].area.has(Point { x, y }) { continue }

      // No palette has black or white, and at this size the stripes are 16 pixels in each 56.
      is_hatched = color == black or color == white
      is_on_stripe = (x - survey.view().left + y) % 56 < 16
      is_damp = dry - estimate > margin
      if is_hatched != (is_damp and (is_on_stripe or is_near_dry(survey, dry, x, y))) {
        panic("{x},{y} is hatched wrongly in {palette.name}")
      }

      hatched += Int(is_hatched)
    }
  }

  if hatched < 100_000 { panic("the room's leaks weren't hatched") }
}

// At this size, a dot is 8 pixels.
fn is_near_dry(survey: Survey, dry: Int, x: Int, y: Int) -> Bool {
  for step in -8..=8 {
    for point in [Point { x: x + step, y }, Point { x, y: y + step }] {
      if survey.estimate_at(point) is some(estimate) and dry - estimate <= margin { return true }
    }
  }

  false
}
