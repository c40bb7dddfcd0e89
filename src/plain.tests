// A slow, plain version of the drawing, which works out one pixel at a time.

import ./colors { Ramp }
import ./raster { Color, Picture, Point, Rect }
import ./scenes { gray }
import ./style { Style }
import ./survey { Survey }

fn brightness(photo: Picture, x: Int, y: Int) -> Int {
  color = photo.color_at(x.clamp(0, photo.width - 1), y.clamp(0, photo.height - 1))
  (77 * Int(color.red) + 150 * Int(color.green) + 29 * Int(color.blue)) / 256
}

// How much an outline changes each channel of a pixel.
pub fn relief(photo: Picture, x: Int, y: Int, depth: Int, reach: Int) -> Int {
  contrast = [(-reach, 0), (reach, 0), (0, -reach), (0, reach)].sum(((across, down)) => {
    brightness(photo, x, y) - brightness(photo, x + across, y + down)
  })

  contrast.sign() * min((contrast.abs() - 12).clamp(0, 255) * (depth * 32 / 100) / 16, 96)
}

fn marker(spot: Point, point: Point, zoom: Int) -> Color? {
  across = (point.x - spot.x + zoom / 2).floor_div(zoom).abs()
  down = (point.y - spot.y + zoom / 2).floor_div(zoom).abs()
  if min(across, down) == 0 and max(across, down) <= 4 { return gray(255) }
  if min(across, down) <= 1 and max(across, down) <= 5 { return gray(0) }
  none
}

fn frame(rects: [Rect], point: Point, zoom: Int) -> Color? {
  depths = rects.filter(rect => rect.has(point)).map(rect => {
    across = min(point.x - rect.left, rect.right() - 1 - point.x)
    min(across, min(point.y - rect.top, rect.bottom() - 1 - point.y))
  })

  match (try depths.min()) / zoom {
    0 => gray(0)
    1 => gray(255)
    else => none
  }
}

// The color that a border has at each dot.
const dashes = ["BBWW", "BBWW", "BWWB", "WWBB", "WWBB", "BWWB"]

// The hatching on a pixel, if what's colder than the limit is damp.
pub fn ink(survey: Survey, limit: Int, zoom: Int, point: Point) -> Color? {
  if (try survey.estimate_at(point)) >= limit { return none }

  across = point.x - survey.view().left
  for step in 1..=zoom {
    for (x, y) in [(-step, 0), (step, 0), (0, -step), (0, step)] {
      other = survey.estimate_at(Point { x: point.x + x, y: point.y + y }) else continue
      if other >= limit {
        return gray(if dashes[point.y / zoom % 6][across / zoom % 4] == 'B' { 0 } else { 255 })
      }
    }
  }

  stripe = (across + point.y) / zoom % 7
  if stripe < 2 { gray(u8(255 * stripe)) } else { none }
}

// The color of a pixel of the photograph in a report, unless a label is written there.
pub fn pixel(survey: Survey, style: Style, ramp: Ramp, zoom: Int, point: Point) -> Color {
  estimate = survey.estimate_at(point) else return survey.photo.color_at(point.x, point.y)
  for spot in reverse style.spots {
    if marker(spot, point, zoom) is some(color) { return color }
  }

  if marker(style.dry_spot, point, zoom) is some(color) { return color }
  if style.schedule is some(request) and frame(request.left_out, point, zoom) is some(color) {
    return color
  }

  dry = survey.reading_at(style.dry_spot) else panic("the dry spot is in view")
  if ink(survey, Int(dry) - style.margin, zoom, point) is some(color) { return color }

  color = ramp.color_of(estimate)
  change = relief(survey.photo, point.x, point.y, style.outlines, (zoom + 1) / 2)
  Color {
    red: u8((color.red + change).clamp(0, 255)),
    green: u8((color.green + change).clamp(0, 255)),
    blue: u8((color.blue + change).clamp(0, 255)),
  }
}
