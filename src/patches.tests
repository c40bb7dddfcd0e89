// Checks that no photograph can hide a patch that the sensor read.

import random
import ./raster { Color, Picture, Point }
import ./scenes { Scene, gray, grid_of, matched_rig, picture_of, survey_of }
import ./survey { Survey }

// The scene is this many samples wide and high.
const samples = 7

const dry = 2000

// Two or three paints, which meet at joints, in stripes, in tiles or in specks. One of the
// places where they meet is `origin`.
fn random_photo(cell: Int, origin: Point, edit rng: random.Rng) -> Picture {
  contrast = [20, 60, 256][rng.below(3)]
  paints = List.filled_by(2 + rng.below(2), _ => Color {
    red: u8(rng.below(contrast)),
    green: u8(rng.below(contrast)),
    blue: u8(rng.below(contrast)),
  })

  (across, down) = [(1, 0), (0, 1), (1, 1), (3, -1)][rng.below(4)]
  (pattern, width) = (rng.below(5), 1 + rng.below(4 * cell))
  picture_of(samples * cell, samples * cell, (x, y) => {
    along = across * (x - origin.x) + down * (y - origin.y)
    paint = match pattern {
      0 => along.floor_div(4 * cell)
      1 => along.floor_div(width)
      2 => Int(along.floor_mod(4 * cell) == 0)
      3 => (x - origin.x).floor_div(width) + (y - origin.y).floor_div(width)
      else => Int(along.floor_mod(6 * cell) < 2 * cell and rng.below(5) == 0)
    }

    paints[paint.floor_mod(paints.size)]
  })
}

// Returns how far each pixel of a sample's cell is drawn from the dry wall, furthest first.
fn differences(survey: Survey, column: Int, row: Int, cell: Int) -> List<Int> {
  List
    .filled_by(cell * cell, i => {
      point = Point { x: column * cell + i % cell, y: row * cell + i / cell }
      (Int(survey.estimate_at(point) else panic("that's in view")) - dry).abs()
    })
    .sorted()
    .reversed()
}

// Whether each sample of a patch is drawn at least a third as strongly as on a blank photograph.
fn shows_patch(seed: u32) -> Bool {
  var rng = random.new(seed)
  cell = 2 + rng.below(9)
  origin = Point { x: rng.below(samples * cell), y: rng.below(samples * cell) }
  photo = random_photo(cell, origin, edit rng)

  // The patch is a spot, a line, a block or a scatter, and is colder or warmer than the wall.
  step = (50 + rng.below(2000)) * [-1, 1][rng.below(2)]
  (left, top) = (origin.x / cell, origin.y / cell)
  (width, height) = ([1, 2, 3, samples][rng.below(4)], [1, 2, 3, samples][rng.below(4)])
  gaps = [0, 0, 2][rng.below(3)]
  grid = grid_of(samples, samples, (x, y) => {
    is_inside = left <= x < left + width and top <= y < top + height and rng.below(3) >= gaps
    if is_inside { dry + step } else { dry }
  })

  survey = survey_of(Scene { photo, grid, rig: matched_rig })
  blank = picture_of(photo.width, photo.height, (_, _) => gray(0))
  unguided = survey_of(Scene { photo: blank, grid, rig: matched_rig })
  for row in 0..samples {
    for column in 0..samples {
      if grid.reading(column, row) == dry { continue }

      // The photograph may choose which part of a cell shows it, so a quarter is enough.
      quarter = (cell * cell).ceil_div(4) - 1
      drawn = differences(survey, column, row, cell)[quarter]
      if 3 * drawn < differences(unguided, column, row, cell)[quarter] { return false }
    }
  }

  true
}

test "no photograph can hide a patch" (seed: u32) { expect shows_patch(seed) }

// This scene fails if every sample is weighed by its color.
expect shows_patch(7)

// These fail if a hidden sample gets the full weight of a matching color, and so drowns a neighbor.
expect shows_patch(821) and shows_patch(2383)
