// Checks that no photograph can hide a patch that the sensor read.

import random
import ./raster { Color, Picture, Point }
import ./scenes { Scene, gray, grid_of, matched_rig, picture_of, survey_of }
import ./survey { Survey }
import ./walls { rig }

// The scene is this many samples wide and high.
const samples = 7

const dry = 2000

// Two or three paints, which meet at joints, in stripes, in tiles or in specks. One of the
// places where they meet is `origin`.
fn random_photo(cell: Int, origin: Point, edit rng: random.Rng) -> Picture {
  contrast = [20, 60, 256][rng.below(3)]
  paints = List.filled_by(2 + rng.below(2), _ => Color {
    red: u8(rng.below(contrast)),
    green: u8(rng.below(contrast)),
    blue: u8(rng.below(contrast)),
  })

  (across, down) = [(1, 0), (0, 1), (1, 1), (3, -1)][rng.below(4)]
  (pattern, width) = (rng.below(5), 1 + rng.below(4 * cell))
  picture_of(samples * cell, samples * cell, (x, y) => {
    along = across * (x - origin.x) + down * (y - origin.y)
    paint = match pattern {
      0 => along.floor_div(4 * cell)
      1 => along.floor_div(width)
      2 => Int(along.floor_mod(4 * cell) == 0)
      3 => (x - origin.x).floor_div(width) + (y - origin.y).floor_div(width)
      else => Int(along.floor_mod(6 * cell) < 2 * cell and rng.below(5) == 0)
    }

    paints[paint.floor_mod(paints.size)]
  })
}

// Returns how far each pixel of a sample's cell is drawn from the dry wall, furthest first.
fn differences(survey: Survey, column: Int, row: Int, cell: Int) -> List<Int> {
  List
    .filled_by(cell * cell, i => {
      point = Point { x: column * cell + i % cell, y: row * cell + i / cell }
      (Int(survey.estimate_at(point) else panic("that's in view")) - dry).abs()
    })
    .sorted()
    .reversed()
}

// Whether each sample of a patch is drawn at least a third as strongly as on a blank photograph.
fn shows_patch(seed: u32) -> Bool {
  var rng = random.new(seed)
  cell = 2 + rng.below(9)
  origin = Point { x: rng.below(samples * cell), y: rng.below(samples * cell) }
  photo = random_photo(cell, origin, edit rng)

  // The patch is a spot, a line, a block or a scatter, and is colder or warmer than the wall.
  step = (50 + rng.below(2000)) * [-1, 1][rng.below(2)]
  (left, top) = (origin.x / cell, origin.y / cell)
  (width, height) = ([1, 2, 3, samples][rng.below(4)], [1, 2, 3, samples][rng.below(4)])
  gaps = [0, 0, 2][rng.below(3)]
  grid = grid_of(samples, samples, (x, y) => {
    is_inside = left <= x < left + width and top <= y < top + height and rng.below(3) >= gaps
    if is_inside { dry + step } else { dry }
  })

  survey = survey_of(Scene { photo, grid, rig: matched_rig })
  blank = picture_of(photo.width, photo.height, (_, _) => gray(0))
  unguided = survey_of(Scene { photo: blank, grid, rig: matched_rig })
  for row in 0..samples {
    for column in 0..samples {
      if grid.reading(column, row) == dry { continue }

      // The photograph may choose which part of a cell shows it, so a quarter is enough.
      quarter = (cell * cell).ceil_div(4) - 1
      drawn = differences(survey, column, row, cell)[quarter]
      if 3 * drawn < differences(unguided, column, row, cell)[quarter] { return false }
    }
  }

  true
}

test "no photograph can hide a patch" (seed: u32) { expect shows_patch(seed) }

// This scene fails if every sample is weighed by its color.
expect shows_patch(7)

// These fail if a hidden sample gets the full weight of a matching color, and so drowns a neighbor.
expect shows_patch(821) and shows_patch(2383)

// A sample is 8 pixels square.
fn wall_with(gray_at: fn(Int, Int) -> u8, reading_at: fn(Int, Int) -> Int) -> Survey {
  photo = picture_of(640, 480, (x, y) => gray(gray_at(x, y)))
  Survey.new(photo, grid_of(80, 60, reading_at), rig, 2500)
}

// The temperature that a quarter of a cold cell is at or below.
fn coldest_quarter(survey: Survey, column: Int, row: Int) -> Int {
  dry - differences(survey, column, row, 8)[15]
}

test "the mild end of a leak down a joint shows" {
  survey = wall_with(
    (x, _) => if x < 244 { 220 } else { 120 },
    (x, y) => {
      if x == 30 and 20 <= y <= 24 { 1900 - 100 * (y - 20) } else { dry }
    },
  )

  for i, limit in [1975, 1954, 1933, 1913, 1912] {
    expect coldest_quarter(survey, 30, 20 + i) <= limit
  }
}

test "damp around a dry hole shows" {
  survey = wall_with(
    (x, y) => if x % 8 == 0 and (x / 8, y / 8) != (30, 30) { 40 } else { 240 },
    (x, y) => if 28 <= x <= 32 and 28 <= y <= 32 and (x, y) != (30, 30) { 1950 } else { dry },
  )

  expect coldest_quarter(survey, 29, 30) <= 1984
}

test "a cell that a patch's edge only clips is drawn dry beyond that edge" {
  survey = wall_with(
    (x, _) => if x < 241 { 30 } else { 230 },
    (x, _) => {
      if x < 30 { 1000 } else if x == 30 { 1875 } else { dry }
    },
  )

  for y in 0..480 {
    for x in 241..640 {
      expect survey.estimate_at(Point { x, y }) is some(estimate) and estimate >= 1940
    }
  }
}
