// Checks that the enlargement shows each cold or warm patch that the sensor read, whatever the
// photograph.

import random
import ./raster { Grid, Picture, Point }
import ./scenes {
  Scene, blank_wall, gray, grid_of, matched_rig, picture_of, random_paints, survey_of,
}
import ./survey { Survey }
import ./walls { wall_grid, wall_of, wall_photo }

// The scene is this many samples wide and high.
const samples = 7

const dry = 2000

// Two or three paints, which meet at joints, in stripes, in tiles or in specks. One of the
// places where they meet is `origin`.
fn random_photo(cell: Int, origin: Point, edit rng: random.Rng) -> Picture {
  paints = random_paints(3, edit rng)
  (across, down) = [(1, 0), (0, 1), (1, 1), (3, -1)][rng.below(4)]
  (pattern, width) = (rng.below(5), 1 + rng.below(4 * cell))
  picture_of(samples * cell, samples * cell, (x, y) => {
    along = across * (x - origin.x) + down * (y - origin.y)
    paint = match pattern {
      0 => along.floor_div(4 * cell)
      1 => along.floor_div(width)
      2 => Int(along.floor_mod(4 * cell) == 0)
      3 => (x - origin.x).floor_div(width) + (y - origin.y).floor_div(width)
      else => Int(along.floor_mod(6 * cell) < 2 * cell and rng.below(5) == 0)
    }

    paints[paint.floor_mod(paints.size)]
  })
}

// Returns how far each pixel of a sample's cell is drawn from the dry wall, furthest first.
fn differences(survey: Survey, column: Int, row: Int, cell: Int) -> List<Int> {
  List
    .filled_by(cell * cell, i => {
      point = Point { x: column * cell + i % cell, y: row * cell + i / cell }
      (Int(survey.estimate_at(point) else panic("that's in view")) - dry).abs()
    })
    .sorted()
    .reversed()
}

// Returns the cells of a patch that are drawn under a third as strongly as on a blank photograph.
// It judges the finished enlargement, so it covers both repairs.
fn cells_not_shown(photo: Picture, grid: Grid) -> List<Point> {
  (side, cell) = (grid.width, photo.width / grid.width)
  survey = survey_of(Scene { photo, grid, rig: matched_rig })
  unguided = blank_wall(photo.width, photo.height, grid)
  List.filled_by(side * side, i => Point { x: i % side, y: i / side }).filter(at => {
    if grid.reading(at.x, at.y) == dry { return false }

    // The photograph may choose which part of a cell shows it, so a quarter is enough.
    quarter = (cell * cell).ceil_div(4) - 1
    drawn = differences(survey, at.x, at.y, cell)[quarter]
    3 * drawn < differences(unguided, at.x, at.y, cell)[quarter]
  })
}

// Whether every cell shows, of a patch that has one temperature.
fn shows_patch(seed: u32) -> Bool {
  var rng = random.new(seed)
  cell = 2 + rng.below(9)
  origin = Point { x: rng.below(samples * cell), y: rng.below(samples * cell) }
  photo = random_photo(cell, origin, edit rng)

  // The patch is a spot, a line, a block or a scatter, and is colder or warmer than the wall.
  step = (50 + rng.below(2000)) * [-1, 1][rng.below(2)]
  (left, top) = (origin.x / cell, origin.y / cell)
  (width, height) = ([1, 2, 3, samples][rng.below(4)], [1, 2, 3, samples][rng.below(4)])
  gaps = [0, 0, 2][rng.below(3)]
  grid = grid_of(samples, samples, (x, y) => {
    is_inside = left <= x < left + width and top <= y < top + height and rng.below(3) >= gaps
    if is_inside { dry + step } else { dry }
  })

  cells_not_shown(photo, grid).is_empty()
}

test "no photograph can hide a patch" (seed: u32) { expect shows_patch(seed) }

// This scene fails if every sample is weighed by its color.
expect shows_patch(7)

// These fail if a lost peak gets the full weight of a matching color, and so drowns a neighbor.
expect shows_patch(821) and shows_patch(2383)

// A leak that's up to three samples wide runs along a joint, at any slant. The joint may be soft,
// as a lens draws it. The leak's temperature changes gently or steeply from one sample to the next.
// It stays two samples inside the view, where both sides of the joint can be seen.
test "no joint can hide any part of a leak along it" (seed: u32) {
  var rng = random.new(seed)
  (side, cell) = (13, 2 + rng.below(9))
  (middle, slope) = (6 * cell + rng.below(cell), rng.below(2) * (rng.below(21) - 10))
  joint = List.filled_by(side * cell, along => middle + slope * (along - side * cell / 2) / 10)
  (is_level, softness, contrast) = (rng.below(2) == 0, rng.below(2), 10 + rng.below(220))
  photo = picture_of(side * cell, side * cell, (x, y) => {
    past = if is_level { y - joint[x] } else { x - joint[y] }
    gray(u8(20 + contrast * (past + 1).clamp(0, 1 + softness) / (1 + softness)))
  })

  (width, sign, spread) = (1 + rng.below(3), [-1, 1][rng.below(2)], [100, 500, 2000][rng.below(3)])
  (start, steps) = (rng.below(width), List.filled_by(side, _ => 50 + rng.below(spread)))
  grid = grid_of(side, side, (x, y) => {
    (along, across) = if is_level { (x, y) } else { (y, x) }
    left = joint[along * cell + cell / 2] / cell - start
    if 4 <= along <= 8 and left <= across < left + width { dry + sign * steps[along] } else { dry }
  })

  expect cells_not_shown(photo, grid) == []
}

// How far from the dry wall each sample reads, of those within some distance of a cell.
fn steps_around(grid: Grid, at: Point, reach: Int) -> List<Int> {
  List.filled_by((2 * reach + 1).pow(2), i => {
    column = (at.x - reach + i % (2 * reach + 1)).clamp(0, samples - 1)
    row = (at.y - reach + i / (2 * reach + 1)).clamp(0, samples - 1)
    (Int(grid.reading(column, row)) - dry).abs()
  })
}

// Whether a neighbor reads so much further from the wall that its edge could explain the cell.
fn could_be_fringe(grid: Grid, at: Point) -> Bool {
  (own, wall) = (steps_around(grid, at, 0)[0], steps_around(grid, at, 2).sorted()[0])
  steps_around(grid, at, 1).any(other => other > own and 3 * (other - wall) >= 4 * (own - wall))
}

// Whether every cell shows that couldn't be a fringe, of a patch with holes and many temperatures.
fn shows_ragged_patch(seed: u32) -> Bool {
  var rng = random.new(seed)
  cell = 2 + rng.below(9)
  origin = Point { x: rng.below(samples * cell), y: rng.below(samples * cell) }

  (sign, spread, holes) = ([-1, 1][rng.below(2)], [1, 20, 500][rng.below(3)], 2 + rng.below(20))
  grid = grid_of(samples, samples, (_, _) => {
    if rng.below(holes) == 0 { dry } else { dry + sign * (50 + rng.below(spread)) }
  })

  // In the second kind, no pixel looks like its own cell unless that's dry.
  photo = if rng.below(2) == 0 {
    random_photo(cell, origin, edit rng)
  } else {
    picture_of(samples * cell, samples * cell, (x, y) => {
      gray(if x % cell == 0 and grid.reading(x / cell, y / cell) != dry { 40 } else { 240 })
    })
  }

  cells_not_shown(photo, grid).all(at => could_be_fringe(grid, at))
}

test "whatever a patch's shape and temperatures, only a fringe can be hidden" (seed: u32) {
  expect shows_ragged_patch(seed)
}

// In these, a cell shows over a third until a dry neighbor is restored as a lost peak.
expect shows_ragged_patch(148_569) and shows_ragged_patch(685_913)

// The temperature that a quarter of a cold cell is at or below.
fn coldest_quarter(survey: Survey, column: Int, row: Int) -> Int {
  dry - differences(survey, column, row, 8)[15]
}

test "the mild end of a leak down a joint shows" {
  photo = wall_photo((x, _) => if x < 244 { 220 } else { 120 })
  grid = wall_grid((x, y) => {
    if x == 30 and 20 <= y <= 24 { 1900 - 100 * (y - 20) } else { dry }
  })

  survey = wall_of(grid, photo)
  for i, limit in [1975, 1954, 1933, 1913, 1912] {
    expect coldest_quarter(survey, 30, 20 + i) <= limit
  }
}

test "damp around a dry hole shows" {
  photo = wall_photo((x, y) => if x % 8 == 0 and (x / 8, y / 8) != (30, 30) { 40 } else { 240 })
  grid = wall_grid((x, y) => if 28 <= x <= 32 and 28 <= y <= 32 and (x, y) != (30, 30) {
    1950
  } else {
    dry
  })

  survey = wall_of(grid, photo)
  expect coldest_quarter(survey, 29, 30) <= 1984
}

test "a cell that a patch's edge only clips is drawn dry beyond that edge" {
  photo = wall_photo((x, _) => if x < 241 { 30 } else { 230 })
  grid = wall_grid((x, _) => {
    if x < 30 { 1000 } else if x == 30 { 1875 } else { dry }
  })

  survey = wall_of(grid, photo)
  for y in 0..480 {
    for x in 241..640 {
      expect survey.estimate_at(Point { x, y }) is some(estimate) and estimate >= 1940
    }
  }
}
