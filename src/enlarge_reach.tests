// Checks how far one reading can affect the enlarged temperatures.

import random
import ./alignment { Lens, Millimeters, Rig, steps }
import ./raster { Point }
import ./scenes {
  Scene, axes_of, grid_of, picture_of, ragged_scene, random_paints, square_lens, survey_of,
}

// A sample is from one to five pixels wide and high, and the grid may go beyond the photograph.
// Specks and tiles of paint call for many repairs, which is how a reading's effect spreads.
fn busy_scene(edit rng: random.Rng) -> Scene {
  paints = random_paints(4, edit rng)
  (tile, specks) = (1 + rng.below(8), 1 + rng.below(3))
  photo = picture_of(40, 40, (x, y) => {
    paints[(x / tile + y / tile + rng.below(specks)) % paints.size]
  })

  spread = [40, 600, 65_536][rng.below(3)]
  grid = grid_of(12, 12, (_, _) => rng.below(spread) - spread / 2)

  // A pixel is 25 mm of wall, so 300 mm gives each sample just one.
  rig = Rig {
    photo: square_lens,
    thermal: Lens {
      width: Millimeters(300 + rng.below(1201)),
      height: Millimeters(300 + rng.below(1201)),
    },
    offset_right: Millimeters(rng.below(401) - 200),
    offset_down: Millimeters(rng.below(401) - 200),
  }

  Scene { photo, grid, rig }
}

// In steps, from a sample's middle to the further end of the step that a pixel's middle is in.
fn steps_between(sample: Int, position: Int) -> Int {
  middle = sample * steps + steps / 2
  max(middle - position, position + 1 - middle)
}

// Changes some readings, one at a time, and returns how many steps away the furthest effect is.
fn reach_in(seed: u32, is_ragged: Bool = false) -> Int {
  var rng = random.new(seed), furthest = 0
  scene = if is_ragged { ragged_scene(seed) } else { busy_scene(edit rng) }
  (columns, rows) = axes_of(scene)
  before = survey_of(scene)
  for _ in 0..8 {
    (column, row) = (rng.below(scene.grid.width), rng.below(scene.grid.height))
    reading = [-32_768, 32_767, rng.below(601) - 300][rng.below(3)]
    grid = grid_of(scene.grid.width, scene.grid.height, (x, y) => {
      if x == column and y == row { reading } else { scene.grid.reading(x, y) }
    })

    after = survey_of(Scene { ..scene, grid })
    for y, down in rows.positions {
      for x, across in columns.positions {
        point = Point { x: columns.start + x, y: rows.start + y }
        if after.estimate_at(point) == before.estimate_at(point) { continue }
        furthest = max(furthest, max(steps_between(column, across), steps_between(row, down)))
      }
    }
  }

  furthest
}

test "changing a reading changes no temperature more than four samples from it" (seed: u32) {
  expect reach_in(seed) <= 4 * steps
  expect reach_in(seed, is_ragged: true) <= 4 * steps
}

// About one scene in five goes past three samples, and this one goes furthest of the first 3,000.
expect 3 * steps < reach_in(1914) <= 4 * steps
