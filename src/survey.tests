import ./alignment { Lens }
import ./scenes { gray, grid_of, matched_rig, picture_of, square_lens }

// The thermal view is the middle 20 by 10 pixels, and each sample has 5 by 5 of them.
fn small_survey() -> Survey {
  photo = picture_of(40, 20, (_, _) => gray(150))
  grid = grid_of(4, 2, (column, row) => 1000 + 100 * column + 500 * row)
  Survey.new(
    photo,
    grid,
    Rig { photo: square_lens, thermal: Lens { width: 500, height: 500 } },
    900,
  ) catch e {
    panic("{e}")
  }
}

test "a reading is the sample under the pixel, even where the estimate differs" {
  survey = small_survey()
  expect survey.view() == Rect { left: 10, top: 5, width: 20, height: 10 }
  expect survey.reading_at(Point { x: 14, y: 9 }) == 1000
  expect survey.reading_at(Point { x: 15, y: 9 }) == 1100
  expect survey.reading_at(Point { x: 29, y: 10 }) == 1800
  expect survey.estimate_at(Point { x: 14, y: 9 }) is some(estimate) and 1200 < estimate < 1300
}

test "there's no temperature beyond the thermal view" {
  survey = small_survey()
  (x, y) = each((9, 5), (10, 4), (30, 14), (29, 15), (Int.max_value(), 5), (10, Int.min_value()))
  expect survey.reading_at(Point { x, y }) is none and survey.estimate_at(Point { x, y }) is none
}

test "views that don't overlap are refused" {
  photo = picture_of(8, 8, (_, _) => gray(150))
  rig = each(Rig { ..matched_rig, offset_right: 50 }, Rig { ..matched_rig, offset_down: -50 })
  expect Survey.new(photo, grid_of(2, 2, (_, _) => 0), rig, 40) fails NoOverlap {}
}

// Whether a line of sight, as a share of a one-meter view, meets a stain that's 100 to 300 mm right
// of the photo lens.
fn meets_stain(share: F64, lens_at: F64, distance: Distance) -> Bool {
  100.0 <= lens_at + (share - 0.5) * F64(distance) < 300.0
}

test "a cold stain is drawn on the stain, from near or far" {
  distance: Distance = each(700, 1200, 2500)
  photo = picture_of(400, 1, (x, _) => {
    gray(if meets_stain((F64(x) + 0.5) / 400.0, 0.0, distance) { 110 } else { 190 })
  })

  // Each sample reads the mean of ten lines of sight, from a lens that's 80 mm to the right.
  grid = grid_of(
    50,
    1,
    (column, _) => 2000
      - 40 * List.filled_by(10, i => i).count(i => {
        meets_stain((F64(10 * column + i) + 0.5) / 500.0, 80.0, distance)
      }),
  )

  survey = Survey.new(photo, grid, Rig { ..matched_rig, offset_right: 80 }, distance)
  for x in survey.view().left..survey.view().right() {
    estimate = survey.estimate_at(Point { x, y: 0 }) else panic("that's in view")
    if photo.color_at(x, 0) == gray(110) { expect estimate < 1660 } else { expect estimate > 1940 }
  }
}

test "each field of a rig moves the view its own way" {
  // From two meters, the photograph is 4,000 by 2,000 mm of wall, and a pixel is 50 mm square. The
  // thermal view is 2,000 by 500 mm, and its middle is 100 + 2 * 150 mm to the right of the
  // photograph's, and 350 - 2 * 50 mm above it.
  rig = Rig {
    photo: Lens { width: 2000, height: 1000 },
    thermal: Lens { width: 1000, height: 250 },
    offset_right: 100,
    offset_down: -350,
    drift_right: 150,
    drift_down: 50,
  }

  photo = picture_of(80, 40, (_, _) => gray(150))
  survey = Survey.new(photo, grid_of(4, 2, (column, row) => 10 * row + column), rig, 2000)
  expect survey.view() == Rect { left: 28, top: 10, width: 40, height: 10 }
  expect survey.reading_at(Point { x: 37, y: 14 }) == 0
  expect survey.reading_at(Point { x: 38, y: 15 }) == 11
}
