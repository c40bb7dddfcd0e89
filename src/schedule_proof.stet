// Shows that a region is a whole patch, so that what holds of its runs holds of all the damp that's
// joined to its spot.

part of schedule

// Whether the runs have only pixels that are counted, and any such pixel that touches one of
// theirs.
spec fn is_whole(survey: Survey, limit: Int, left_out: [Rect], runs: [Run]) -> Bool {
  opaque

  every x: Int {
    every y: Int {
      if has_pixel(runs, x, y) {
        is_counted(survey, limit, left_out, x, y) and every other_x: Int {
          every other_y: Int {
            if touch(x, y, other_x, other_y)
                and is_counted(survey, limit, left_out, other_x, other_y) {
              has_pixel(runs, other_x, other_y)
            }
          }
        }
      }
    }
  }
}

// Whether each patch is either all taken, or all still waiting.
spec fn waits_in_whole_patches(survey: Survey, limit: Int, left_out: [Rect], mask: Mask) -> Bool {
  opaque

  every x: Int {
    every y: Int {
      if mask.cell(x, y) == :waiting {
        is_counted(survey, limit, left_out, x, y) and every other_x: Int {
          every other_y: Int {
            if touch(x, y, other_x, other_y)
                and is_counted(survey, limit, left_out, other_x, other_y) {
              mask.cell(other_x, other_y) == :waiting
            }
          }
        }
      }
    }
  }
}

proof fn takes_a_whole_patch(
  survey: Survey,
  limit: Int,
  left_out: [Rect],
  before: Mask,
  after: Mask,
  runs: [Run],
) {
  require waits_in_whole_patches(survey, limit, left_out, before)
  require after.has_given(before, runs), after.is_apart_from(runs)
  claim waits_in_whole_patches(survey, limit, left_out, after)
  claim is_whole(survey, limit, left_out, runs)
}

proof fn trail_stays_inside(
  survey: Survey,
  limit: Int,
  left_out: [Rect],
  runs: [Run],
  trail: [Point],
) {
  require is_whole(survey, limit, left_out, runs), is_trail(survey, limit, left_out, trail)
  require trail.size > 0, has_pixel(runs, trail[0].x, trail[0].y)
  claim every point in trail { has_pixel(runs, point.x, point.y) }

  if trail.size > 1 {
    trail_stays_inside(survey, limit, left_out, runs, trail[..trail.size - 1])
  }
}

spec fn Patch.describes(self, survey: Survey, runs: [Run]) -> Bool {
  has_pixel(runs, @spot.x, @spot.y) and every run in runs {
    every x in run.left..run.right {
      @bounds.covers(x, run.y) and survey.reading(x, run.y) >= @reading
    }
  }
}

proof fn whole_patch_is_spanned(
  survey: Survey,
  limit: Int,
  left_out: [Rect],
  runs: [Run],
  patch: Patch,
) {
  require is_whole(survey, limit, left_out, runs), patch.describes(survey, runs)
  claim patch.spans_its_damp(survey, limit, left_out)

  prove every trail: List<Point> {
    if trail.first() == patch.spot and is_trail(survey, limit, left_out, trail) {
      every point in trail { has_pixel(runs, point.x, point.y) }
    }
  } by {
    trail_stays_inside(survey, limit, left_out, runs, trail)
  }
}
