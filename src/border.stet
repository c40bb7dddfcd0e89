// Gives each damp area a dashed border, so that one that lies between two stripes still gets ink.
// Nothing here knows about palettes or scales.

import ./hatch { Margin, black, is_damp, white }
import ./raster { Temperature, Zoom }
import ./survey { Survey }

// Whether there's a pixel in view that's at least as warm as the limit, within one dot straight to
// the left, to the right, above or below.
internal spec fn is_near_dry(survey: Survey, limit: Int, x: Int, y: Int, zoom: Int) -> Bool {
  (any other in x - zoom..x + zoom + 1 {
    survey.is_in_view(other, y) and survey.estimate(other, y) >= limit
  })
    or any other in y - zoom..y + zoom + 1 {
      survey.is_in_view(x, other) and survey.estimate(x, other) >= limit
    }
}

// One repeat of a row of dashes, in dots.
const pattern = [black, black, white, white]

// How many dots into the pattern each row of dots starts. They zigzag, since a straight border
// could follow one color of any stripes or checkerboard for its whole length.
const shifts = [0, 0, 1, 2, 2, 1]

// The dashes for rows of some width.
internal type Dashes { pub readonly zoom: Zoom, inks: List<u8> }
  claim every x, ink in @inks { ink == ink_along(x, @zoom) }

spec fn ink_along(along: Int, zoom: Zoom) -> Int {
  if along / zoom % 4 < 2 { 0 } else { 255 }
}

// The ink that a border has, at some pixels from the view's left edge.
internal spec fn dash_at(across: Int, y: Int, zoom: Zoom) -> Int {
  ink_along(across + (shifts.get(y / zoom % 6) else 0) * zoom, zoom)
}

internal fn Dashes.new(zoom: Zoom, width: Size) -> Dashes {
  claim result.zoom == zoom

  inks = List.filled_by(width + pattern.size * zoom, x => pattern[x / zoom % pattern.size])
  Dashes { zoom, inks }
}

fn Dashes.row(self, y: Size) -> [u8] {
  claim every x, ink in result { ink == dash_at(x, y, @zoom) }

  @inks[shifts[y / @zoom % shifts.size] * @zoom..][..@inks.size - pattern.size * @zoom]
}

// Returns the ink for each pixel of a row of the view, should that pixel be damp. A dash goes over
// a stripe, or a border that ran along one would be all black or all white.
internal fn Dashes.over(
  self,
  stripes: [u8],
  survey: Survey,
  y: Size,
  dry: Temperature,
  margin: Margin,
) -> List<u8> {
  claim result.size == stripes.size
  claim every x, ink in result {
    ink
      == if is_near_dry(survey, dry - margin, survey.view().left + x, y, @zoom) {
        dash_at(x, y, @zoom)
      } else {
        stripes[x]
      }
  }

  var inks = copy stripes
  add_dashes(warmest_near(survey, y, @zoom), dry, margin, @row(y), edit inks)
  inks
}

simd fn add_dashes(
  warmest: [Temperature],
  dry: Temperature,
  margin: Margin,
  dashes: [u8],
  edit inks: [u8],
) {
  require warmest.size == inks.size, dashes.size == inks.size
  claim every x, ink in inks {
    ink == if warmest[x] + margin < dry { old inks[x] } else { dashes[x] }
  }

  for x in 0..inks.size {
    inks[x] = if is_damp(warmest[x], dry, margin) { inks[x] } else { dashes[x] }
  }
}

// For each pixel of a row, returns the warmest temperature in view that's within one dot straight
// to its left, to its right, above or below.
fn warmest_near(survey: Survey, y: Size, zoom: Zoom) -> List<Temperature> {
  claim every x, temperature in result {
    every limit: Int {
      (temperature >= limit) == is_near_dry(survey, limit, survey.view().left + x, y, zoom)
    }
  }

  view = survey.view()
  var warmest = copy survey.estimates_in_row(y)

  // The padding is never the warmest, and a step past the top or bottom repeats that row.
  var padded = List.filled(warmest.size + 2 * zoom, Temperature.min_value())
  padded[zoom..zoom + warmest.size].copy_from(warmest)
  for step in 1..zoom + 1 {
    invariant every x, temperature in warmest {
      every limit: Int {
        (temperature >= limit) == is_near_dry(survey, limit, view.left + x, y, step - 1)
      }
    }

    raise(
      edit warmest,
      padded[zoom - step..][..warmest.size],
      padded[zoom + step..][..warmest.size],
      survey.estimates_in_row(max(y - step, view.top)),
      survey.estimates_in_row(min(y + step, view.bottom() - 1)),
    )
  }

  warmest
}

// One pass over all four is faster than a pass over each.
simd fn raise(
  edit warmest: [Temperature],
  left: [Temperature],
  right: [Temperature],
  above: [Temperature],
  below: [Temperature],
) {
  require left.size == warmest.size,
    right.size == warmest.size,
    above.size == warmest.size,
    below.size == warmest.size
  claim every x, temperature in warmest {
    temperature == max(old warmest[x], max(max(left[x], right[x]), max(above[x], below[x])))
  }

  for x in 0..warmest.size {
    warmest[x] = max(warmest[x], max(max(left[x], right[x]), max(above[x], below[x])))
  }
}
