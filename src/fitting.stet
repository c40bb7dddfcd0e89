// Finds the temperatures that a fitted scale has to hold, when it ignores some rectangles.

import ./colors { Scale }
import ./raster { Rect, Temperature }
import ./survey { Survey }

// Its ends are backward, so the first temperature that it's widened for replaces both.
const nothing = Scale { coldest: Temperature.max_value(), warmest: Temperature.min_value() }

// Whether a pixel is in view, and in none of the rectangles.
internal spec fn is_outside(survey: Survey, rects: [Rect], x: Int, y: Int) -> Bool {
  survey.is_in_view(x, y) and every rect in rects { not rect.covers(x, y) }
}

internal spec fn is_on_scale(survey: Survey, scale: Scale, x: Int, y: Int) -> Bool {
  scale.coldest <= survey.estimate(x, y) <= scale.warmest
    and scale.coldest <= survey.reading(x, y) <= scale.warmest
}

// Returns the coldest and the warmest of the enlarged temperatures and the readings, of the pixels
// that are in view and in none of the rectangles. It's none if there's no such pixel.
internal fn extremes_outside(survey: Survey, rects: [Rect]) -> Scale? {
  view = survey.view()
  var extremes = nothing
  for y in view.top..view.bottom() {
    is_wanted = outside_in_row(rects, Rect { ..view, top: y, height: 1 })
    extremes = extremes
      .union(extremes_where(survey.estimates_in_row(y), is_wanted))
      .union(extremes_where(survey.readings_in_row(y), is_wanted))
  }

  if extremes.coldest <= extremes.warmest { extremes } else { none }
}

fn outside_in_row(rects: [Rect], row: Rect) -> List<Bool> {
  var outside = List.filled(row.width, true)
  for rect in rects {
    part = rect.part_in(row) else continue
    outside[part.left - row.left..part.right() - row.left].fill(false)
  }

  outside
}

simd fn extremes_where(temperatures: [Temperature], is_wanted: [Bool]) -> Scale {
  require temperatures.size == is_wanted.size

  var coldest = nothing.coldest, warmest = nothing.warmest
  for x, temperature in temperatures {
    coldest = min(coldest, if is_wanted[x] { temperature } else { nothing.coldest })
    warmest = max(warmest, if is_wanted[x] { temperature } else { nothing.warmest })
  }

  Scale { coldest, warmest }
}
