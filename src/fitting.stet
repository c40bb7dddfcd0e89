// Fits a scale to the labels, and to the pixels that are outside the rectangles that it ignores.

import ./colors { Scale }
import ./labels { Spot }
import ./raster { Point, Rect, Temperature }
import ./survey { Survey }

// Its ends are backward, so the first temperature that it's widened for replaces both.
const nothing = Scale { coldest: Temperature.max_value(), warmest: Temperature.min_value() }

// Whether a pixel is in view, and in none of the rectangles.
internal spec fn is_outside(survey: Survey, rects: [Rect], x: Int, y: Int) -> Bool {
  survey.is_in_view(x, y) and every rect in rects { not rect.covers(x, y) }
}

internal spec fn is_on_scale(survey: Survey, scale: Scale, x: Int, y: Int) -> Bool {
  scale.coldest <= survey.estimate(x, y) <= scale.warmest
    and scale.coldest <= survey.reading(x, y) <= scale.warmest
}

// Whether a pixel of the row that's outside the rectangles has that enlarged temperature or
// reading.
spec fn is_in_row(survey: Survey, rects: [Rect], y: Int, temperature: Int) -> Bool {
  any x in 0..survey.photo.width {
    is_outside(survey, rects, x, y)
      and (survey.estimate(x, y) == temperature or survey.reading(x, y) == temperature)
  }
}

// Whether each end of a range comes from a pixel that's outside the rectangles.
spec fn is_tight(survey: Survey, rects: [Rect], range: Scale) -> Bool {
  (any y in 0..survey.photo.height { is_in_row(survey, rects, y, range.coldest) })
    and any y in 0..survey.photo.height { is_in_row(survey, rects, y, range.warmest) }
}

// Whether a pixel that's outside the rectangles, or any in view if they cover them all, has an
// enlarged temperature or a reading from `low` to `high`.
internal spec fn has_between(survey: Survey, rects: [Rect], low: Int, high: Int) -> Bool {
  covers_view = every point: Point { not is_outside(survey, rects, point.x, point.y) }
  any point: Point {
    survey.is_in_view(point.x, point.y)
      and (covers_view or is_outside(survey, rects, point.x, point.y))
      and (low <= survey.estimate(point.x, point.y) <= high
        or low <= survey.reading(point.x, point.y) <= high)
  }
}

// Whether a scale holds each pixel that's outside the rectangles, or each in view if there's none.
spec fn holds_pixels(survey: Survey, rects: [Rect], scale: Scale) -> Bool {
  (every point: Point {
    if is_outside(survey, rects, point.x, point.y) { is_on_scale(survey, scale, point.x, point.y) }
  })
    and if every point: Point { not is_outside(survey, rects, point.x, point.y) } {
      every point: Point {
        if survey.is_in_view(point.x, point.y) { is_on_scale(survey, scale, point.x, point.y) }
      }
    }
}

// A small patch is drawn milder than it read, and its label has to be on the scale too.
internal fn fit_scale(survey: Survey, rects: [Rect], drawn: Scale, spots: [Spot]) -> Scale {
  proved require survey.has_extremes(drawn)
  claim holds_pixels(survey, rects, result)
  claim every spot in spots { result.coldest <= spot.reading <= result.warmest }
  claim result.is_narrowest((low, high) => {
    has_between(survey, rects, low, high) or any spot in spots { low <= spot.reading <= high }
  })

  pixels = extremes_ignoring(survey, rects, drawn)
  var held = pixels
  for done, spot in spots {
    invariant held.coldest <= pixels.coldest and pixels.warmest <= held.warmest
    invariant every other in spots[..done] { held.coldest <= other.reading <= held.warmest }
    invariant held.coldest == pixels.coldest or any other in spots { other.reading == held.coldest }
    invariant held.warmest == pixels.warmest or any other in spots { other.reading == held.warmest }

    held = held.union(Scale.at(spot.reading))
  }

  Scale.around(held.coldest, held.warmest)
}

fn extremes_ignoring(survey: Survey, rects: [Rect], drawn: Scale) -> Scale {
  proved require survey.has_extremes(drawn)
  claim holds_pixels(survey, rects, result)
  claim has_between(survey, rects, result.coldest, result.coldest)
  claim has_between(survey, rects, result.warmest, result.warmest)

  if not rects.is_empty() and extremes_outside(survey, rects) is some(range) { return range }
  drawn.union(survey.extreme_readings())
}

// Returns the coldest and the warmest of the enlarged temperatures and the readings, of the pixels
// that are in view and in none of the rectangles. It's none if there's no such pixel.
internal fn extremes_outside(survey: Survey, rects: [Rect]) -> Scale? {
  claim every point: Point {
    if is_outside(survey, rects, point.x, point.y) {
      result is some(range) and is_on_scale(survey, range, point.x, point.y)
    }
  }

  claim if result is some(range) { is_tight(survey, rects, range) }

  view = survey.view()
  var extremes = nothing
  for y in view.top..view.bottom() {
    invariant extremes == nothing or is_tight(survey, rects, extremes)
    invariant every point: Point {
      if point.y < y and is_outside(survey, rects, point.x, point.y) {
        is_on_scale(survey, extremes, point.x, point.y)
      }
    }

    extremes = extremes.union(extremes_in_row(survey, rects, y))
  }

  if extremes.coldest <= extremes.warmest { extremes } else { none }
}

fn extremes_in_row(survey: Survey, rects: [Rect], y: Int) -> Scale {
  claim every x: Int {
    if is_outside(survey, rects, x, y) { is_on_scale(survey, result, x, y) }
  }

  claim result == nothing
    or (is_in_row(survey, rects, y, result.coldest) and is_in_row(survey, rects, y, result.warmest))

  is_wanted = outside_in_row(rects, Rect { ..survey.view(), top: y, height: 1 })
  extremes_where(survey.estimates_in_row(y), is_wanted)
    .union(extremes_where(survey.readings_in_row(y), is_wanted))
}

fn outside_in_row(rects: [Rect], row: Rect) -> List<Bool> {
  proved require row.height == 1
  claim result.size == row.width and every i, is_clear in result {
    is_clear == every rect in rects { not rect.covers(row.left + i, row.top) }
  }

  var outside = List.filled(row.width, true)
  for rect in rects {
    part = rect.part_in(row) else continue
    outside[part.left - row.left..part.right() - row.left].fill(false)
  }

  outside
}

simd fn extremes_where(temperatures: [Temperature], is_wanted: [Bool]) -> Scale {
  require temperatures.size == is_wanted.size
  claim every x, temperature in temperatures {
    if is_wanted[x] { result.coldest <= temperature <= result.warmest }
  }

  claim result == nothing
    or ((any x, temperature in temperatures { is_wanted[x] and temperature == result.coldest })
      and any x, temperature in temperatures { is_wanted[x] and temperature == result.warmest })

  var coldest = nothing.coldest, warmest = nothing.warmest
  for x, temperature in temperatures {
    coldest = min(coldest, if is_wanted[x] { temperature } else { nothing.coldest })
    warmest = max(warmest, if is_wanted[x] { temperature } else { nothing.warmest })
  }

  Scale { coldest, warmest }
}
