// Fits a scale to the labels, and to the pixels that are outside the rectangles that it ignores.

import ./colors { Scale }
import ./labels { Spot }
import ./range { Range }
import ./raster { Point, Rect, Temperature }
import ./survey { Survey }

// Whether a pixel is in view, and in none of the rectangles.
internal spec fn is_outside(survey: Survey, rects: [Rect], x: Int, y: Int) -> Bool {
  survey.is_in_view(x, y) and every rect in rects { not rect.covers(x, y) }
}

// Whether a pixel's enlarged temperature and its reading are both from `low` to `high`.
spec fn is_between(survey: Survey, low: Int, high: Int, x: Int, y: Int) -> Bool {
  low <= survey.estimate(x, y) <= high and low <= survey.reading(x, y) <= high
}

internal spec fn is_on_scale(survey: Survey, scale: Scale, x: Int, y: Int) -> Bool {
  is_between(survey, scale.coldest, scale.warmest, x, y)
}

// Whether a pixel of the row that's outside the rectangles has that enlarged temperature or
// reading.
spec fn is_in_row(survey: Survey, rects: [Rect], y: Int, temperature: Int) -> Bool {
  any x in 0..survey.photo.width {
    is_outside(survey, rects, x, y)
      and (survey.estimate(x, y) == temperature or survey.reading(x, y) == temperature)
  }
}

// Whether each end of a range comes from a pixel that's outside the rectangles.
spec fn is_tight(survey: Survey, rects: [Rect], range: Range) -> Bool {
  (any y in 0..survey.photo.height { is_in_row(survey, rects, y, range.coldest) })
    and any y in 0..survey.photo.height { is_in_row(survey, rects, y, range.warmest) }
}

// Whether a pixel that's outside the rectangles, or any in view if they cover them all, has an
// enlarged temperature or a reading from `low` to `high`.
internal spec fn has_between(survey: Survey, rects: [Rect], low: Int, high: Int) -> Bool {
  covers_view = every point: Point { not is_outside(survey, rects, point.x, point.y) }
  any point: Point {
    survey.is_in_view(point.x, point.y)
      and (covers_view or is_outside(survey, rects, point.x, point.y))
      and (low <= survey.estimate(point.x, point.y) <= high
        or low <= survey.reading(point.x, point.y) <= high)
  }
}

// Whether each pixel that's outside the rectangles, or each in view if they cover them all, is from
// `low` to `high`.
spec fn holds_pixels(survey: Survey, rects: [Rect], low: Int, high: Int) -> Bool {
  (every point: Point {
    if is_outside(survey, rects, point.x, point.y) {
      is_between(survey, low, high, point.x, point.y)
    }
  })
    and if every point: Point { not is_outside(survey, rects, point.x, point.y) } {
      every point: Point {
        if survey.is_in_view(point.x, point.y) { is_between(survey, low, high, point.x, point.y) }
      }
    }
}

// A small patch is drawn milder than it read, and its label has to be on the scale too.
internal fn fit_scale(survey: Survey, rects: [Rect], drawn: Range, spots: [Spot]) -> Scale {
  proved require survey.has_extremes(drawn)
  claim holds_pixels(survey, rects, result.coldest, result.warmest)
  claim every spot in spots { result.coldest <= spot.reading <= result.warmest }
  claim result.is_narrowest((low, high) => {
    has_between(survey, rects, low, high) or any spot in spots { low <= spot.reading <= high }
  })

  pixels = extremes_ignoring(survey, rects, drawn)
  var held = pixels
  for done, spot in spots {
    invariant held.coldest <= pixels.coldest and pixels.warmest <= held.warmest
    invariant every other in spots[..done] { held.coldest <= other.reading <= held.warmest }
    invariant held.coldest == pixels.coldest or any other in spots { other.reading == held.coldest }
    invariant held.warmest == pixels.warmest or any other in spots { other.reading == held.warmest }

    held = held.union(Range.at(spot.reading))
  }

  Scale.around(held.coldest, held.warmest)
}

fn extremes_ignoring(survey: Survey, rects: [Rect], drawn: Range) -> Range {
  proved require survey.has_extremes(drawn)
  claim holds_pixels(survey, rects, result.coldest, result.warmest)
  claim has_between(survey, rects, result.coldest, result.coldest)
  claim has_between(survey, rects, result.warmest, result.warmest)

  if not rects.is_empty() and extremes_outside(survey, rects) is some(range) { return range }
  drawn.union(survey.extreme_readings())
}

// Returns the coldest and the warmest of the enlarged temperatures and the readings, of the pixels
// that are in view and in none of the rectangles. It's none if there's no such pixel.
internal fn extremes_outside(survey: Survey, rects: [Rect]) -> Range? {
  claim every point: Point {
    if is_outside(survey, rects, point.x, point.y) {
      result is some(range) and is_between(survey, range.coldest, range.warmest, point.x, point.y)
    }
  }

  claim if result is some(range) { is_tight(survey, rects, range) }

  view = survey.view()
  var extremes: Range? = none
  for y in view.top..view.bottom() {
    invariant if extremes is some(range) { is_tight(survey, rects, range) }
    invariant every point: Point {
      if point.y < y and is_outside(survey, rects, point.x, point.y) {
        extremes is some(range)
          and is_between(survey, range.coldest, range.warmest, point.x, point.y)
      }
    }

    row = extremes_in_row(survey, rects, y) else continue
    extremes = row.union(extremes else row)
  }

  extremes
}

fn extremes_in_row(survey: Survey, rects: [Rect], y: Int) -> Range? {
  claim every x: Int {
    if is_outside(survey, rects, x, y) {
      result is some(range) and is_between(survey, range.coldest, range.warmest, x, y)
    }
  }

  claim if result is some(range) {
    is_in_row(survey, rects, y, range.coldest) and is_in_row(survey, rects, y, range.warmest)
  }

  is_wanted = outside_in_row(rects, Rect { ..survey.view(), top: y, height: 1 })
  estimates = try extremes_where(survey.estimates_in_row(y), is_wanted)
  readings = try extremes_where(survey.readings_in_row(y), is_wanted)
  estimates.union(readings)
}

fn outside_in_row(rects: [Rect], row: Rect) -> List<Bool> {
  proved require row.height == 1
  claim result.size == row.width and every i, is_clear in result {
    is_clear == every rect in rects { not rect.covers(row.left + i, row.top) }
  }

  var outside = List.filled(row.width, true)
  for rect in rects {
    part = rect.part_in(row) else continue
    outside[part.left - row.left..part.right() - row.left].fill(false)
  }

  outside
}

simd fn extremes_where(temperatures: [Temperature], is_wanted: [Bool]) -> Range? {
  require temperatures.size == is_wanted.size
  claim every x, temperature in temperatures {
    if is_wanted[x] {
      result is some(range) and range.coldest <= temperature <= range.warmest
    }
  }

  claim if result is some(range) {
    (any x, temperature in temperatures { is_wanted[x] and temperature == range.coldest })
      and any x, temperature in temperatures { is_wanted[x] and temperature == range.warmest }
  }

  // One that isn't wanted counts as a value that can't win, so that the loop has no branch.
  var coldest = Temperature.max_value(), warmest = Temperature.min_value()
  for x, temperature in temperatures {
    invariant (coldest == Temperature.max_value() and warmest == Temperature.min_value())
      or ((any i, other in temperatures { is_wanted[i] and other == coldest })
        and any i, other in temperatures { is_wanted[i] and other == warmest })

    coldest = min(coldest, if is_wanted[x] { temperature } else { Temperature.max_value() })
    warmest = max(warmest, if is_wanted[x] { temperature } else { Temperature.min_value() })
  }

  if coldest <= warmest { Range { coldest, warmest } } else { none }
}
