// Fits a scale to the labels, and to the pixels that are outside the rectangles that it ignores.

import ./colors { Scale }
import ./range { Range }
import ./raster { Point, Rect }
import ./spots { Spot }
import ./survey { Survey, are_both_in, is_outside }

internal spec fn is_on_scale(survey: Survey, scale: Scale, x: Int, y: Int) -> Bool {
  are_both_in(survey, scale.coldest, scale.warmest, x, y)
}

// Whether a pixel that's outside the rectangles, or any in view if they cover them all, has an
// enlarged temperature or a reading from `low` to `high`.
internal spec fn has_between(survey: Survey, rects: [Rect], low: Int, high: Int) -> Bool {
  covers_view = every point: Point { not is_outside(survey, rects, point.x, point.y) }
  any point: Point {
    survey.is_in_view(point.x, point.y)
      and (covers_view or is_outside(survey, rects, point.x, point.y))
      and (low <= survey.estimate(point.x, point.y) <= high
        or low <= survey.reading(point.x, point.y) <= high)
  }
}

// Whether each pixel that's outside the rectangles, or each in view if they cover them all, is from
// `low` to `high`.
spec fn holds_pixels(survey: Survey, rects: [Rect], low: Int, high: Int) -> Bool {
  (every point: Point {
    if is_outside(survey, rects, point.x, point.y) {
      are_both_in(survey, low, high, point.x, point.y)
    }
  })
    and if every point: Point { not is_outside(survey, rects, point.x, point.y) } {
      every point: Point {
        if survey.is_in_view(point.x, point.y) { are_both_in(survey, low, high, point.x, point.y) }
      }
    }
}

// The scale holds readings as well as enlarged temperatures, since a small patch is drawn milder
// than it read. `all_estimates` is the range of every enlarged temperature in view, ignored or not.
// The caller needs that for the legend anyway, so passing it saves a second pass over the pixels.
internal fn fit_scale(survey: Survey, rects: [Rect], all_estimates: Range, spots: [Spot]) -> Scale {
  proved require survey.is_range_of_estimates(all_estimates)
  claim holds_pixels(survey, rects, result.coldest, result.warmest)
  claim every spot in spots { result.coldest <= spot.reading <= result.warmest }
  claim result.is_narrowest((low, high) => {
    has_between(survey, rects, low, high) or any spot in spots { low <= spot.reading <= high }
  })

  pixels = range_of_both_ignoring(survey, rects, all_estimates)
  var held = pixels
  for done, spot in spots {
    invariant held.coldest <= pixels.coldest and pixels.warmest <= held.warmest
    invariant every other in spots[..done] { held.coldest <= other.reading <= held.warmest }
    invariant held.coldest == pixels.coldest or any other in spots { other.reading == held.coldest }
    invariant held.warmest == pixels.warmest or any other in spots { other.reading == held.warmest }

    held = held.union(Range.at(spot.reading))
  }

  Scale.around(held.coldest, held.warmest)
}

// Returns the range of the enlarged temperatures and the readings that a fitted scale has to hold.
fn range_of_both_ignoring(survey: Survey, rects: [Rect], all_estimates: Range) -> Range {
  proved require survey.is_range_of_estimates(all_estimates)
  claim holds_pixels(survey, rects, result.coldest, result.warmest)
  claim has_between(survey, rects, result.coldest, result.coldest)
  claim has_between(survey, rects, result.warmest, result.warmest)

  // With no rectangles, this would give the same answer as the line below. But it visits every
  // pixel, which nearly doubles the time to draw a report, and that line visits only the samples.
  if not rects.is_empty() and survey.range_of_both_outside(rects) is some(range) { return range }

  // Either nothing is ignored, or all of the view is, which counts as nothing.
  all_estimates.union(survey.range_of_readings())
}
