// Finds the coldest and the warmest temperatures in a survey's view.
//
// A pixel has two temperatures: its estimate, which is the enlarged one, and the sensor's reading.
// Each function's name says whether it covers the estimates, the readings or both.

part of survey

// Whether that's the enlarged temperature or the reading of a pixel in view.
internal spec fn Survey.shows(self, temperature: Int) -> Bool {
  any point: Point {
    @is_in_view(point.x, point.y)
      and (@estimate(point.x, point.y) == temperature or @reading(point.x, point.y) == temperature)
  }
}

// Whether a range holds every enlarged temperature, and each of its ends comes from a pixel.
internal spec fn Survey.is_range_of_estimates(self, range: Range) -> Bool {
  @shows(range.coldest) and @shows(range.warmest) and every row in @temperatures {
    every temperature in row { range.coldest <= temperature <= range.warmest }
  }
}

internal fn Survey.range_of_estimates(self) -> Range {
  claim @is_range_of_estimates(result)

  prove every y, row in @temperatures {
    every x, temperature in row { @shows(temperature) }
  } by {
    is_shown_at(self, Point { x: @columns.start + x, y: @rows.start + y })
  }

  range_of_estimates_in(@temperatures)
}

// This loop is apart from what's claimed of the survey's pixels, since the prover finds their joint
// proof only some of the time.
simd fn range_of_estimates_in(rows: [List<Temperature>]) -> Range {
  claim every row in rows {
    every temperature in row { result.coldest <= temperature <= result.warmest }
  }

  claim any row in rows { row.has(result.coldest) }
  claim any row in rows { row.has(result.warmest) }

  var coldest = rows[0][0], warmest = rows[0][0]
  for row in rows {
    for temperature in row {
      coldest = min(coldest, temperature)
      warmest = max(warmest, temperature)
    }
  }

  Range { coldest, warmest }
}

// Covers just the readings that are under a pixel in view, since the grid may have others.
internal fn Survey.range_of_readings(self) -> Range {
  claim every point: Point {
    if @is_in_view(point.x, point.y) {
      result.coldest <= @reading(point.x, point.y) <= result.warmest
    }
  }

  claim @shows(result.coldest) and @shows(result.warmest)

  range = range_of_readings_among(@grid, @columns.samples_in_view(), @rows.samples_in_view())
  prove every y, down in @rows.positions {
    every x, across in @columns.positions {
      @shows(@grid.readings.get(down / steps * @grid.width + across / steps) else 0)
    }
  } by {
    is_shown_at(self, Point { x: @columns.start + x, y: @rows.start + y })
  }

  range
}

proof fn is_shown_at(survey: Survey, point: Point) {
  require survey.is_in_view(point.x, point.y)
  claim survey.shows(survey.estimate(point.x, point.y))
    and survey.shows(survey.reading(point.x, point.y))
}

spec fn is_among(grid: Grid, columns: [Size], rows: [Size], reading: Int) -> Bool {
  any row in rows {
    any column in columns {
      (grid.readings.get(row * grid.width + column) else 0) == reading
    }
  }
}

fn range_of_readings_among(grid: Grid, columns: [Size], rows: [Size]) -> Range {
  claim is_among(grid, columns, rows, result.coldest)
    and is_among(grid, columns, rows, result.warmest)
  claim every row in rows {
    every column in columns {
      result.coldest <= (grid.readings.get(row * grid.width + column) else 0) <= result.warmest
    }
  }

  var coldest = grid.reading(columns[0], rows[0]), warmest = coldest
  for row in rows {
    for column in columns {
      coldest = min(coldest, grid.reading(column, row))
      warmest = max(warmest, grid.reading(column, row))
    }
  }

  Range { coldest, warmest }
}

// Whether a pixel is in view, and in none of the rectangles.
internal spec fn is_outside(survey: Survey, rects: [Rect], x: Int, y: Int) -> Bool {
  survey.is_in_view(x, y) and every rect in rects { not rect.covers(x, y) }
}

// Whether a pixel's enlarged temperature and its reading are both from `low` to `high`.
internal spec fn are_both_in(survey: Survey, low: Int, high: Int, x: Int, y: Int) -> Bool {
  low <= survey.estimate(x, y) <= high and low <= survey.reading(x, y) <= high
}

// Whether a pixel of the row that's outside the rectangles has that enlarged temperature or
// reading.
spec fn is_in_row(survey: Survey, rects: [Rect], y: Int, temperature: Int) -> Bool {
  any x in 0..survey.photo.width {
    is_outside(survey, rects, x, y)
      and (survey.estimate(x, y) == temperature or survey.reading(x, y) == temperature)
  }
}

// Whether each end of a range comes from a pixel that's outside the rectangles.
spec fn is_tight(survey: Survey, rects: [Rect], range: Range) -> Bool {
  (any y in 0..survey.photo.height { is_in_row(survey, rects, y, range.coldest) })
    and any y in 0..survey.photo.height { is_in_row(survey, rects, y, range.warmest) }
}

// Covers the pixels that are in view and in none of the rectangles, and is none if there are none.
internal fn Survey.range_of_both_outside(self, rects: [Rect]) -> Range? {
  claim every point: Point {
    if is_outside(self, rects, point.x, point.y) {
      result is some(range) and are_both_in(self, range.coldest, range.warmest, point.x, point.y)
    }
  }

  claim if result is some(range) { is_tight(self, rects, range) }

  view = @view()
  var so_far: Range? = none
  for y in view.top..view.bottom() {
    invariant every point: Point {
      if point.y < y and is_outside(self, rects, point.x, point.y) {
        so_far is some(range) and are_both_in(self, range.coldest, range.warmest, point.x, point.y)
      }
    }

    row = range_of_both_in_row(self, rects, y) else continue
    so_far = row.union(so_far else row)
  }

  so_far
}

fn range_of_both_in_row(survey: Survey, rects: [Rect], y: Int) -> Range? {
  claim every x: Int {
    if is_outside(survey, rects, x, y) {
      result is some(range) and are_both_in(survey, range.coldest, range.warmest, x, y)
    }
  }

  claim if result is some(range) {
    is_in_row(survey, rects, y, range.coldest) and is_in_row(survey, rects, y, range.warmest)
  }

  is_wanted = outside_in_row(rects, Rect { ..survey.view(), top: y, height: 1 })
  estimates = try range_where(survey.estimates_in_row(y), is_wanted)
  readings = try range_where(survey.readings_in_row(y), is_wanted)
  estimates.union(readings)
}

fn outside_in_row(rects: [Rect], row: Rect) -> List<Bool> {
  proved require row.height == 1
  claim result.size == row.width and every i, is_clear in result {
    is_clear == every rect in rects { not rect.covers(row.left + i, row.top) }
  }

  var outside = List.filled(row.width, true)
  for rect in rects {
    part = rect.part_in(row) else continue
    outside[part.left - row.left..part.right() - row.left].fill(false)
  }

  outside
}

// It takes a row's estimates or its readings, and is none if no pixel is wanted.
simd fn range_where(temperatures: [Temperature], is_wanted: [Bool]) -> Range? {
  require temperatures.size == is_wanted.size
  claim every x, temperature in temperatures {
    if is_wanted[x] {
      result is some(range) and range.coldest <= temperature <= range.warmest
    }
  }

  claim if result is some(range) {
    (any x, temperature in temperatures { is_wanted[x] and temperature == range.coldest })
      and any x, temperature in temperatures { is_wanted[x] and temperature == range.warmest }
  }

  // One that isn't wanted counts as a value that can't win, so that the loop has no branch.
  var coldest = Temperature.max_value(), warmest = Temperature.min_value()
  for x, temperature in temperatures {
    invariant (coldest == Temperature.max_value() and warmest == Temperature.min_value())
      or ((any i, other in temperatures { is_wanted[i] and other == coldest })
        and any i, other in temperatures { is_wanted[i] and other == warmest })

    coldest = min(coldest, if is_wanted[x] { temperature } else { Temperature.max_value() })
    warmest = max(warmest, if is_wanted[x] { temperature } else { Temperature.min_value() })
  }

  if coldest <= warmest { Range { coldest, warmest } } else { none }
}
