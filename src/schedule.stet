// Lists the damp patches of a survey, with their sizes on the wall.

part schedule_proof

import ./alignment { Millimeters }
import ./font { celsius }
import ./hatch { Margin, is_damp }
import ./raster { Point, Rect, Temperature }
import ./regions { Mask, Region, Run, count_first, first_cell, has_pixel }
import ./ruler { Ruler, SquareMeters }
import ./survey { Survey }

const max_listed = 20

pub data ScheduleRequest {
  // The smallest area that's worth listing, in square centimeters.
  smallest_area: Size,

  // Parts of the photograph that aren't to be counted as a patch, such as a cold window.
  left_out: List<Rect> = [],
}

// All the damp pixels, not left out, that join by sides or corners.
pub data Patch {
  pixels: Size,

  // The smallest rectangle of the photograph that holds it.
  bounds: Rect,

  // Its area on the wall, and the size of its bounds there. They're all rounded up.
  area: SquareMeters,
  width: Millimeters,
  height: Millimeters,

  // The coldest that the sensor read under it, and where.
  reading: Temperature,
  spot: Point,

  // Whether the damp may go on, beyond the view or into a rectangle that's left out.
  is_cut_off: Bool,
}

// Whether its reading is the sensor's at its spot.
internal spec fn Patch.quotes(self, survey: Survey) -> Bool {
  survey.is_in_view(@spot.x, @spot.y) and @reading == survey.reading(@spot.x, @spot.y)
}

spec fn is_counted(survey: Survey, limit: Int, left_out: [Rect], x: Int, y: Int) -> Bool {
  first_cell(survey, limit, left_out, x, y) == :waiting
}

spec fn touch(x: Int, y: Int, other_x: Int, other_y: Int) -> Bool {
  -1 <= x - other_x <= 1 and -1 <= y - other_y <= 1
}

// Whether each of its pixels is damp and not left out, and touches the one before.
internal spec fn is_trail(survey: Survey, limit: Int, left_out: [Rect], trail: [Point]) -> Bool {
  (every point in trail { is_counted(survey, limit, left_out, point.x, point.y) })
    and every i in 1..trail.size {
      touch(trail[i - 1].x, trail[i - 1].y, trail[i].x, trail[i].y)
    }
}

// Whether its spot is damp and not left out, and all the damp that's joined to that spot is in its
// bounds and read no colder.
internal spec fn Patch.spans_its_damp(self, survey: Survey, limit: Int, left_out: [Rect]) -> Bool {
  opaque

  is_counted(survey, limit, left_out, @spot.x, @spot.y) and every trail: List<Point> {
    if trail.first() == @spot and is_trail(survey, limit, left_out, trail) {
      every point in trail {
        @bounds.covers(point.x, point.y) and survey.reading(point.x, point.y) >= @reading
      }
    }
  }
}

// Some damp pixels, and their area on the wall, which is rounded up just once.
pub data Amount { pixels: Size, area: SquareMeters }

pub data Schedule {
  // The patches that are listed, largest first. Each has a reading that's beyond the margin.
  patches: List<Patch>,

  // How many others there are, and their sum.
  unlisted_count: Size,
  unlisted: Amount,

  // These cover every patch, listed or not.
  total: Amount,
  is_cut_off: Bool,

  left_out: Amount,
}

// Whether it counts as many pixels as are damp, and has the right number of them as left out.
internal spec fn Schedule.counts_all(self, survey: Survey, limit: Int, left_out: [Rect]) -> Bool {
  @patches.sum(patch => patch.pixels) + @unlisted.pixels == @total.pixels
    and @total.pixels == count_first(survey, limit, left_out, :waiting)
    and @left_out.pixels == count_first(survey, limit, left_out, :left_out)
}

// Whether each area is that of its own pixels, so that a sum is rounded only once.
internal spec fn Schedule.is_measured_by(self, ruler: Ruler) -> Bool {
  (every patch in @patches { ruler.gives(patch.pixels, patch.area) })
    and ruler.gives(@unlisted.pixels, @unlisted.area)
    and ruler.gives(@total.pixels, @total.area)
    and ruler.gives(@left_out.pixels, @left_out.area)
}

internal fn Schedule.of(
  survey: Survey,
  dry: Temperature,
  margin: Margin,
  request: ScheduleRequest,
) -> Schedule {
  claim every patch in result.patches { patch.quotes(survey) and dry - patch.reading > margin }
  claim every patch in result.patches {
    patch.spans_its_damp(survey, dry - margin, request.left_out)
  }

  claim result.counts_all(survey, dry - margin, request.left_out)
  claim result.is_measured_by(survey.ruler)

  ruler = survey.ruler
  var mask = Mask.new(survey, dry, margin, request.left_out)
  left_out = mask.left_out_pixels()

  var listed = List<Region>(), found = 0, unlisted = 0, is_cut_off = false
  spec var before = mask
  while mask.take_next() is some(region) {
    invariant mask.is_searched()
    invariant listed.sum(other => other.pixels) + unlisted + mask.count(:waiting)
      == count_first(survey, dry - margin, request.left_out, :waiting)

    invariant identical(before, mask)
      and waits_in_whole_patches(survey, dry - margin, request.left_out, mask)
    invariant every other in listed {
      is_whole(survey, dry - margin, request.left_out, other.runs)
        and has_reading_below(survey, other.runs, dry - margin)
        and every run in other.runs { run.left < run.right }
    }

    proof takes_a_whole_patch(survey, dry - margin, request.left_out, before, mask, region.runs)
    spec before = mask
    found += 1
    is_cut_off = is_cut_off or region.is_cut_off

    if not reads_damp(survey, region.runs, dry, margin) {
      unlisted += region.pixels
      continue
    }

    // Among equals, the one that was found first stays ahead.
    listed.insert(listed.partition_point(other => other.pixels >= region.pixels), region)
    last = listed[listed.size - 1].pixels
    if listed.size > max_listed or not ruler.reaches(last, request.smallest_area) {
      listed.truncate(listed.size - 1)
      unlisted += last
    }
  }

  patches = listed.map(region => measure(survey, region))
  prove every i, patch in patches {
    patch.spans_its_damp(survey, dry - margin, request.left_out)
  } by {
    whole_patch_is_spanned(survey, dry - margin, request.left_out, listed[i].runs, patch)
  }

  Schedule {
    patches,
    unlisted_count: found - listed.size,
    unlisted: amount(ruler, unlisted),
    total: amount(ruler, listed.sum(region => region.pixels) + unlisted),
    is_cut_off,
    left_out: amount(ruler, left_out),
  }
}

spec fn has_reading_below(survey: Survey, runs: [Run], limit: Int) -> Bool {
  any run in runs {
    any x in run.left..run.right { survey.reading(x, run.y) < limit }
  }
}

// A neighbor's cold can blur onto wall that the sensor read as dry, and that's no leak of its own.
fn reads_damp(survey: Survey, runs: [Run], dry: Temperature, margin: Margin) -> Bool {
  claim result == has_reading_below(survey, runs, dry - margin)

  for run in runs {
    for x in run.left..run.right {
      if is_damp(candidate_at(survey, x, run.y).reading, dry, margin) { return true }
    }
  }

  false
}

// The lines at the bottom of the report, each whole, even if the picture has to break it.
pub fn Schedule.lines(self) -> List<Text> {
  var lines = List<Text>()
  for i, patch in @patches {
    size = "{patch.width.to_int(:up)}×{patch.height.to_int(:up)}mm"
    lines.push("P{i + 1} {area_text(patch.area, patch.is_cut_off)} {size} {celsius(patch.reading)}")
  }

  if @unlisted_count > 0 {
    lines.push("{@unlisted_count} MORE {area_text(@unlisted.area)}")
  }

  lines.push("TOTAL {area_text(@total.area, @is_cut_off)}")
  if @left_out.pixels > 0 { lines.push("LEFT OUT {area_text(@left_out.area)}") }
  lines
}

fn area_text(area: SquareMeters, is_cut_off: Bool = false) -> Text {
  "{if is_cut_off { "≥" } else { "" }}{area}m²"
}

fn amount(ruler: Ruler, pixels: Size) -> Amount { Amount { pixels, area: ruler.area_of(pixels) } }

fn measure(survey: Survey, region: Region) -> Patch {
  claim result.quotes(survey) and result.pixels == region.pixels
  claim survey.ruler.gives(result.pixels, result.area)
  claim if every run in region.runs { run.left < run.right } {
    result.describes(survey, region.runs)
  }

  bounds = bounds_of(region.runs)
  coldest = coldest_of(survey, region.runs)
  Patch {
    pixels: region.pixels,
    bounds,
    area: survey.ruler.area_of(region.pixels),
    width: survey.ruler.width_of(bounds.width),
    height: survey.ruler.height_of(bounds.height),
    reading: coldest.reading,
    spot: Point { x: coldest.x, y: coldest.y },
    is_cut_off: region.is_cut_off,
  }
}

fn bounds_of(runs: [Run]) -> Rect {
  claim every run in runs {
    every x in run.left..run.right { result.covers(x, run.y) }
  }

  var left = runs[0].left, right = runs[0].right, top = runs[0].y, bottom = runs[0].y + 1
  for run in runs {
    left = min(left, run.left)
    right = max(right, run.right)
    top = min(top, run.y)
    bottom = max(bottom, run.y + 1)
  }

  Rect { left, top, width: right - left, height: bottom - top }
}

// A pixel that could be a patch's spot. The least is chosen, and the fields are compared in order.
data Candidate { reading: Temperature, estimate: Temperature, y: Int, x: Int }

Candidate is Ordered

fn coldest_of(survey: Survey, runs: [Run]) -> Candidate {
  claim survey.is_in_view(result.x, result.y)
    and result.reading == survey.reading(result.x, result.y)
  claim if runs[0].left < runs[0].right { has_pixel(runs, result.x, result.y) }
  claim every run in runs {
    every x in run.left..run.right { survey.reading(x, run.y) >= result.reading }
  }

  var coldest = candidate_at(survey, runs[0].left, runs[0].y)
  for run in runs {
    for x in run.left..run.right {
      candidate = candidate_at(survey, x, run.y)
      if candidate < coldest { coldest = candidate }
    }
  }

  coldest
}

fn candidate_at(survey: Survey, x: Int, y: Int) -> Candidate {
  Candidate {
    reading: survey.reading_at(Point { x, y }) else panic("a damp pixel is in view"),
    estimate: survey.estimate_at(Point { x, y }) else panic("a damp pixel is in view"),
    y,
    x,
  }
}
