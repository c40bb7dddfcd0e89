// A photograph and a thermal grid that have been aligned, with a temperature for each pixel in
// view.

part survey_ranges

import ./alignment { Axis, Distance, Geometry, Rig, steps }
import ./enlarge { enlarge, is_within_samples, is_within_window }
import ./range { Range }
import ./raster { Grid, Picture, Point, Rect, Temperature }
import ./ruler { Ruler }

pub type Survey {
  pub readonly photo: Picture,
  pub readonly grid: Grid,
  internal ruler: Ruler,
  columns: Axis,
  rows: Axis,
  temperatures: List<List<Temperature>>,
}
  claim @columns.start + @columns.positions.size <= @photo.width
  claim @rows.start + @rows.positions.size <= @photo.height

  // No enlarged temperature is outside the range of the samples that produced it.
  claim is_within_samples(@temperatures, @grid, @columns, @rows)

pub data NoOverlap {}

pub NoOverlap is Shown {
  fn text(self) -> Text {
    "at that distance, the thermal view covers none of the photograph"
  }
}

// The distance is from the lenses to the wall.
pub fn Survey.new(take photo: Picture, take grid: Grid, rig: Rig, distance: Distance) -> Survey
    fails NoOverlap {
  // These are written out, so that a slip in `Rig.across` or `Rig.down` can't change the claims
  // too.
  spec across = Geometry {
    pixels: old photo.width,
    samples: old grid.width,
    photo_extent: rig.photo.width,
    thermal_extent: rig.thermal.width,
    offset: rig.offset_right,
    drift: rig.drift_right,
    distance,
  }

  spec down = Geometry {
    pixels: old photo.height,
    samples: old grid.height,
    photo_extent: rig.photo.height,
    thermal_extent: rig.thermal.height,
    offset: rig.offset_down,
    drift: rig.drift_down,
    distance,
  }

  claim if succeeds { result.columns.follows(across) and result.rows.follows(down) }
  claim if succeeds {
    identical(result.photo, old photo) and identical(result.grid, old grid)
  }

  claim if succeeds {
    result.ruler
      == Ruler { columns: old photo.width, rows: old photo.height, lens: rig.photo, distance }
  }

  claim if fails {
    (every x in 0..across.pixels { not across.is_in_view(x) })
      or every y in 0..down.pixels { not down.is_in_view(y) }
  }

  columns = Axis.of(rig.across(photo.width, grid.width, distance)) else fail NoOverlap {}
  rows = Axis.of(rig.down(photo.height, grid.height, distance)) else fail NoOverlap {}
  temperatures = enlarge(photo, grid, columns, rows)
  ruler = Ruler { columns: photo.width, rows: photo.height, lens: rig.photo, distance }
  Survey { photo, grid, ruler, columns, rows, temperatures }
}

internal spec fn Survey.is_in_view(self, x: Int, y: Int) -> Bool {
  @columns.start <= x < @columns.start + @columns.positions.size
    and @rows.start <= y < @rows.start + @rows.positions.size
}

// The reading of the sample whose cell holds a pixel. This and the next are 0 beyond the view.
internal spec fn Survey.reading(self, x: Int, y: Int) -> Int {
  across = @columns.positions.get(x - @columns.start) else return 0
  down = @rows.positions.get(y - @rows.start) else return 0
  @grid.readings.get(down / steps * @grid.width + across / steps) else 0
}

internal spec fn Survey.estimate(self, x: Int, y: Int) -> Int {
  row = @temperatures.get(y - @rows.start) else return 0
  row.get(x - @columns.start) else 0
}

// The part of the photograph that the heat camera saw.
pub fn Survey.view(self) -> Rect {
  claim every point: Point {
    result.covers(point.x, point.y) == @is_in_view(point.x, point.y)
  }

  Rect { left: @columns.start, top: @rows.start, width: @columns.size(), height: @rows.size() }
}

// Returns what the sensor read at a pixel of the photograph, or none beyond the thermal view.
pub fn Survey.reading_at(self, point: Point) -> Temperature? {
  claim (result is not none) == @is_in_view(point.x, point.y)
  claim if result is some(reading) { reading == @reading(point.x, point.y) }

  @grid.reading(try @columns.sample_under(point.x), try @rows.sample_under(point.y))
}

// Returns the enlarged temperature, which is an estimate, or none beyond the thermal view.
pub fn Survey.estimate_at(self, point: Point) -> Temperature? {
  claim (result is not none) == @is_in_view(point.x, point.y)
  claim if result is some(estimate) { estimate == @estimate(point.x, point.y) }
  claim if result is some(estimate) {
    across = @columns.positions[point.x - @columns.start]
    down = @rows.positions[point.y - @rows.start]
    is_within_window(estimate, @grid, across, down)
  }

  // It never shows a wall as colder, or warmer, than anything that the sensor read.
  claim if result is some(estimate) {
    (any reading in @grid.readings { reading <= estimate })
      and any reading in @grid.readings { reading >= estimate }
  }

  if not @view().has(point) { return none }
  @estimates_in_row(point.y)[point.x - @columns.start]
}

// Returns the enlarged temperatures of one row of the photograph, from the view's left edge.
internal fn Survey.estimates_in_row(self, y: Int) -> [Temperature] {
  require @rows.covers(y)

  @temperatures[y - @rows.start]
}

// Returns the readings under one row of the photograph, from the view's left edge.
internal fn Survey.readings_in_row(self, y: Int) -> List<Temperature> {
  require @rows.covers(y)
  claim result.size == @columns.positions.size
  claim every i, reading in result { reading == @reading(@columns.start + i, y) }

  row = @rows.positions[y - @rows.start] / steps
  @columns.positions.map(position => @grid.reading(position / steps, row))
}
