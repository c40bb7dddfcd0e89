// Works out where each pixel of the photograph falls on the thermal grid.
//
// Both cameras are taken to be pinholes that face a flat wall squarely. So a pixel's column decides
// the grid's column and its row decides the grid's row, and each axis is aligned by itself.

import ./raster { Side }

pub type Millimeters = Decimal(2)

// The ranges reach well past any real rig, and keep the products below within 128 bits.
pub type Distance = Millimeters where 1 <= it <= 1_000_000
pub type Extent = Millimeters where 1 <= it <= 100_000
pub type Offset = Millimeters where -100_000 <= it <= 100_000

// One meter, in the hundredths of a millimeter that a length counts.
const meter = 100_000

// A field of view, as the size of the wall that the camera sees from one meter away.
pub data Lens { width: Extent, height: Extent }

pub data BadAngle { degrees: F64 }

pub BadAngle is Shown {
  fn text(self) -> Text {
    "a field of view must be from 0.06 to 177.7 degrees, and not {@degrees}"
  }
}

// Takes the horizontal and vertical fields of view, as a data sheet gives them.
pub fn Lens.from_degrees(across: F64, down: F64) -> Lens fails BadAngle {
  Lens { width: extent_of(across), height: extent_of(down) }
}

fn extent_of(degrees: F64) -> Extent fails BadAngle {
  if not (0.06 <= degrees <= 177.7) { fail BadAngle { degrees } }
  Millimeters.from_float(2000.0 * (degrees / 2.0).to_radians().tan(), :half_even)
    else panic("the tangent of such an angle is small")
}

// How the two cameras are mounted. Right and down are as they appear in the photograph.
pub data Rig {
  photo: Lens,
  thermal: Lens,

  // Where the thermal lens is, measured from the photo lens.
  offset_right: Offset = 0,
  offset_down: Offset = 0,

  // If the cameras aren't quite parallel, how far the thermal one's aim drifts in each meter.
  drift_right: Offset = 0,
  drift_down: Offset = 0,
}

// A position on the grid counts this many steps for each sample, from the grid's left or top edge.
internal const steps = 256

// One axis of the scene.
internal data Geometry {
  pixels: Side,
  samples: Side,
  photo_extent: Extent,
  thermal_extent: Extent,
  offset: Offset,
  drift: Offset,
  distance: Distance,
}

internal fn Rig.across(self, pixels: Side, samples: Side, distance: Distance) -> Geometry {
  Geometry {
    pixels,
    samples,
    photo_extent: @photo.width,
    thermal_extent: @thermal.width,
    offset: @offset_right,
    drift: @drift_right,
    distance,
  }
}

internal fn Rig.down(self, pixels: Side, samples: Side, distance: Distance) -> Geometry {
  Geometry {
    pixels,
    samples,
    photo_extent: @photo.height,
    thermal_extent: @thermal.height,
    offset: @offset_down,
    drift: @drift_down,
    distance,
  }
}

// Returns where the middle of a pixel falls on the grid, or none if it's beyond the thermal view.
internal fn Geometry.position(self, pixel: Int) -> Size? {
  require 0 <= pixel < @pixels

  // A pixel is in view exactly when the heat camera saw its point of the wall, and its position is
  // the step of the grid that holds that point.
  claim (result is not none) == @is_in_view(pixel)
  claim if result is some(step) { step < @samples * steps and @falls_on(pixel, step) }

  // These are lengths on the wall, from the point that the photo lens faces. They're all multiplied
  // by 2 * pixels * meter, so that nothing is rounded until the end.
  distance = i128(@distance.units)
  point = i128(2 * pixel + 1 - @pixels) * @photo_extent.units * distance
  view_middle = i128(2 * @pixels) * (@offset.units * meter + @drift.units * distance)
  half_view = i128(@pixels) * @thermal_extent.units * distance

  from_edge = point - view_middle + half_view
  if from_edge < 0 or from_edge >= 2 * half_view { return none }
  Size(from_edge * (@samples * steps) / (2 * half_view))
}

internal spec fn Geometry.is_in_view(self, pixel: Int) -> Bool {
  @step_edge(0) <= @wall_point(pixel) < @step_edge(@samples * steps)
}

spec fn Geometry.falls_on(self, pixel: Int, step: Int) -> Bool {
  @step_edge(step) <= @wall_point(pixel) < @step_edge(step + 1)
}

// Where the middle of a pixel is on the wall, by similar triangles. It's multiplied by
// 2 * pixels * samples * steps * meter, to make it a whole number.
spec fn Geometry.wall_point(self, pixel: Int) -> Int {
  photo_span = @photo_extent.units * @distance.units
  (photo_span * (2 * pixel + 1) - photo_span * @pixels) * @samples * steps
}

// Where a step of the grid begins on the wall, in the same units.
spec fn Geometry.step_edge(self, step: Int) -> Int {
  thermal_span = @thermal_extent.units * @distance.units
  middle = @offset.units * meter + @drift.units * @distance.units
  ((2 * middle - thermal_span) * @samples * steps + 2 * thermal_span * step) * @pixels
}

// The run of pixels that the thermal view covers on one axis, with each one's position on the grid.
internal type Axis {
  pub readonly start: Size,
  pub readonly positions: List<Size>,
  pub readonly samples: Side,
}
  claim every position in @positions { position < @samples * steps }

// Returns none if the thermal view covers no pixel.
internal fn Axis.of(geometry: Geometry) -> Axis? {
  claim if result is some(axis) { axis.follows(geometry) }
  claim if result is none {
    every pixel in 0..geometry.pixels { not geometry.is_in_view(pixel) }
  }

  var start: Size = 0
  while start < geometry.pixels and geometry.position(start) is none { start += 1 }

  var positions = List<Size>()
  for pixel in start..geometry.pixels {
    position = geometry.position(pixel) else break
    positions.push(position)
  }

  if positions.is_empty() { none } else { Axis { start, positions, samples: geometry.samples } }
}

// Whether it has just the pixels that are in view, each at its right position.
internal spec fn Axis.follows(self, geometry: Geometry) -> Bool {
  @samples == geometry.samples
    and @start + @positions.size <= geometry.pixels
    and (every pixel in 0..geometry.pixels {
      geometry.is_in_view(pixel) == (@start <= pixel < @start + @positions.size)
    })
    and every i, position in @positions { geometry.falls_on(@start + i, position) }
}

internal fn Axis.size(self) -> Size { @positions.size }

internal fn Axis.covers(self, pixel: Int) -> Bool { @start <= pixel < @start + @size() }

// Returns the sample whose cell holds the middle of the pixel.
internal fn Axis.sample_under(self, pixel: Int) -> Size? {
  if @covers(pixel) { @positions[pixel - @start] / steps } else { none }
}

// Returns the samples that are under some pixel. That leaves out those beyond the photograph, and
// any that are so small that they fall between two pixels' middles.
internal fn Axis.samples_in_view(self) -> List<Size> {
  claim every position in @positions { result.has(position / steps) }
  claim every sample in result {
    any position in @positions { position / steps == sample }
  }

  var samples = List<Size>()
  for position in @positions {
    if samples.last() != position / steps { samples.push(position / steps) }
  }

  samples
}

// Returns the start and end of the pixels in a sample's cell. If it has none, because it's smaller
// than a pixel or beyond the photograph, that's the next pixel in view, or else the last.
internal fn Axis.footprint(self, sample: Int) -> (Size, Size) {
  require 0 <= sample < @samples

  first = min(@positions.partition_point(position => position < sample * steps), @size() - 1)
  end = @positions.partition_point(position => position < (sample + 1) * steps)
  (@start + first, @start + max(end, first + 1))
}
