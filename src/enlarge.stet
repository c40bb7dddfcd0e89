// Enlarges the thermal grid to one temperature for each pixel in view, by joint bilateral
// upsampling.
//
// A pixel's temperature is a weighted mean of the 4 by 4 samples around it. A sample weighs more
// the nearer it is, and the more its part of the photograph looks like the pixel, so little crosses
// a visible edge. The weights are integers and none is negative, so a mean can't overshoot.
//
// Following the photograph can also leave real damp out, in two ways, and each has its own repair:
// - A peak is a sample that stands out from its neighbors. If its cell doesn't show it, the peak is
//   lost, and enlarge_peaks.stet restores it by blending in its reading.
// - Any other cell of a patch is measured by its depth, which is how far it is from the wall around
//   the patch. If it's drawn too shallow, enlarge_depth.stet deepens it by blending in what a blank
//   photograph would give.

part enlarge_cells, enlarge_depth, enlarge_peaks, enlarge_proof

import parallel
import ./alignment { Axis, steps }
import ./guide
import ./range { Range }
import ./raster { Color, Grid, Picture, Side, Temperature }

// How many pixels of a row are blended at once.
const lanes = 32

// The weights of four samples in a line.
type Spline = [u8; 4] where Int(it[0]) + it[1] + it[2] + it[3] == 256

data Sample { color: Color, reading: Temperature }

// Neighboring pixels of a row that share the same samples, and are blended at once.
data Block { window: Size, start: Size, end: Size }

// What's the same for every row. Each list of weights is for one of a window's four columns.
type Columns { positions: List<Size>, blocks: List<Block>, weights: [List<u8>; 4] }
  claim covers(@blocks, @positions, @positions.size)
  claim every i in 0..4 { @weights[i].size == @positions.size + lanes }
  claim every x in 0..@positions.size + lanes { total(@spline_at(x), 4) == 256 }

// The lists that hold a row have room for a block that starts at its last pixel.
data Planes { red: List<u8>, green: List<u8>, blue: List<u8> }
data Sums { readings: List<i32>, weights: List<u16> }

// Returns a list of temperatures for each row of pixels in view.
internal fn enlarge(
  photo: Picture,
  grid: Grid,
  columns: Axis,
  rows: Axis,
) -> List<List<Temperature>> {
  require columns.samples == grid.width, rows.samples == grid.height
  claim is_within_samples(result, grid, columns, rows)

  samples = padded_samples(grid, guide.sample_colors(photo, columns, rows))
  across = plan_columns(columns)
  var temperatures = parallel.filled_by(rows.size(), y => {
    rgb = photo.row(rows.start + y)[3 * columns.start..3 * (columns.start + columns.size())]
    top = window_at(rows.positions[y])
    enlarge_row(rgb, across, samples[top..top + 4], nearness_at(rows.positions[y]))
  })

  lost_peaks = find_lost_peaks(temperatures, grid, columns, rows)
  shallow = find_shallow_cells(temperatures, samples, lost_peaks, columns, rows)
  temperatures.parallel_each((y, edit row) => {
    top = window_at(rows.positions[y])
    down = nearness_at(rows.positions[y])
    deepen_cells(edit row, across, samples[top..top + 4], shallow[top..top + 4], down)
    restore_peaks(edit row, across, samples[top..top + 4], lost_peaks[top..top + 4], down)
  })

  temperatures
}

fn enlarge_row(
  rgb: [u8],
  across: Columns,
  samples: [List<Sample>],
  down: Spline,
) -> List<Temperature> {
  require samples.size == 4
  claim result.size == across.positions.size
  claim every x, position in across.positions {
    coldest(samples, window_at(position)) <= result[x] <= warmest(samples, window_at(position))
  }

  room = across.positions.size + lanes
  var planes = Planes {
    red: List.filled(room, 0),
    green: List.filled(room, 0),
    blue: List.filled(room, 0),
  }

  split_channels(rgb, edit planes.red, edit planes.green, edit planes.blue)

  var sums = Sums { readings: List.filled(room, 0), weights: List.filled(room, 0) }
  blend_row(planes, across, samples, down, edit sums)

  var means = List.filled(across.positions.size, Temperature(0))
  divide(sums.readings, sums.weights, edit means)
  means
}

fn padded_samples(grid: Grid, colors: [List<Color>]) -> List<List<Sample>> {
  claim result.size == grid.height + 2 * padding
  claim every y, row in result {
    row.size == grid.width + 2 * padding and every x, sample in row {
      sample.reading == nearest_reading(grid, x - padding, y - padding)
    }
  }

  padded(grid.width, grid.height, (column, row) => {
    Sample { color: colors[row][column], reading: grid.reading(column, row) }
  })
}

// Returns the first of the four padded samples whose middles are nearest to a position.
fn window_at(position: Size) -> Size { (position + steps / 2) / steps }

// Returns the weights of those four samples.
fn nearness_at(position: Size) -> Spline { splines[(position + steps / 2) % steps] }

const splines: List<Spline> = List.filled_by(steps, spline)

// A cubic B-spline, whose weights add up to 256. Sharper cubics have negative weights, which would
// draw a cold fringe beside a hot pipe.
fn spline(step: Int) -> Spline {
  rest = steps - step
  unit = 6 * steps * steps * steps / 256
  first = (rest * rest * rest + unit / 2) / unit
  last = (step * step * step + unit / 2) / unit
  second = (4 * steps.pow(3) - 6 * steps * step * step + 3 * step.pow(3) + unit / 2) / unit
  [u8(first), u8(second), u8(256 - first - second - last), u8(last)]
}

fn plan_columns(columns: Axis) -> Columns {
  claim result.positions == columns.positions

  var blocks = List<Block>()
  for x, position in columns.positions {
    window = window_at(position)
    if edit blocks.last() is some(block) and block.window == window and x < block.start + lanes {
      block.end = x + 1
    } else {
      blocks.push(Block { window, start: x, end: x + 1 })
    }
  }

  nearness = (columns.positions + List.filled(lanes, 0)).map(nearness_at)
  weights = [
    nearness.map(w => w[0]),
    nearness.map(w => w[1]),
    nearness.map(w => w[2]),
    nearness.map(w => w[3]),
  ]
  Columns { positions: columns.positions, blocks, weights }
}

simd fn split_channels(rgb: [u8], edit red: [u8], edit green: [u8], edit blue: [u8]) {
  require rgb.size <= 3 * min(red.size, min(green.size, blue.size))

  for x in 0..rgb.size / 3 {
    red[x] = rgb[3 * x]
    green[x] = rgb[3 * x + 1]
    blue[x] = rgb[3 * x + 2]
  }
}

// A block's lanes may reach past its end. The blocks go from left to right, so the next one
// overwrites those.
simd fn blend_row(
  planes: Planes,
  across: Columns,
  samples: [List<Sample>],
  down: Spline,
  edit sums: Sums,
) {
  require samples.size == 4
  claim every x, position in across.positions {
    is_between(
      sums.readings[x],
      sums.weights[x],
      coldest(samples, window_at(position)),
      warmest(samples, window_at(position)),
    )
  }

  for n, block in across.blocks {
    invariant every x in 0..(if n == 0 { 0 } else { across.blocks[n - 1].end }) {
      x < sums.readings.size
        and x < sums.weights.size
        and is_between(
          sums.readings[x],
          sums.weights[x],
          coldest(samples, window_at(across.positions[x])),
          warmest(samples, window_at(across.positions[x])),
        )
    }

    at = block.start
    (readings, weights) = blend_block(planes, across, at, samples, block.window, down)
    sums.readings[at..at + lanes].copy_from(readings)
    sums.weights[at..at + lanes].copy_from(weights)
  }
}

inline fn blend_block(
  planes: Planes,
  across: Columns,
  at: Size,
  samples: [List<Sample>],
  window: Size,
  down: Spline,
) -> ([i32; lanes], [u16; lanes]) {
  require samples.size == 4
  claim every k in 0..lanes {
    is_between(result.0[k], result.1[k], coldest(samples, window), warmest(samples, window))
  }

  spec low = coldest(samples, window)
  spec high = warmest(samples, window)
  red = planes.red[at..at + lanes]
  green = planes.green[at..at + lanes]
  blue = planes.blue[at..at + lanes]

  // A pixel's weights add up to less than 2^16, so neither sum can wrap. Guards on the two
  // additions would make this four times as slow.
  var readings = [i32(0); lanes], weights = [u16(0); lanes]
  for j in 0..4 {
    invariant every k in 0..lanes {
      is_between(readings[k], weights[k], low, high)
        and fits(weights[k], across.spline_at(at + k), down, j, 0)
    }

    row = samples[j][window..window + 4]
    for i in 0..4 {
      invariant every k in 0..lanes {
        is_between(readings[k], weights[k], low, high)
          and fits(weights[k], across.spline_at(at + k), down, j, i)
      }

      sample = row[i]
      nearness = across.weights[i][at..at + lanes]
      for k in 0..lanes {
        invariant every l in 0..lanes {
          is_between(readings[l], weights[l], low, high)
            and fits(weights[l], across.spline_at(at + l), down, j, if l < k { i + 1 } else { i })
        }

        color = Color { red: red[k], green: green[k], blue: blue[k] }
        weight = scaled(u16(nearness[k]) * u16(down[j]), likeness(color, sample.color))
        proof next_fits(weights[k], weight, across.spline_at(at + k), down, j, i)
        proof stays_between(readings[k], weights[k], sample.reading, weight, low, high)
        weights[k] = weights[k] +% weight
        readings[k] = readings[k] +% i32(weight) * i32(sample.reading)
      }
    }
  }

  (readings, weights)
}

// How alike two colors are, out of 2^16. It falls steeply as they part, and is least once their
// channels differ by 63 in all. It stays at 1/256 from there, so that a pixel which is unlike all
// its samples still gets a smooth blend of them.
inline fn likeness(a: Color, b: Color) -> u16 {
  difference =
    gap(a.red, b.red).saturating_add(gap(a.green, b.green)).saturating_add(gap(a.blue, b.blue))

  closeness = 4 * u16(63 - min(difference, 63))
  squared = closeness * closeness
  scaled(squared, squared) + 256
}

inline fn gap(a: u8, b: u8) -> u8 { max(a, b) - min(a, b) }

// Multiplies by a fraction that's out of 2^16.
inline fn scaled(amount: u16, fraction: u16) -> u16 { u16((u32(amount) * u32(fraction)) >> 16) }

// Turns each pixel's sums into their mean, rounded to the nearest hundredth of a degree.
simd fn divide(readings: [i32], weights: [u16], edit means: [Temperature]) {
  require means.size <= readings.size, means.size <= weights.size

  // Rounding never takes a mean past a temperature that the exact mean doesn't pass.
  claim every x, mean in means {
    every limit: Temperature {
      (if readings[x] >= limit * weights[x] { mean >= limit })
        and (if readings[x] <= limit * weights[x] { mean <= limit })
    }
  }

  for x in 0..means.size {
    weight = i32(weights[x])
    half = if readings[x] < 0 { -(weight / 2) } else { weight / 2 }
    means[x] = Temperature((readings[x] + half) / weight)
  }
}
