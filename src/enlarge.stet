// Enlarges the thermal grid to one temperature for each pixel in view, by joint bilateral
// upsampling.
//
// A pixel's temperature is a weighted mean of the 4 by 4 samples around it. A sample weighs more
// the nearer it is, and the more its part of the photograph looks like the pixel, so little crosses
// a visible edge. The weights are integers and none is negative, so a mean can't overshoot.

import ./alignment { Axis, steps }
import ./guide
import ./raster { Color, Grid, Picture, Temperature }

// How many pixels of a row are blended at once.
const lanes = 32

// How many rows a core takes at a time.
const band_height = 16

data Sample { color: Color, reading: Temperature }

// Neighboring pixels of a row that share the same samples.
data Run { window: Size, start: Size, end: Size }

// What's the same for every row. Each list of weights is for one of a window's four columns.
data Columns { runs: List<Run>, weights: [List<u8>; 4] }

// The lists that hold a row have room for a block that starts at its last pixel.
data Planes { red: List<u8>, green: List<u8>, blue: List<u8> }
data Sums { readings: List<i32>, weights: List<u16> }

// Returns the temperatures of the pixels in view, a row at a time.
internal fn enlarge(photo: Picture, grid: Grid, columns: Axis, rows: Axis) -> List<Temperature> {
  samples = padded_samples(grid, guide.sample_colors(photo, columns, rows))
  across = plan_columns(columns)
  width = columns.size()

  var temperatures = List.filled(width * rows.size(), Temperature(0))
  temperatures.parallel_chunks(width * band_height, (first, edit band) => {
    blank = List.filled(width + lanes, u8(0))
    var planes = Planes { red: blank, green: blank, blue: blank }
    var sums = Sums { readings: List.filled(blank.size, 0), weights: List.filled(blank.size, 0) }
    for i in 0..band.size / width {
      y = first / width + i
      rgb = photo.row(rows.start + y)[3 * columns.start..3 * (columns.start + width)]
      split_channels(rgb, edit planes.red, edit planes.green, edit planes.blue)

      top = window_at(rows.positions[y])
      blend_row(planes, across, samples[top..top + 4], nearness_at(rows.positions[y]), edit sums)
      divide(sums.readings, sums.weights, edit band.chunk(i, width))
    }
  })

  temperatures
}

// Repeats the outer samples twice on every side, so that no window is cut off.
fn padded_samples(grid: Grid, colors: [List<Color>]) -> List<List<Sample>> {
  List.filled_by(grid.height + 4, y => List.filled_by(grid.width + 4, x => {
    row = (y - 2).clamp(0, grid.height - 1)
    column = (x - 2).clamp(0, grid.width - 1)
    Sample { color: colors[row][column], reading: grid.reading(column, row) }
  }))
}

// Returns the first of the four padded samples whose middles are nearest to a position.
fn window_at(position: Size) -> Size { (position + steps / 2) / steps }

// Returns the weights of those four samples.
fn nearness_at(position: Size) -> [u8; 4] { splines[(position + steps / 2) % steps] }

const splines: List<[u8; 4]> = List.filled_by(steps, spline)

// A cubic B-spline, whose weights add up to 256. Sharper cubics have negative weights, which would
// draw a cold fringe beside a hot pipe.
fn spline(step: Int) -> [u8; 4] {
  rest = steps - step
  unit = 6 * steps * steps * steps / 256
  first = (rest * rest * rest + unit / 2) / unit
  last = (step * step * step + unit / 2) / unit
  second = (4 * steps.pow(3) - 6 * steps * step * step + 3 * step.pow(3) + unit / 2) / unit
  [u8(first), u8(second), u8(256 - first - second - last), u8(last)]
}

fn plan_columns(columns: Axis) -> Columns {
  blank = List.filled(columns.size() + lanes, u8(64))
  var plan = Columns { runs: [], weights: [blank, blank, blank, blank] }
  for x, position in columns.positions {
    for i, weight in nearness_at(position) { plan.weights[i][x] = weight }
    if edit plan.runs.last() is some(run) and run.window == window_at(position) {
      run.end = x + 1
    } else {
      plan.runs.push(Run { window: window_at(position), start: x, end: x + 1 })
    }
  }

  plan
}

simd fn split_channels(rgb: [u8], edit red: [u8], edit green: [u8], edit blue: [u8]) {
  require rgb.size <= 3 * min(red.size, min(green.size, blue.size))

  for x in 0..rgb.size / 3 {
    red[x] = rgb[3 * x]
    green[x] = rgb[3 * x + 1]
    blue[x] = rgb[3 * x + 2]
  }
}

// A block may reach past the end of its run. The runs go from left to right, so the next one
// overwrites those lanes.
simd fn blend_row(
  planes: Planes,
  across: Columns,
  samples: [List<Sample>],
  down: [u8; 4],
  edit sums: Sums,
) {
  require samples.size == 4

  for run in across.runs {
    for at in run.start..run.end by lanes {
      red = planes.red[at..at + lanes]
      green = planes.green[at..at + lanes]
      blue = planes.blue[at..at + lanes]

      // A pixel's weights add up to less than 2^16, so neither sum can wrap.
      var readings = [i32(0); lanes], weights = [u16(0); lanes]
      for j in 0..4 {
        window = samples[j][run.window..run.window + 4]
        for i in 0..4 {
          sample = window[i]
          nearness = across.weights[i][at..at + lanes]
          for k in 0..lanes {
            color = Color { red: red[k], green: green[k], blue: blue[k] }
            weight = scaled(u16(nearness[k]) * u16(down[j]), likeness(color, sample.color))
            weights[k] = weights[k] +% weight
            readings[k] = readings[k] +% i32(weight) * i32(sample.reading)
          }
        }
      }

      sums.readings[at..at + lanes].copy_from(readings)
      sums.weights[at..at + lanes].copy_from(weights)
    }
  }
}

// How alike two colors are, out of 2^16. It falls steeply as they part, and is least once their
// channels differ by 63 in all. It stays at 1/256 from there, so that a pixel which is unlike all
// its samples still gets a smooth blend of them.
inline fn likeness(a: Color, b: Color) -> u16 {
  distance =
    gap(a.red, b.red).saturating_add(gap(a.green, b.green)).saturating_add(gap(a.blue, b.blue))

  closeness = 4 * u16(63 - min(distance, 63))
  squared = closeness * closeness
  scaled(squared, squared) + 256
}

inline fn gap(a: u8, b: u8) -> u8 { max(a, b) - min(a, b) }

// Multiplies by a fraction that's out of 2^16.
inline fn scaled(amount: u16, fraction: u16) -> u16 { u16((u32(amount) * u32(fraction)) >> 16) }

// Turns each pixel's sums into their mean, rounded to the nearest hundredth of a degree.
simd fn divide(readings: [i32], weights: [u16], edit means: [Temperature]) {
  require means.size <= readings.size, means.size <= weights.size

  // Rounding never takes a mean past a temperature that the exact mean doesn't pass.
  claim every x, mean in means {
    every limit: Temperature {
      (if readings[x] >= limit * weights[x] { mean >= limit })
        and (if readings[x] <= limit * weights[x] { mean <= limit })
    }
  }

  for x in 0..means.size {
    weight = i32(weights[x])
    half = if readings[x] < 0 { -(weight / 2) } else { weight / 2 }
    means[x] = Temperature((readings[x] + half) / weight)
  }
}
