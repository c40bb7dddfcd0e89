// Finds the cells of a patch that are drawn too shallow, or too much like the wall, and deepens
// them toward what a blank photograph gives.
//
// Such a cell needn't stand out from its neighbors, as a peak does. It may be the mild end of a
// leak, or lie in the middle of one. So it's measured from the wall around the patch.

part of enlarge

// A cell that reads nearer to the wall than this, in hundredths of a degree, isn't part of a patch.
const min_depth = 20

// Two cells look alike if their channels differ by no more than this in all.
const alike = 6

// The wall around a cell. The sign is -1 for a patch that's colder than it, and 1 for a warmer one.
data Wall { reading: Temperature, sign: Int }

fn Wall.depth_of(self, temperature: Int) -> Int { (temperature - @reading) * @sign }

// The temperatures that are at least that deep.
fn Wall.beyond(self, depth: Int) -> Range {
  limit = Temperature(@reading + @sign * depth)
  if @sign < 0 { Range.at_most(limit) } else { Range.at_least(limit) }
}

// Returns whether each cell is too shallow, padded as the samples are. A lost peak is restored
// anyway. Only the readings within two samples come into it, which limits how far one reaches.
fn find_shallow_cells(
  temperatures: [List<Temperature>],
  samples: [List<Sample>],
  lost_peaks: [List<Bool>],
  columns: Axis,
  rows: Axis,
) -> List<List<Bool>> {
  cells = List.filled_by(columns.samples, column => pixels_in(columns, column))
  is_shallow = parallel.filled_by(rows.samples, row => {
    (top, bottom) = pixels_in(rows, row) else return List.filled(columns.samples, false)
    ranges = ranges_along(samples[row..=row + 2 * padding])
    List.filled_by(columns.samples, column => {
      if item_at(lost_peaks, column, row) { return false }

      (left, right) = cells[column] else return false
      near = ranges[column]
      walls = [Wall { reading: near.warmest, sign: -1 }, Wall { reading: near.coldest, sign: 1 }]
      walls.any(wall => {
        fifths = fifths_to_show(standing_of(samples, column, row, wall)) else return false
        depth =
          blank_depth(samples, columns.positions[left..right], rows.positions[top..bottom], wall)
        not shows(temperatures[top..bottom], left, right, wall.beyond((fifths * depth).ceil_div(5)))
      })
    })
  })

  padded(columns.samples, rows.samples, (column, row) => is_shallow[row][column])
}

// Returns the start and end of a cell's pixels, from the view's edge, or none if it has none.
fn pixels_in(axis: Axis, sample: Int) -> (Int, Int)? {
  (start, end) = axis.footprint(sample)
  if axis.sample_under(start) == sample { (start - axis.start, end - axis.start) } else { none }
}

// Takes five padded rows, and returns the range of the 5 by 5 readings around each cell of the
// middle one.
fn ranges_along(lines: [List<Sample>]) -> List<Range> {
  var lows = lines[0].map(sample => sample.reading), highs = lines[0].map(sample => sample.reading)
  for line in lines[1..] {
    for x, sample in line {
      lows[x] = min(lows[x], sample.reading)
      highs[x] = max(highs[x], sample.reading)
    }
  }

  List.filled_by(lows.size - 2 * padding, x => {
    var low = lows[x], high = highs[x]
    for i in 1..=2 * padding {
      low = min(low, lows[x + i])
      high = max(high, highs[x + i])
    }

    Range { coldest: low, warmest: high }
  })
}

// What a cell is to the patch around it. A `slope` has a deeper neighbor, and a `core` has none.
type Standing = wall | fringe | slope | core

fn standing_of(samples: [List<Sample>], column: Int, row: Int, wall: Wall) -> Standing {
  own = item_at(samples, column, row)
  if wall.depth_of(own.reading) < min_depth { return :wall }

  var standing = Standing.core
  for down in -1..2 {
    for across in -1..2 {
      other = item_at(samples, column + across, row + down)
      if not is_deeper(other, own, wall) { continue }
      if is_fringe_of(other, samples, column, row, wall) { return :fringe }
      standing = :slope
    }
  }

  standing
}

// How many fifths of its depth on a blank photograph a cell has to show. A fringe needn't show at
// all, since the deeper patch's edge has to hold.
//
// The aim is a third. Asking for more leaves room for a dry neighbor that's restored afterward, but
// beside a deeper cell, much more would take the tail of its blur for a leak.
table fifths_to_show(standing: Standing) -> Int? {
  :wall or :fringe => none
  :slope           => 2
  :core            => 3
}

// A cell is only the fringe of a deeper neighbor if that one has a look of its own, which is unlike
// the cell and unlike any joint through it.
fn is_fringe_of(
  deeper: Sample,
  samples: [List<Sample>],
  column: Int,
  row: Int,
  wall: Wall,
) -> Bool {
  color_difference(deeper.color, item_at(samples, column, row).color) > alike
    and not is_joint_color(deeper.color, samples, column, row, wall)
}

// A cell that's under a quarter inside a patch reads under three quarters as deep, even if the
// cameras are out by half a sample.
fn is_deeper(other: Sample, own: Sample, wall: Wall) -> Bool {
  3 * wall.depth_of(other.reading) >= 4 * wall.depth_of(own.reading)
}

// Whether a color could be a mix of two samples on opposite sides of one, with nothing deeper
// between them. A slanting joint clips the nearest two, so the next two are tried as well.
fn is_joint_color(
  color: Color,
  samples: [List<Sample>],
  column: Int,
  row: Int,
  wall: Wall,
) -> Bool {
  own = item_at(samples, column, row)
  for (across, down) in [(1, 0), (0, 1)] {
    for step in 1..=2 {
      a = item_at(samples, column - step * across, row - step * down)
      b = item_at(samples, column + step * across, row + step * down)
      if is_deeper(a, own, wall) or is_deeper(b, own, wall) { break }

      furthest = max(color_difference(color, a.color), color_difference(color, b.color))
      if furthest <= color_difference(a.color, b.color) + alike { return true }
    }
  }

  false
}

// Adds up how much each channel differs.
fn color_difference(a: Color, b: Color) -> Int {
  Int(gap(a.red, b.red)) + gap(a.green, b.green) + gap(a.blue, b.blue)
}

// Returns about how deep a blank photograph draws the deepest quarter of a cell, whose pixels have
// these positions.
fn blank_depth(samples: [List<Sample>], across: [Size], down: [Size], wall: Wall) -> Int {
  var deepest = 0
  for y in probes(down) {
    for x in probes(across) {
      deepest = max(deepest, wall.depth_of(smoothed(samples, x, y)))
    }
  }

  deepest
}

// The middle, and an eighth of the way in from each end.
fn probes(positions: [Size]) -> [Size; 3] {
  inset = positions.size / 8
  [positions[inset], positions[positions.size / 2], positions[positions.size - 1 - inset]]
}

// The mean of the readings around a position, by their nearness alone.
fn smoothed(samples: [List<Sample>], across: Size, down: Size) -> Int {
  var sum = 0
  for j, height in nearness_at(down) {
    line = samples[window_at(down) + j][window_at(across)..]
    for i, width in nearness_at(across) { sum += Int(height) * width * line[i].reading }
  }

  (sum + 32_768).floor_div(65_536)
}

// Moves each pixel toward what a blank photograph gives, by twice the share that shallow cells have
// of it. That's over two fifths of the way, even in the corner of a lone shallow cell.
fn deepen_cells(
  edit row: [Temperature],
  across: Columns,
  samples: [List<Sample>],
  shallow: [List<Bool>],
  down: Spline,
) {
  require samples.size == 4, shallow.size == 4, row.size == across.positions.size
  proved require is_row_within(row, across.positions, samples)
  claim is_row_within(row, across.positions, samples)

  if not shallow.any(line => line.has(true)) { return }

  blank = blank_row(across, samples, down)
  for block in across.blocks {
    var shares = [0; 4]
    for j in 0..4 {
      for i in 0..4 {
        if shallow[j][block.window + i] { shares[i] += down[j] }
      }
    }

    if shares == [0; 4] { continue }
    for x in block.start..block.end {
      var share = 0
      for i, nearness in nearness_at(across.positions[x]) { share += nearness * shares[i] }
      row[x] = toward(row[x], blank[x], min(2 * share, 65_536))
    }
  }
}

// This goes through the same arithmetic as any row, so that deepening changes nothing at all if the
// photograph is blank.
fn blank_row(across: Columns, samples: [List<Sample>], down: Spline) -> List<Temperature> {
  require samples.size == 4
  claim is_row_within(result, across.positions, samples)

  color = Color { red: 0, green: 0, blue: 0 }
  unlit = samples.map(line => line.map(sample => Sample { ..sample, color }))
  enlarge_row(List.filled(3 * across.positions.size, 0), across, unlit, down)
}

// The share is out of 2^16.
fn toward(from: Temperature, to: Temperature, share: Int) -> Temperature {
  require 0 <= share <= 65_536
  claim min(from, to) <= result <= max(from, to)

  Temperature(from + ((Int(to) - from) * share + 32_768).floor_div(65_536))
}
