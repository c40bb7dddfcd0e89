// The terms and lemmas for proving that no enlarged temperature overshoots its samples.

part of enlarge

// Whether every pixel has a temperature that's within the range of the 4 by 4 samples around it.
internal spec fn is_within_samples(
  temperatures: [List<Temperature>],
  grid: Grid,
  columns: Axis,
  rows: Axis,
) -> Bool {
  temperatures.size == rows.positions.size and every y, row in temperatures {
    row.size == columns.positions.size and every x, temperature in row {
      is_within_window(temperature, grid, columns.positions[x], rows.positions[y])
    }
  }
}

// Whether a temperature is within the range of the 4 by 4 samples around a position on the grid.
internal spec fn is_within_window(temperature: Int, grid: Grid, across: Int, down: Int) -> Bool {
  left = (across + steps / 2) / steps - 2
  top = (down + steps / 2) / steps - 2
  least((i, j) => nearest_reading(grid, left + i, top + j)) <= temperature
    and temperature <= greatest((i, j) => nearest_reading(grid, left + i, top + j))
}

// Beyond the grid, that's the reading at its edge.
spec fn nearest_reading(grid: Grid, column: Int, row: Int) -> Int {
  grid.readings.get(
    max(min(row, grid.height - 1), 0) * grid.width + max(min(column, grid.width - 1), 0)
  ) else 0
}

// Whether sum / weight is from low to high.
spec fn is_between(sum: Int, weight: Int, low: Int, high: Int) -> Bool {
  low * weight <= sum <= high * weight
}

spec fn is_row_within(row: [Temperature], positions: [Size], samples: [List<Sample>]) -> Bool {
  row.size == positions.size and every x, position in positions {
    coldest(samples, window_at(position)) <= row[x] <= warmest(samples, window_at(position))
  }
}

spec fn coldest(samples: [List<Sample>], window: Int) -> Int {
  least((i, j) => reading_in(samples, window + i, j))
}

spec fn warmest(samples: [List<Sample>], window: Int) -> Int {
  greatest((i, j) => reading_in(samples, window + i, j))
}

spec fn reading_in(samples: [List<Sample>], x: Int, y: Int) -> Int {
  if 0 <= y < samples.size and 0 <= x < samples[y].size { samples[y][x].reading } else { 0 }
}

// These two look at a square of 4 by 4.
spec fn least(at: fn(Int, Int) -> Int) -> Int { least_of_four(j => least_of_four(i => at(i, j))) }
spec fn greatest(at: fn(Int, Int) -> Int) -> Int { -least((i, j) => -at(i, j)) }

spec fn least_of_four(at: fn(Int) -> Int) -> Int { min(min(at(0), at(1)), min(at(2), at(3))) }

spec fn Columns.spline_at(self, x: Int) -> [u8; 4] {
  [
    @weights[0].get(x) else 0,
    @weights[1].get(x) else 0,
    @weights[2].get(x) else 0,
    @weights[3].get(x) else 0,
  ]
}

// Adds up the first few.
spec fn total(weights: [u8; 4], count: Int) -> Int {
  (if count > 0 { weights[0] } else { 0 })
    + (if count > 1 { weights[1] } else { 0 })
    + (if count > 2 { weights[2] } else { 0 })
    + (if count > 3 { weights[3] } else { 0 })
}

// Whether a pixel's weight is small enough after j rows of its window and i samples of the next. A
// likeness is under 63/64, which keeps the whole window's weight below 256 * 256.
spec fn fits(weight: Int, across: [u8; 4], down: [u8; 4], j: Int, i: Int) -> Bool {
  64 * weight
    <= 63 * (256 * total(down, j) + total(across, i) * (total(down, j + 1) - total(down, j)))
}

proof fn next_fits(so_far: Int, weight: Int, across: [u8; 4], down: Spline, j: Int, i: Int) {
  require 0 <= j < 4, 0 <= i < 4, total(across, 4) == 256, fits(so_far, across, down, j, i)
  require 64 * weight <= 63 * across[i] * down[j]
  claim fits(so_far + weight, across, down, j, i + 1) and so_far + weight < 65_536
}

proof fn stays_between(sum: Int, so_far: Int, reading: Int, weight: Int, low: Int, high: Int) {
  require is_between(sum, so_far, low, high), -32_768 <= low <= reading <= high <= 32_767
  require 0 <= so_far, 0 <= weight, so_far + weight < 65_536
  claim is_between(sum + weight * reading, so_far + weight, low, high)
  claim -(1 << 31) <= sum + weight * reading < 1 << 31
}

proof fn line_stays_between(sum: Int, so_far: Int, line: Int, weight: Int, low: Int, high: Int) {
  require is_between(sum, 256 * so_far, low, high), is_between(line, 256, low, high), 0 <= weight
  claim is_between(sum + weight * line, 256 * (so_far + weight), low, high)
}

// Whether the blocks cover the first `count` pixels in order, each with its own window.
spec fn covers(blocks: [Block], positions: [Size], count: Int) -> Bool {
  count == (if blocks.size == 0 { 0 } else { blocks[blocks.size - 1].end })
    and every n, block in blocks {
      block.start == (if n == 0 { 0 } else { blocks[n - 1].end })
        and block.start < block.end <= block.start + lanes
        and block.end <= positions.size
        and every x in block.start..block.end { window_at(positions[x]) == block.window }
    }
}
