// Finds the peaks that following the photograph has lost, and restores them. A peak is a sample
// that stands out from its neighbors.
//
// A sample on an edge has a color between the edge's two sides, so the pixels of both ignore it.
// That's right if its reading is between theirs too, but a leak along that edge would vanish.

part of enlarge

// A reading that's this near to the mean around it, in hundredths of a degree, doesn't stand out.
const noise = 5

// Returns whether each sample is a lost peak, padded as the samples are.
fn find_lost_peaks(
  temperatures: [List<Temperature>],
  grid: Grid,
  columns: Axis,
  rows: Axis,
) -> List<List<Bool>> {
  footprints = List.filled_by(grid.width, column => columns.footprint(column))
  is_lost = parallel.filled_by(grid.height, row => {
    (top, bottom) = rows.footprint(row)
    lines = temperatures[top - rows.start..bottom - rows.start]
    List.filled_by(grid.width, column => {
      wanted = range_that_shows_peak(grid, column, row) else return false
      (left, right) = footprints[column]
      not shows(lines, left - columns.start, right - columns.start, wanted)
    })
  })

  padded(grid.width, grid.height, (column, row) => is_lost[row][column])
}

// Returns the temperatures that count as showing a sample, or none if it doesn't stand out from the
// eight around it.
fn range_that_shows_peak(grid: Grid, column: Int, row: Int) -> Range? {
  reading = grid.reading(column, row)

  // These are the spline's weights at the middle of a cell.
  var sum = 0, lowest = reading, highest = reading
  for j, down in [1, 4, 1] {
    for i, across in [1, 4, 1] {
      near = grid.reading(
        (column + i - 1).clamp(0, grid.width - 1),
        (row + j - 1).clamp(0, grid.height - 1),
      )

      sum += down * across * (Int(near) - reading)
      lowest = min(lowest, near)
      highest = max(highest, near)
    }
  }

  // Even a blank wall is drawn this far from the reading, so a little further still shows it.
  pull = sum / 36
  limit = Temperature(reading + pull * 5 / 4)

  // If a neighbor goes well beyond it, it's only the fringe of a patch, and an edge may cut it off.
  if pull > noise and Int(reading) - lowest <= pull {
    Range.at_most(limit)
  } else if -pull > noise and Int(highest) - reading <= -pull {
    Range.at_least(limit)
  } else {
    none
  }
}

// Gives each lost peak the share of a pixel that it would have on a blank wall.
fn restore_peaks(
  edit row: [Temperature],
  across: Columns,
  samples: [List<Sample>],
  lost_peaks: [List<Bool>],
  down: Spline,
) {
  require samples.size == 4, lost_peaks.size == 4, row.size == across.positions.size
  proved require is_row_within(row, across.positions, samples)
  claim is_row_within(row, across.positions, samples)

  for block in across.blocks {
    invariant is_row_within(row, across.positions, samples)

    window = block.window
    if not lost_peaks.any(line => line[window..window + 4].has(true)) { continue }
    for x in block.start..block.end {
      row[x] = restored(row[x], samples, lost_peaks, window, nearness_at(across.positions[x]), down)
    }
  }
}

fn restored(
  estimate: Temperature,
  samples: [List<Sample>],
  lost_peaks: [List<Bool>],
  window: Size,
  across: Spline,
  down: Spline,
) -> Temperature {
  require samples.size == 4
  proved require coldest(samples, window) <= estimate <= warmest(samples, window)
  claim coldest(samples, window) <= result <= warmest(samples, window)

  spec low = coldest(samples, window)
  spec high = warmest(samples, window)
  var sum = 0
  for j in 0..4 {
    invariant is_between(sum, 256 * total(down, j), low, high)

    var line = 0
    for i in 0..4 {
      invariant is_between(line, total(across, i), low, high)

      value = if lost_peaks[j][window + i] { samples[j][window + i].reading } else { estimate }
      line += Int(across[i]) * value
    }

    proof line_stays_between(sum, total(down, j), line, down[j], low, high)
    sum += down[j] * line
  }

  Temperature((sum + 32_768).floor_div(65_536))
}
