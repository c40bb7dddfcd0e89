// Finds the regions of damp pixels that join by sides or corners.

import ./hatch { Margin, is_damp }
import ./raster { Rect, Temperature }
import ./survey { Survey }

// The pixels of a row from `left` up to `right`, which isn't included.
internal data Run { y: Int, left: Int, right: Int }

// It's cut off if it touches a damp pixel that's left out, or the end of the view.
internal data Region { runs: List<Run>, pixels: Size, is_cut_off: Bool }

internal spec fn has_pixel(runs: [Run], x: Int, y: Int) -> Bool {
  any run in runs { run.y == y and run.left <= x < run.right }
}

// A damp pixel that isn't left out is waiting until a region takes it, and is then clear like a dry
// one.
internal type Cell = clear | waiting | left_out | beyond

// A cell for each pixel in view. None is waiting before the next row and column, in reading order.
internal type Mask { view: Rect, rows: List<List<Cell>>, next_row: Size, next_column: Size }

// How many pixels of the view start with some kind of cell.
internal spec fn count_first(survey: Survey, limit: Int, left_out: [Rect], kind: Cell) -> Int {
  view = survey.view()
  range_list(view.top, view.top + view.height).sum(y => {
    range_list(view.left, view.left + view.width)
      .count(x => first_cell(survey, limit, left_out, x, y) == kind)
  })
}

// The cell that a pixel of the photograph starts with.
internal spec fn first_cell(survey: Survey, limit: Int, left_out: [Rect], x: Int, y: Int) -> Cell {
  if not survey.is_in_view(x, y) { return :beyond }
  if survey.estimate(x, y) >= limit { return :clear }
  if any rect in left_out { rect.covers(x, y) } { :left_out } else { :waiting }
}

internal spec fn Mask.cell(self, x: Int, y: Int) -> Cell {
  row = @rows.get(y - @view.top) else return :beyond
  row.get(x - @view.left) else :beyond
}

internal spec fn Mask.count(self, kind: Cell) -> Int {
  @rows.sum(row => row.count(cell => cell == kind))
}

internal spec fn Mask.is_searched(self) -> Bool {
  every i, row in @rows {
    every j, cell in row {
      if i < @next_row or (i == @next_row and j < @next_column) { cell != :waiting }
    }
  }
}

// Whether just the pixels of those runs were taken, and they were all waiting.
internal spec fn Mask.has_given(self, before: Mask, runs: [Run]) -> Bool {
  @view == before.view
    and @count(:waiting) == before.count(:waiting) - runs.sum(run => run.right - run.left)
    and (every run in runs { run.left < run.right })
    and every x: Int {
      every y: Int {
        if has_pixel(runs, x, y) {
          before.cell(x, y) == :waiting and @cell(x, y) == :clear
        } else {
          @cell(x, y) == before.cell(x, y)
        }
      }
    }
}

// Whether no pixel that's waiting touches a run, by a side or a corner.
internal spec fn Mask.is_apart_from(self, runs: [Run]) -> Bool {
  every run in runs {
    every y in run.y - 1..run.y + 2 {
      every x in run.left - 1..run.right + 1 { @cell(x, y) != :waiting }
    }
  }
}

internal fn Mask.new(survey: Survey, dry: Temperature, margin: Margin, left_out: [Rect]) -> Mask {
  claim every x: Int {
    every y: Int {
      result.cell(x, y) == first_cell(survey, dry - margin, left_out, x, y)
    }
  }

  claim every kind: Cell {
    result.count(kind) == count_first(survey, dry - margin, left_out, kind)
  }

  claim result.is_searched()

  view = survey.view()
  var rows = List.filled_by(view.height, i => {
    cells_of(survey.estimates_in_row(view.top + i), dry, margin)
  })

  for done, rect in left_out {
    invariant rows.size == view.height and every i, row in rows {
      row.size == view.width and every j, cell in row {
        cell == first_cell(survey, dry - margin, left_out[..done], view.left + j, view.top + i)
      }
    }

    part = rect.part_in(view) else continue
    for y in part.top..part.bottom() {
      leave_out(edit rows[y - view.top][part.left - view.left..part.right() - view.left])
    }
  }

  Mask { view, rows, next_row: 0, next_column: 0 }
}

fn cells_of(temperatures: [Temperature], dry: Temperature, margin: Margin) -> List<Cell> {
  temperatures.map(temperature => if is_damp(temperature, dry, margin) { :waiting } else { :clear })
}

fn leave_out(edit cells: [Cell]) {
  claim every i, cell in cells {
    cell == if old cells[i] == :waiting { :left_out } else { old cells[i] }
  }

  for edit cell in cells {
    cell = if cell == :waiting { :left_out } else { cell }
  }
}

internal fn Mask.left_out_pixels(self) -> Size {
  claim result == @count(:left_out)

  @rows.sum(row => row.count(cell => cell == :left_out))
}

// Regions come in the order of their first pixels: topmost, and then leftmost.
internal fn Mask.take_next(edit self) -> Region? {
  proved require @is_searched()
  claim @is_searched()
  claim if result is some(region) {
    @has_given(old self, region.runs)
      and region.pixels == region.runs.sum(run => run.right - run.left)
  }

  claim if result is some(region) { @is_apart_from(region.runs) }
  claim if result is none { @count(:waiting) == 0 and (old self).count(:waiting) == 0 }

  while @next_row < @rows.size {
    if @rows[@next_row][@next_column..].find(:waiting) is some(skipped) {
      @next_column += skipped
      return @take_region(@view.left + @next_column, @view.top + @next_row)
    }

    @next_row += 1
    @next_column = 0
  }

  none
}

// The runs are also the queue, so a winding region needs no deep stack.
fn Mask.take_region(edit self, first_x: Int, first_y: Int) -> Region {
  proved require @cell(first_x, first_y) == :waiting
  claim @has_given(old self, result.runs)
    and result.pixels == result.runs.sum(run => run.right - run.left)
  claim @is_apart_from(result.runs)
  claim if (old self).is_searched() { @is_searched() }

  var runs = [@take_run(first_x, first_y)].list(), is_cut_off = false, searched = 0
  while searched < runs.size {
    run = runs[searched]
    for y in run.y - 1..run.y + 2 {
      invariant every above in run.y - 1..y {
        every x in run.left - 1..run.right + 1 { @cell(x, above) != :waiting }
      }

      for x in run.left - 1..run.right + 1 {
        invariant @has_given(old self, runs)
        invariant searched < runs.size
          and runs[searched] == run
          and @is_apart_from(runs[..searched])

        invariant every other in run.left - 1..x { @cell(other, y) != :waiting }

        match @at(x, y) {
          :clear => {}
          :waiting => runs.push(@take_run(x, y))
          :left_out | :beyond => is_cut_off = true
        }
      }
    }

    searched += 1
  }

  Region { pixels: runs.sum(run => run.right - run.left), runs, is_cut_off }
}

// Takes a pixel that's waiting, with those that are waiting on each side of it.
fn Mask.take_run(edit self, x: Int, y: Int) -> Run {
  proved require @cell(x, y) == :waiting
  claim @has_given(old self, [result])
  claim if (old self).is_searched() { @is_searched() }

  (start, end) = take_around(edit @rows[y - @view.top], x - @view.left)
  Run { y, left: @view.left + start, right: @view.left + end }
}

fn take_around(edit row: [Cell], at: Size) -> (Size, Size) {
  proved require at < row.size and row[at] == :waiting
  claim result.0 <= at < result.1 <= row.size
  claim every i, cell in row {
    if result.0 <= i < result.1 {
      old row[i] == :waiting and cell == :clear
    } else {
      cell == old row[i]
    }
  }

  claim row.count(cell => cell == :waiting)
    == (old row).count(cell => cell == :waiting) - (result.1 - result.0)

  var start = at
  while start > 0 and row[start - 1] == :waiting { start -= 1 }

  var end = start
  while end < row.size and row[end] == :waiting {
    row[end] = :clear
    end += 1
  }

  (start, end)
}

fn Mask.at(self, x: Int, y: Int) -> Cell {
  claim result == @cell(x, y)

  row = @rows.get(y - @view.top) else return :beyond
  row.get(x - @view.left) else :beyond
}
