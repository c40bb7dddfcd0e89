// Finds the regions of damp pixels that join by sides or corners.

import ./hatch { Margin, is_damp }
import ./raster { Rect, Temperature }
import ./survey { Survey }

// The pixels of a row from `left` up to `right`, which isn't included.
internal data Run { y: Int, left: Int, right: Int }

// It's cut off if it touches a damp pixel that's left out, or the end of the view.
internal data Region { runs: List<Run>, pixels: Size, is_cut_off: Bool }

// A damp pixel that isn't left out is waiting until a region takes it, and is then clear like a dry
// one.
type Cell = clear | waiting | left_out | beyond

// A cell for each pixel in view. None is waiting before the next row and column, in reading order.
internal type Mask { view: Rect, rows: List<List<Cell>>, next_row: Size, next_column: Size }

internal fn Mask.new(survey: Survey, dry: Temperature, margin: Margin, left_out: [Rect]) -> Mask {
  view = survey.view()
  var rows = List.filled_by(view.height, i => {
    cells_of(survey.estimates_in_row(view.top + i), dry, margin)
  })

  for rect in left_out {
    part = rect.part_in(view) else continue
    for y in part.top..part.bottom() {
      leave_out(edit rows[y - view.top][part.left - view.left..part.right() - view.left])
    }
  }

  Mask { view, rows, next_row: 0, next_column: 0 }
}

fn cells_of(temperatures: [Temperature], dry: Temperature, margin: Margin) -> List<Cell> {
  temperatures.map(temperature => if is_damp(temperature, dry, margin) { :waiting } else { :clear })
}

fn leave_out(edit cells: [Cell]) {
  for edit cell in cells {
    cell = if cell == :waiting { :left_out } else { cell }
  }
}

internal fn Mask.left_out_pixels(self) -> Size {
  @rows.sum(row => row.count(cell => cell == :left_out))
}

// Regions come in the order of their first pixels: topmost, and then leftmost.
internal fn Mask.take_next(edit self) -> Region? {
  while @next_row < @rows.size {
    if @rows[@next_row][@next_column..].find(:waiting) is some(skipped) {
      @next_column += skipped
      return @take_region(@view.left + @next_column, @view.top + @next_row)
    }

    @next_row += 1
    @next_column = 0
  }

  none
}

// The runs are also the queue, so a winding region needs no deep stack.
fn Mask.take_region(edit self, first_x: Int, first_y: Int) -> Region {
  var runs = [@take_run(first_x, first_y)].list(), is_cut_off = false, searched = 0
  while searched < runs.size {
    run = runs[searched]
    for y in run.y - 1..run.y + 2 {
      for x in run.left - 1..run.right + 1 {
        match @at(x, y) {
          :clear => {}
          :waiting => runs.push(@take_run(x, y))
          :left_out | :beyond => is_cut_off = true
        }
      }
    }

    searched += 1
  }

  Region { pixels: runs.sum(run => run.right - run.left), runs, is_cut_off }
}

// Takes a pixel that's waiting, with those that are waiting on each side of it.
fn Mask.take_run(edit self, x: Int, y: Int) -> Run {
  edit row = @rows[y - @view.top]
  var start = x - @view.left, end = start + 1
  while start > 0 and row[start - 1] == :waiting { start -= 1 }
  while end < row.size and row[end] == :waiting { end += 1 }

  row[start..end].fill(:clear)
  Run { y, left: @view.left + start, right: @view.left + end }
}

fn Mask.at(self, x: Int, y: Int) -> Cell {
  row = @rows.get(y - @view.top) else return :beyond
  row.get(x - @view.left) else :beyond
}
