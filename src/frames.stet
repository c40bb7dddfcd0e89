// Frames the rectangles that a schedule leaves out, so that a reader sees what wasn't counted.

import ./canvas { Canvas, black, white }
import ./raster { Color, Rect }

// Whether a pixel is in a rectangle, and within some depth of its edge.
spec fn is_on_rim(rect: Rect, depth: Int, x: Int, y: Int) -> Bool {
  rect.covers(x, y)
    and not (rect.left + depth <= x < rect.left + rect.width - depth
      and rect.top + depth <= y < rect.top + rect.height - depth)
}

internal spec fn is_on_any_rim(rects: [Rect], depth: Int, x: Int, y: Int) -> Bool {
  any rect in rects { is_on_rim(rect, depth, x, y) }
}

// A frame is a dot of black outside a dot of white. The black goes on last, so that each frame's
// outline is unbroken where they cross.
internal fn draw(edit canvas: Canvas, rects: [Rect], view: Rect) {
  claim canvas.keeps(old canvas, (x, y) => {
    view.covers(x, y) and is_on_any_rim(rects, 2 * canvas.zoom, x, y)
  })

  claim every at, byte in canvas.rgb {
    (x, y) = (at / 3 % canvas.width, at / 3 / canvas.width)
    if view.covers(x, y) and is_on_any_rim(rects, 2 * canvas.zoom, x, y) {
      byte == if is_on_any_rim(rects, canvas.zoom, x, y) { 0 } else { 255 }
    }
  }

  draw_rims(edit canvas, rects, 2 * canvas.zoom, white, view)
  draw_rims(edit canvas, rects, canvas.zoom, black, view)
}

fn draw_rims(edit canvas: Canvas, rects: [Rect], depth: Size, color: Color, view: Rect) {
  claim canvas.is_filled(old canvas, color, (x, y) => {
    view.covers(x, y) and is_on_any_rim(rects, depth, x, y)
  })

  for rect in rects { draw_rim(edit canvas, rect, depth, color, view) }
}

fn draw_rim(edit canvas: Canvas, rect: Rect, depth: Size, color: Color, view: Rect) {
  claim canvas.is_filled(old canvas, color, (x, y) => {
    view.covers(x, y) and is_on_rim(rect, depth, x, y)
  })

  if rect.part_in(view) is none { return }

  width = min(depth, rect.width)
  height = min(depth, rect.height)
  fill_in_view(edit canvas, Rect { ..rect, width }, color, view)
  fill_in_view(edit canvas, Rect { ..rect, left: rect.right() - width, width }, color, view)
  fill_in_view(edit canvas, Rect { ..rect, height }, color, view)
  fill_in_view(edit canvas, Rect { ..rect, top: rect.bottom() - height, height }, color, view)
}

fn fill_in_view(edit canvas: Canvas, area: Rect, color: Color, view: Rect) {
  claim canvas.is_filled(old canvas, color, (x, y) => view.covers(x, y) and area.covers(x, y))

  if area.part_in(view) is some(part) { canvas.fill(part, color) }
}
