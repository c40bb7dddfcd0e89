// Frames the rectangles that a schedule leaves out, so that a reader sees what wasn't counted.

import ./canvas { Canvas, black, white }
import ./raster { Color, Rect }

// A frame is a dot of black outside a dot of white. The black goes on last, so that each frame's
// outline is unbroken where they cross.
internal fn draw(edit canvas: Canvas, rects: [Rect], view: Rect) {
  for rect in rects { draw_rim(edit canvas, rect, 2 * canvas.zoom, white, view) }
  for rect in rects { draw_rim(edit canvas, rect, canvas.zoom, black, view) }
}

// Fills the pixels of a rectangle that are within some depth of its edge, and in view.
fn draw_rim(edit canvas: Canvas, rect: Rect, depth: Size, color: Color, view: Rect) {
  if rect.part_in(view) is none { return }

  width = min(depth, rect.width)
  height = min(depth, rect.height)
  sides = [
    Rect { ..rect, width },
    Rect { ..rect, left: rect.right() - width, width },
    Rect { ..rect, height },
    Rect { ..rect, top: rect.bottom() - height, height },
  ]

  for side in sides {
    if side.part_in(view) is some(part) { canvas.fill(part, color) }
  }
}
