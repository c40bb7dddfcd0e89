// A picture that's being drawn.

import ./font
import ./raster { Color, Point, Rect, Side, Zoom }

internal const black = Color { red: 0, green: 0, blue: 0 }
internal const white = Color { red: 255, green: 255, blue: 255 }

internal data Canvas { width: Side, height: Side, zoom: Zoom, rgb: List<u8> }

// Whether it's as it was before, but for the pixels that `is_free` allows to differ.
internal spec fn Canvas.keeps(self, before: Canvas, is_free: fn(Int, Int) -> Bool) -> Bool {
  @width == before.width
    and @height == before.height
    and @zoom == before.zoom
    and @rgb.size == before.rgb.size
    and every at, byte in @rgb {
      is_free(at / 3 % @width, at / 3 / @width) or byte == before.rgb[at]
    }
}

// The same, where each pixel that may differ has one color.
internal spec fn Canvas.is_filled(
  self,
  before: Canvas,
  color: Color,
  is_inside: fn(Int, Int) -> Bool,
) -> Bool {
  @keeps(before, is_inside) and every at, byte in @rgb {
    if is_inside(at / 3 % @width, at / 3 / @width) { byte == color.channel(at % 3) }
  }
}

// It starts black.
internal fn Canvas.new(width: Side, height: Side, zoom: Zoom) -> Canvas {
  Canvas { width, height, zoom, rgb: List.filled(3 * width * height, 0) }
}

// Returns the bytes of one of a rectangle's rows.
internal fn Canvas.row(self, area: Rect, y: Int) -> edit [u8] {
  require 0 <= area.left, area.right() <= @width, 0 <= y < @height

  @rgb[3 * (y * @width + area.left)..3 * (y * @width + area.right())]
}

internal fn Canvas.fill(edit self, area: Rect, color: Color) {
  claim @is_filled(old self, color, (x, y) => area.covers(x, y))

  for y in area.top..area.bottom() {
    edit row = @row(area, y)
    for x in 0..area.width {
      row.chunk(x, 3).copy_from([color.red, color.green, color.blue])
    }
  }
}

// In pixels.
internal fn Canvas.width_of(self, text: Str) -> Size { font.width_of(text) * @zoom }

// Writes in white, from the text's top left corner. All of it has to fit, since a number that was
// cut short would read as another.
internal fn Canvas.write(edit self, text: Str, corner: Point) {
  require text.char_list().all(character => font.alphabet.has(character))
  require 0 <= corner.x <= @width - @width_of(text)
  require 0 <= corner.y <= @height - font.glyph_height * @zoom
  claim @keeps(old self, (x, y) => {
    corner.x <= x < corner.x + font.width_of(text) * @zoom
      and corner.y <= y < corner.y + font.glyph_height * @zoom
  })

  for i, character in text.char_list() {
    for y in 0..font.glyph_height {
      for x in 0..font.glyph_width {
        if not font.has_dot(character, x, y) { continue }
        left = corner.x + (i * font.advance + x) * @zoom
        @fill(Rect { left, top: corner.y + y * @zoom, width: @zoom, height: @zoom }, white)
      }
    }
  }
}
