// Draws the scale below the photograph: a bar of colors, its temperatures, and what hatching means.

import ./canvas { Canvas, white }
import ./colors { Scale }
import ./font { celsius }
import ./hatch { Stripes, hatch }
import ./paint { Brush, colorize }
import ./range { Range }
import ./raster { Color, Point, Rect, Temperature }

// These sizes are in dots.
internal const min_width = 240
internal const height = 54
internal const padding = 8
const bar_height = 14
const tick_height = 3
const numbers_top = 27
const key_top = 40
const key_width = 21

// A bar that's shorter than this has room for three of the longest temperatures, but not for five.
const long_bar = 384

// `all_estimates` is the range of the enlarged temperatures in view, which may go beyond the scale.
internal fn draw(edit canvas: Canvas, top: Int, brush: Brush, all_estimates: Range) {
  claim canvas.keeps(old canvas, (_, y) => y >= top)

  zoom = canvas.zoom
  bar = Rect {
    left: padding * zoom,
    top: top + padding * zoom,
    width: canvas.width - 2 * padding * zoom,
    height: bar_height * zoom,
  }

  draw_bar(edit canvas, bar, brush)
  intervals = if bar.width < long_bar * zoom { 2 } else { 4 }
  for tick in 0..=intervals {
    x = bar.left + (bar.width - zoom) * tick / intervals
    canvas.fill(Rect { left: x, top: bar.bottom(), width: zoom, height: tick_height * zoom }, white)

    text = tick_text(brush.ramp.scale, all_estimates, tick, intervals)
    width = canvas.width_of(text)
    left = (x - width / 2).clamp(bar.left, bar.right() - width)
    canvas.write(text, Point { x: left, y: top + numbers_top * zoom })
  }

  draw_key(edit canvas, Point { x: bar.left, y: top + key_top * zoom }, brush)
}

// The bar's lower half is hatched just as a wall of those temperatures would be.
fn draw_bar(edit canvas: Canvas, bar: Rect, brush: Brush) {
  claim canvas.keeps(old canvas, (x, y) => bar.covers(x, y))

  temperatures = List.filled_by(bar.width, x => along(brush.ramp.scale, x, bar.width - 1))
  stripes = Stripes.new(canvas.zoom, bar.width)
  for y in bar.top..bar.bottom() {
    edit row = canvas.row(bar, y)
    colorize(temperatures, brush.ramp, edit row)
    if y >= bar.top + bar.height / 2 {
      hatch(temperatures, brush.dry, brush.margin, stripes.row(y), edit row)
    }
  }
}

fn along(scale: Scale, part: Int, whole: Int) -> Temperature {
  Temperature(scale.coldest + ((Int(scale.warmest) - scale.coldest) * part + whole / 2) / whole)
}

// An end says so if its color also stands for temperatures beyond it.
fn tick_text(scale: Scale, all_estimates: Range, tick: Int, intervals: Int) -> Text {
  number = celsius(along(scale, tick, intervals))
  if tick == 0 and all_estimates.coldest < scale.coldest { return "≤{number}" }
  if tick == intervals and all_estimates.warmest > scale.warmest { return "≥{number}" }
  number
}

fn draw_key(edit canvas: Canvas, corner: Point, brush: Brush) {
  claim canvas.keeps(old canvas, (_, y) => y >= corner.y)

  zoom = canvas.zoom
  swatch = Rect {
    left: corner.x,
    top: corner.y,
    width: key_width * zoom,
    height: font.glyph_height * zoom,
  }

  canvas.fill(swatch, Color { red: 128, green: 128, blue: 128 })

  // The swatch stands for a wall at 0 beside a dry spot that's warmer.
  wall = List.filled(swatch.width, Temperature(0))
  stripes = Stripes.new(zoom, swatch.width)
  for y in swatch.top..swatch.bottom() {
    hatch(wall, 1, 0, stripes.row(y), edit canvas.row(swatch, y))
  }

  text = "BELOW {celsius(Int(brush.dry) - brush.margin)}"
  canvas.write(text, Point { x: swatch.right() + font.advance * zoom, y: corner.y })
}
