// Paints the thermal view over the photograph.

import ./border { Dashes, dash_at, is_near_dry }
import ./colors { Ramp }
import ./emboss { Depth, Embosser, relief_at }
import ./hatch { Margin, Stripes, clear, has_damp, hatch, ink_at }
import ./raster { Temperature, Zoom }
import ./survey { Survey }

// How many rows a core takes at a time.
const band_height = 16

internal data Brush { ramp: Ramp, outlines: Depth, dry: Temperature, margin: Margin, zoom: Zoom }

// What one channel of a pixel of the photograph is painted as.
internal spec fn painted(survey: Survey, brush: Brush, x: Int, y: Int, channel: Int) -> Int {
  if not survey.is_in_view(x, y) { return survey.photo.byte(x, y, channel) }

  temperature = survey.estimate(x, y)
  ink = if is_near_dry(survey, brush.dry - brush.margin, x, y, brush.zoom) {
    dash_at(x - survey.view().left, y, brush.zoom)
  } else {
    ink_at(x - survey.view().left + y, brush.zoom)
  }

  if temperature + brush.margin < brush.dry and ink != clear { return ink }

  relief = relief_at(survey.photo, x, y, brush.outlines, (brush.zoom + 1) / 2)
  max(min(brush.ramp.color_for(temperature).channel(channel) + relief, 255), 0)
}

// Whether a byte is as it should be, if it's the one at that index of rows that are `stride` apart.
spec fn is_painted(byte: Int, at: Int, stride: Int, survey: Survey, brush: Brush) -> Bool {
  stride > 0
    and if at % stride < 3 * survey.photo.width {
      byte == painted(survey, brush, at % stride / 3, at / stride, at % stride % 3)
    }
}

// Fills the start of each row of `rgb`, whose rows are `stride` bytes apart.
internal fn paint(survey: Survey, brush: Brush, edit rgb: [u8], stride: Size) {
  require stride >= 3 * survey.photo.width, rgb.size == stride * survey.photo.height
  claim every at, byte in rgb { is_painted(byte, at, stride, survey, brush) }

  view = survey.view()
  stripes = Stripes.new(brush.zoom, view.width)
  dashes = Dashes.new(brush.zoom, view.width)
  rgb.parallel_chunks(stride * band_height, (first, edit band) => {
    paint_band(survey, brush, first / stride, stripes, dashes, edit band, stride)
  })
}

fn paint_band(
  survey: Survey,
  brush: Brush,
  top: Size,
  stripes: Stripes,
  dashes: Dashes,
  edit band: [u8],
  stride: Size,
) {
  proved require stripes.are_for(brush.zoom), dashes.zoom == brush.zoom
  proved require stride > 0, band.size % stride == 0
  claim every at, byte in band { is_painted(byte, top * stride + at, stride, survey, brush) }

  view = survey.view()
  var embosser = Embosser.new(brush.outlines, brush.zoom.ceil_div(2), view.left, view.width)
  for i in 0..band.size / stride {
    y = top + i
    paint_row(survey, brush, y, stripes.row(y), dashes, edit embosser, edit band.chunk(i, stride))
  }
}

spec fn is_set_up(embosser: Embosser, survey: Survey, brush: Brush) -> Bool {
  embosser.depth == brush.outlines
    and embosser.reach == (brush.zoom + 1) / 2
    and embosser.left == survey.view().left
}

fn paint_row(
  survey: Survey,
  brush: Brush,
  y: Size,
  stripes: [u8],
  dashes: Dashes,
  edit embosser: Embosser,
  edit row: [u8],
) {
  proved require is_set_up(embosser, survey, brush), dashes.zoom == brush.zoom
  proved require every x, ink in stripes { ink == ink_at(x + y, brush.zoom) }
  claim is_set_up(embosser, survey, brush)
  claim every at in 0..3 * survey.photo.width {
    row[at] == painted(survey, brush, at / 3, y, at % 3)
  }

  view = survey.view()
  row[..3 * survey.photo.width].copy_from(survey.photo.row(y))
  if not (view.top <= y < view.bottom()) { return }

  edit in_view = row[3 * view.left..3 * view.right()]
  temperatures = survey.estimates_in_row(y)
  colorize(temperatures, brush.ramp, edit in_view)
  embosser.press(survey.photo, y, edit in_view)

  // Finding a border is costly on a large photograph, and most rows have nothing to hatch.
  if not has_damp(temperatures, brush.dry, brush.margin) { return }
  inks = dashes.over(stripes, survey, y, brush.dry, brush.margin)
  hatch(temperatures, brush.dry, brush.margin, inks, edit in_view)
}

internal fn colorize(temperatures: [Temperature], ramp: Ramp, edit rgb: [u8]) {
  require rgb.size == 3 * temperatures.size
  claim every at, byte in rgb { byte == ramp.color_for(temperatures[at / 3]).channel(at % 3) }

  for x, temperature in temperatures {
    color = ramp.color_of(temperature)
    rgb[3 * x] = color.red
    rgb[3 * x + 1] = color.green
    rgb[3 * x + 2] = color.blue
  }
}
