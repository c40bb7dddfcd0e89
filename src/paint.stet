// Paints the thermal view over the photograph.

import ./colors { Ramp }
import ./emboss { Depth, Embosser }
import ./hatch { Margin, Stripes, clear, hatch }
import ./raster { Point, Temperature, Zoom }
import ./survey { Survey }

// How many rows a core takes at a time.
const band_height = 16

internal data Brush { ramp: Ramp, outlines: Depth, dry: Temperature, margin: Margin, zoom: Zoom }

// Fills the start of each row of `rgb`, whose rows are `stride` bytes apart.
internal fn paint(survey: Survey, brush: Brush, edit rgb: [u8], stride: Size) {
  require stride >= 3 * survey.photo.width, rgb.size == stride * survey.photo.height

  view = survey.view()
  stripes = Stripes.new(brush.zoom, view.width)
  rgb.parallel_chunks(stride * band_height, (first, edit band) => {
    var embosser = Embosser.new(brush.outlines, brush.zoom.ceil_div(2), view.left, view.width)
    for i in 0..band.size / stride {
      y = first / stride + i
      paint_row(survey, brush, y, stripes.row(y), edit embosser, edit band.chunk(i, stride))
    }
  })
}

fn paint_row(
  survey: Survey,
  brush: Brush,
  y: Int,
  inks: [u8],
  edit embosser: Embosser,
  edit row: [u8],
) {
  claim every at, byte in survey.photo.row(y) {
    if not survey.view().has(Point { x: at / 3, y }) { row[at] == byte }
  }

  // Whatever the palette, each stripe is inked where the wall is cold enough.
  claim if survey.view().top <= y < survey.view().bottom() {
    every at in 0..3 * survey.view().width {
      if survey.estimates_in_row(y)[at / 3] + brush.margin < brush.dry and inks[at / 3] != clear {
        row[3 * survey.view().left + at] == inks[at / 3]
      }
    }
  }

  view = survey.view()
  row[..3 * survey.photo.width].copy_from(survey.photo.row(y))
  if not (view.top <= y < view.bottom()) { return }

  edit in_view = row[3 * view.left..3 * view.right()]
  temperatures = survey.estimates_in_row(y)
  colorize(temperatures, brush.ramp, edit in_view)
  embosser.press(survey.photo, y, edit in_view)
  hatch(temperatures, brush.dry, brush.margin, inks, edit in_view)
}

internal fn colorize(temperatures: [Temperature], ramp: Ramp, edit rgb: [u8]) {
  require rgb.size == 3 * temperatures.size

  for x, temperature in temperatures {
    color = ramp.color_of(temperature)
    rgb[3 * x] = color.red
    rgb[3 * x + 1] = color.green
    rgb[3 * x + 2] = color.blue
  }
}
