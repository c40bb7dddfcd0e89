// Draws a report's picture, once its values and its layout are known. The photograph is painted
// first, frames go over that, and markers and labels go on top.

import ./canvas { Canvas }
import ./frames { is_on_any_rim }
import ./labels { is_marked }
import ./layout { Layout }
import ./legend
import ./listing
import ./paint { Brush, paint, painted }
import ./range { Range }
import ./raster { BadImage, Picture, Rect }
import ./survey { Survey }

// `all_estimates` is the range of the enlarged temperatures in view, for the legend.
internal fn draw_picture(
  survey: Survey,
  layout: Layout,
  brush: Brush,
  left_out: [Rect],
  all_estimates: Range,
) -> Picture fails BadImage {
  proved require layout.width >= survey.photo.width, layout.listing_top >= survey.photo.height
  proved require every label in layout.labels {
    label.fits_text(brush.zoom)
      and (label.area.is_inside(survey.view()) or label.area.top >= survey.photo.height)
  }

  claim succeeds and result.width == layout.width and result.height == layout.height
  claim succeeds and every y in 0..survey.photo.height {
    every x in 0..survey.photo.width {
      every channel in 0..3 {
        (survey.is_in_view(x, y) and is_marked(layout.labels, x, y, brush.zoom))
          or result.byte(x, y, channel) == framed(survey, brush, left_out, x, y, channel)
      }
    }
  }

  photo = survey.photo
  var canvas = Canvas.new(layout.width, layout.height, brush.zoom)
  draw_photograph(edit canvas, survey, brush, left_out)

  spec bare = canvas
  legend.draw(edit canvas, photo.height, brush, all_estimates)
  listing.draw(edit canvas, layout.listing_top, layout.listing_rows)
  for label in layout.labels {
    invariant canvas.keeps(bare, (x, y) => {
      y >= photo.height or (survey.is_in_view(x, y) and is_marked(layout.labels, x, y, brush.zoom))
    })

    labels.draw(edit canvas, label, survey.view())
  }

  Picture.new(canvas.width, canvas.height, take canvas.rgb)
}

// What one channel of a pixel of the photograph is, below any marker or label.
internal spec fn framed(
  survey: Survey,
  brush: Brush,
  left_out: [Rect],
  x: Int,
  y: Int,
  channel: Int,
) -> Int {
  if survey.is_in_view(x, y) and is_on_any_rim(left_out, 2 * brush.zoom, x, y) {
    if is_on_any_rim(left_out, brush.zoom, x, y) { 0 } else { 255 }
  } else {
    painted(survey, brush, x, y, channel)
  }
}

fn draw_photograph(edit canvas: Canvas, survey: Survey, brush: Brush, left_out: [Rect]) {
  proved require canvas.zoom == brush.zoom, canvas.width >= survey.photo.width
  claim canvas.width == old canvas.width
    and canvas.height == old canvas.height
    and canvas.zoom == brush.zoom
    and canvas.rgb.size == old canvas.rgb.size
  claim every y in 0..survey.photo.height {
    every x in 0..survey.photo.width {
      every channel in 0..3 {
        (canvas.rgb.get(3 * (y * canvas.width + x) + channel) else 0)
          == framed(survey, brush, left_out, x, y, channel)
      }
    }
  } by {
    byte_is_at(canvas.width, survey.photo.height, x, y, channel)
  }

  stride = 3 * canvas.width
  paint(survey, brush, edit canvas.rgb[..stride * survey.photo.height], stride)
  frames.draw(edit canvas, left_out, survey.view())
}

// Ties the index of a pixel's byte to the ways that the canvas and `paint` take an index apart.
proof fn byte_is_at(width: Int, height: Int, x: Int, y: Int, channel: Int) {
  require 0 <= x < width, 0 <= y < height, 0 <= channel < 3

  spec at = 3 * (y * width + x) + channel
  claim 0 <= at < 3 * width * height
  claim at / 3 % width == x and at / 3 / width == y
  claim at % (3 * width) == 3 * x + channel and at / (3 * width) == y
}
