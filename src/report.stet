// Draws a survey as the picture that goes in an assessor's report.

import ./canvas { Canvas }
import ./colors { Palette, Ramp, Scale }
import ./emboss { Depth }
import ./hatch { Margin }
import ./legend
import ./paint { Brush, paint }
import ./raster { BadImage, Picture, Point }
import ./survey { Survey }

pub data Style {
  // A pixel of the photograph where the wall is known to be dry.
  dry_spot: Point,

  // What's colder than the dry spot's reading by more than this is hatched.
  margin: Margin = 0,

  palette: Palette = :iron,

  // Set this to compare several pictures, or to keep a radiator from using up the palette.
  // Otherwise the scale is fitted to the picture.
  scale: Scale? = none,

  outlines: Depth = 100,
}

// The picture has the photograph at its top left, and the scale below that.
pub data Report { picture: Picture, scale: Scale }

pub type BadStyle = out_of_view(Point) | empty_scale

pub BadStyle is Shown {
  fn text(self) -> Text {
    match self {
      :out_of_view(spot) => "the spot at {spot.x},{spot.y} is beyond the thermal view"
      :empty_scale => "a scale's coldest end must be below its warmest"
    }
  }
}

pub fn Report.draw(survey: Survey, style: Style) -> Report fails BadStyle | BadImage {
  dry = survey.reading_at(style.dry_spot) else fail BadStyle.out_of_view(style.dry_spot)
  extremes = survey.extremes()
  scale = style.scale else Scale.around(extremes.coldest, extremes.warmest)
  if scale.coldest >= scale.warmest { fail BadStyle.empty_scale }

  photo = survey.photo
  ramp = Ramp.new(style.palette, scale)
  brush = Brush { ramp, outlines: style.outlines, dry, margin: style.margin, zoom: photo.zoom() }

  width = max(photo.width, legend.min_width * brush.zoom)
  var canvas = Canvas.new(width, photo.height + legend.height * brush.zoom, brush.zoom)
  paint(survey, brush, edit canvas.rgb[..3 * width * photo.height], 3 * width)
  legend.draw(edit canvas, photo.height, brush, extremes)
  Report { picture: Picture.new(canvas.width, canvas.height, take canvas.rgb), scale }
}
