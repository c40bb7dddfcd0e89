// Draws a survey as the picture that goes in an assessor's report.

import ./colors { Palette, Ramp, Scale }
import ./emboss { Depth }
import ./hatch { Margin }
import ./paint { Brush, paint }
import ./raster { BadImage, Picture, Point }
import ./survey { Survey }

pub data Style {
  // A pixel of the photograph where the wall is known to be dry.
  dry_spot: Point,

  // What's colder than the dry spot's reading by more than this is hatched.
  margin: Margin = 0,

  palette: Palette = :iron,

  // Set this to compare several pictures, or to keep a radiator from using up the palette.
  // Otherwise the scale is fitted to the picture.
  scale: Scale? = none,

  outlines: Depth = 100,
}

pub data Report { picture: Picture, scale: Scale }

pub type BadStyle = out_of_view(Point) | empty_scale

pub BadStyle is Shown {
  fn text(self) -> Text {
    match self {
      :out_of_view(spot) => "the spot at {spot.x},{spot.y} is beyond the thermal view"
      :empty_scale => "a scale's coldest end must be below its warmest"
    }
  }
}

pub fn Report.draw(survey: Survey, style: Style) -> Report fails BadStyle | BadImage {
  dry = survey.reading_at(style.dry_spot) else fail BadStyle.out_of_view(style.dry_spot)
  (coldest, warmest) = survey.extremes()
  scale = style.scale else Scale.around(coldest, warmest)
  if scale.coldest >= scale.warmest { fail BadStyle.empty_scale }

  photo = survey.photo
  ramp = Ramp.new(style.palette, scale)
  brush = Brush { ramp, outlines: style.outlines, dry, margin: style.margin, zoom: photo.zoom() }
  var rgb = List.filled(photo.rgb.size, u8(0))
  paint(survey, brush, edit rgb, 3 * photo.width)
  Report { picture: Picture.new(photo.width, photo.height, rgb), scale }
}
