// Draws a survey as the picture that goes in an assessor's report.

import ./colors { Palette, Ramp, Scale }
import ./emboss { Depth }
import ./paint { Brush, paint, zoom_for }
import ./raster { BadImage, Picture }
import ./survey { Survey }

pub data Style {
  palette: Palette = :iron,

  // Set this to compare several pictures, or to keep a radiator from using up the palette.
  // Otherwise the scale is fitted to the picture.
  scale: Scale? = none,

  outlines: Depth = 100,
}

pub data Report { picture: Picture, scale: Scale }

pub type BadStyle = empty_scale

pub BadStyle is Shown {
  fn text(self) -> Text {
    match self {
      :empty_scale => "a scale's coldest end must be below its warmest"
    }
  }
}

pub fn Report.draw(survey: Survey, style: Style) -> Report fails BadStyle | BadImage {
  (coldest, warmest) = survey.extremes()
  scale = style.scale else Scale.around(coldest, warmest)
  if scale.coldest >= scale.warmest { fail BadStyle.empty_scale }

  photo = survey.photo
  ramp = Ramp.new(style.palette, scale)
  brush = Brush { ramp, outlines: style.outlines, zoom: zoom_for(photo) }
  var rgb = List.filled(photo.rgb.size, u8(0))
  paint(survey, brush, edit rgb, 3 * photo.width)
  Report { picture: Picture.new(photo.width, photo.height, rgb), scale }
}
