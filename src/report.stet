// Draws a survey as the picture that goes in an assessor's report.

import ./canvas { Canvas }
import ./colors { Palette, Ramp, Scale }
import ./emboss { Depth }
import ./hatch { Margin }
import ./labels { Label, Spot }
import ./legend
import ./paint { Brush, paint }
import ./raster { BadImage, Picture, Point, side }
import ./survey { Survey }

pub data Style {
  // A pixel of the photograph where the wall is known to be dry.
  dry_spot: Point,

  // What's colder than the dry spot's reading by more than this is hatched.
  margin: Margin = 0,

  // Other pixels to label with their readings.
  spots: List<Point> = [],

  palette: Palette = :iron,

  // Set this to compare several pictures, or to keep a radiator from using up the palette.
  // Otherwise the scale is fitted to the picture.
  scale: Scale? = none,

  outlines: Depth = 100,
}

// The picture has the photograph at its top left, and the scale below that. The first label is
// the dry spot's, and the rest are in the order that they were asked for.
pub data Report { picture: Picture, scale: Scale, labels: List<Label> }

pub type BadStyle = out_of_view(Point) | empty_scale

pub BadStyle is Shown {
  fn text(self) -> Text {
    match self {
      :out_of_view(spot) => "the spot at {spot.x},{spot.y} is beyond the thermal view"
      :empty_scale => "a scale's coldest end must be below its warmest"
    }
  }
}

// It fails with BadImage only if the scale and the labels make the picture too tall to be one.
pub fn Report.draw(survey: Survey, style: Style) -> Report fails BadStyle | BadImage {
  // Every spot gets a label, which has the sensor's reading.
  claim if succeeds {
    result.labels.size == 1 + style.spots.size
      and result.labels[0].spot == style.dry_spot
      and every i, spot in style.spots { result.labels[i + 1].spot == spot }
  }

  claim if succeeds {
    every label in result.labels { survey.reading_at(label.spot) == label.reading }
  }

  spots = read_spots(survey, style)
  extremes = survey.extremes()
  scale = style.scale else Scale.around(extremes.coldest, extremes.warmest)
  if scale.coldest >= scale.warmest { fail BadStyle.empty_scale }

  photo = survey.photo
  zoom = photo.zoom()
  legend_bottom = photo.height + legend.height * zoom
  placed = labels.place(spots, survey.view(), legend_bottom, zoom)
  var height = legend_bottom
  for label in placed { height = max(height, label.area.bottom()) }

  ramp = Ramp.new(style.palette, scale)
  brush = Brush {
    ramp,
    outlines: style.outlines,
    dry: spots[0].reading,
    margin: style.margin,
    zoom,
  }

  width = max(photo.width, legend.min_width * zoom)
  var canvas = Canvas.new(side(width), side(height), zoom)
  paint(survey, brush, edit canvas.rgb[..3 * width * photo.height], 3 * width)
  legend.draw(edit canvas, photo.height, brush, extremes)
  for label in placed { labels.draw(edit canvas, label, survey.view()) }
  Report { picture: Picture.new(width, height, take canvas.rgb), scale, labels: placed }
}

// The dry spot comes first.
fn read_spots(survey: Survey, style: Style) -> List<Spot> fails BadStyle {
  var spots = [read_spot(survey, style.dry_spot, true)].list()
  for point in style.spots { spots.push(read_spot(survey, point, false)) }
  spots
}

fn read_spot(survey: Survey, point: Point, is_dry: Bool) -> Spot fails BadStyle {
  Spot { point, reading: survey.reading_at(point) else fail :out_of_view(point), is_dry }
}
