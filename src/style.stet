// What a caller chooses about a report.

import ./colors { Palette, Scale }
import ./emboss { Depth }
import ./hatch { Margin }
import ./raster { Point, Rect }
import ./schedule { ScheduleRequest }
import ./survey { Survey }

pub data Style {
  // A pixel of the photograph where the wall is known to be dry.
  dry_spot: Point,

  // What's colder than the dry spot's reading by more than this is hatched. It has to cover the
  // camera's noise, so no default would be right.
  margin: Margin,

  // Other pixels to label with their readings.
  spots: List<Point> = [],

  palette: Palette = :iron,

  // Set this to compare several pictures. Otherwise the scale is fitted to every label's reading,
  // and to the enlarged temperatures and the readings in view that are outside `scale_ignores`.
  scale: Scale? = none,

  // Parts of the photograph that a fitted scale needn't hold, such as a radiator. It still holds
  // every label's reading.
  scale_ignores: List<Rect> = [],

  outlines: Depth = 100,

  // Set this to have the damp patches counted and measured.
  schedule: ScheduleRequest? = none,
}

pub type BadStyle = out_of_view(Point) | empty_scale

pub BadStyle is Shown {
  fn text(self) -> Text {
    match self {
      :out_of_view(spot) => "the spot at {spot.x},{spot.y} is beyond the thermal view"
      :empty_scale => "a scale's coldest end must be below its warmest"
    }
  }
}

// Whether its spots are all in view, and its scale isn't empty.
internal spec fn Style.suits(self, survey: Survey) -> Bool {
  survey.is_in_view(@dry_spot.x, @dry_spot.y)
    and (every spot in @spots { survey.is_in_view(spot.x, spot.y) })
    and if @scale is some(scale) { scale.coldest < scale.warmest }
}

internal fn Style.left_out(self) -> [Rect] {
  if @schedule is some(request) { request.left_out } else { [] }
}

// Claims use this in place of `left_out`, so that a slip in the code can't change them too.
internal spec fn Style.rectangles(self) -> [Rect] {
  request = @schedule else return []
  request.left_out
}
