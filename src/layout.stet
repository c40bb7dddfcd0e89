// Works out a report's size, and where its labels and a schedule's lines go. From the top, it has
// the photograph, the legend, any labels that had no room beside their spots, and those lines.

import ./hatch { Margin, has_damp }
import ./labels { Label }
import ./legend
import ./listing
import ./raster { BadImage, Picture, Rect, Side, Temperature, side }
import ./schedule { Schedule }
import ./spots { Spot }
import ./survey { Survey }

internal data Layout {
  width: Side,
  height: Side,
  labels: List<Label>,

  // A schedule's lines, broken to fit the width.
  listing_rows: List<Text>,
  listing_top: Int,
}

// The dry reading and the margin say what's damp, which labels avoid. It fails if the report would
// be too tall for a picture.
internal fn Layout.new(
  survey: Survey,
  spots: [Spot],
  schedule: Schedule?,
  dry: Temperature,
  margin: Margin,
) -> Layout fails BadImage {
  photo = survey.photo
  zoom = photo.zoom()
  legend_bottom = photo.height + legend.height * zoom
  placed = labels.place(
    spots,
    survey.view(),
    legend_bottom,
    zoom,
    area => has_damp_in(survey, area, dry, margin),
  )

  var listing_top = legend_bottom
  for label in placed {
    invariant legend_bottom <= listing_top <= legend_bottom + 11 * zoom * spots.size

    listing_top = max(listing_top, label.area.bottom())
  }

  listing_rows = rows_of(schedule, photo)
  height = side(listing_top + listing_rows.size * listing.row_height * zoom)
  Layout { width: width_for(photo), height, labels: placed, listing_rows, listing_top }
}

// The area has to be in view.
fn has_damp_in(survey: Survey, area: Rect, dry: Temperature, margin: Margin) -> Bool {
  left = area.left - survey.view().left
  for y in area.top..area.bottom() {
    if has_damp(survey.estimates_in_row(y)[left..left + area.width], dry, margin) { return true }
  }

  false
}

fn width_for(photo: Picture) -> Side { max(photo.width, legend.min_width * photo.zoom()) }

internal fn rows_of(schedule: Schedule?, photo: Picture) -> List<Text> {
  found = schedule else return []
  listing.wrap(found.lines(), width_for(photo), photo.zoom())
}
