// The terms that the claims of `Report.draw` are stated in.

part of report

// Claims use this in place of `patches_of`, so that a slip in the code can't change them too.
spec fn Report.patches(self) -> [Patch] {
  schedule = @schedule else return []
  schedule.patches
}

spec fn is_damp_at(survey: Survey, style: Style, x: Int, y: Int) -> Bool {
  survey.is_in_view(x, y)
    and survey.reading(style.dry_spot.x, style.dry_spot.y) - survey.estimate(x, y) > style.margin
}

spec fn touches_dry_wall(survey: Survey, style: Style, x: Int, y: Int) -> Bool {
  (survey.is_in_view(x - 1, y) and not is_damp_at(survey, style, x - 1, y))
    or (survey.is_in_view(x + 1, y) and not is_damp_at(survey, style, x + 1, y))
    or (survey.is_in_view(x, y - 1) and not is_damp_at(survey, style, x, y - 1))
    or (survey.is_in_view(x, y + 1) and not is_damp_at(survey, style, x, y + 1))
}

// The ink on a pixel in view, which is clear if it isn't hatched. No palette or scale comes into
// it.
spec fn hatching_at(survey: Survey, dry_spot: Point, margin: Int, x: Int, y: Int) -> Int {
  limit = survey.reading(dry_spot.x, dry_spot.y) - margin
  if survey.estimate(x, y) >= limit { return clear }

  zoom = survey.photo.zoom()
  across = x - survey.view().left
  if is_near_dry(survey, limit, x, y, zoom) {
    dash_at(across, y, zoom)
  } else {
    ink_at(across + y, zoom)
  }
}

// Whether the labels are the dry spot's, the chosen spots' and the listed patches', in that order.
spec fn Report.labels_every_spot(self, style: Style) -> Bool {
  @labels.size == 1 + style.spots.size + @patches().size
    and @labels[0].spot == style.dry_spot
    and (every i, spot in style.spots { @labels[i + 1].spot == spot })
    and every i, patch in @patches() { @labels[1 + style.spots.size + i].spot == patch.spot }
}

// The scale and its key take 54 dots below the photograph.
spec fn Report.gives_labels_room(self, survey: Survey) -> Bool {
  zoom = survey.photo.zoom()
  are_apart(@labels) and every label in @labels {
    label.fits_text(zoom)
      and (label.area.top >= survey.photo.height + 54 * zoom
        or (label.area.is_inside(survey.view())
          and every other in @labels { misses_marker(label.area, other.spot, zoom) }))
  }
}

spec fn Report.keeps_photograph_beyond_view(self, survey: Survey) -> Bool {
  every y in 0..survey.photo.height {
    every x in 0..survey.photo.width {
      survey.is_in_view(x, y) or every channel in 0..3 {
        @picture.byte(x, y, channel) == survey.photo.byte(x, y, channel)
      }
    }
  }
}

spec fn Report.colors_and_hatches_view(self, survey: Survey, style: Style, ramp: Ramp) -> Bool {
  zoom = survey.photo.zoom()
  every y in 0..survey.photo.height {
    every x in 0..survey.photo.width {
      if survey.is_in_view(x, y)
          and not is_marked(@labels, x, y, zoom)
          and not is_on_any_rim(style.rectangles(), 2 * zoom, x, y) {
        ink = hatching_at(survey, style.dry_spot, style.margin, x, y)
        color = ramp.color_for(survey.estimate(x, y))
        relief = relief_at(survey.photo, x, y, style.outlines, (zoom + 1) / 2)
        every channel in 0..3 {
          @picture.byte(x, y, channel)
            == if ink != clear { ink } else { max(min(color.channel(channel) + relief, 255), 0) }
        }
      }
    }
  }
}

spec fn Report.frames_left_out(self, survey: Survey, style: Style) -> Bool {
  zoom = survey.photo.zoom()
  every y in 0..survey.photo.height {
    every x in 0..survey.photo.width {
      if survey.is_in_view(x, y)
          and not is_marked(@labels, x, y, zoom)
          and is_on_any_rim(style.rectangles(), 2 * zoom, x, y) {
        every channel in 0..3 {
          @picture.byte(x, y, channel)
            == if is_on_any_rim(style.rectangles(), zoom, x, y) { 0 } else { 255 }
        }
      }
    }
  }
}

spec fn Report.borders_all_damp(self, survey: Survey, style: Style) -> Bool {
  every y in 0..survey.photo.height {
    every x in 0..survey.photo.width {
      if is_damp_at(survey, style, x, y)
          and touches_dry_wall(survey, style, x, y)
          and not is_marked(@labels, x, y, survey.photo.zoom()) {
        (every channel in 0..3 { @picture.byte(x, y, channel) == 0 })
          or every channel in 0..3 { @picture.byte(x, y, channel) == 255 }
      }
    }
  }
}
