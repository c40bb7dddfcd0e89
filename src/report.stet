// Draws a survey as the picture that goes in an assessor's report.

part report_proof

import ./border { dash_at, is_near_dry }
import ./colors { Ramp, Scale }
import ./drawing { draw_picture }
import ./emboss { relief_at }
import ./fitting { fit_scale, has_between, is_on_scale }
import ./frames { is_on_any_rim }
import ./hatch { clear, ink_at }
import ./labels { Label, are_apart, is_marked, misses_marker, quotes }
import ./layout { Layout, rows_of }
import ./paint { Brush }
import ./raster { BadImage, Picture, Point, Temperature, max_side }
import ./schedule { Patch, Schedule }
import ./spots { read_spots, with_patches }
import ./style { BadStyle, Style }
import ./survey { Survey, is_outside }

// The picture has the photograph at its top left, the scale below that, and any schedule at the
// bottom. The first label is the dry spot's, then come those that were asked for, in order, and
// then the listed patches'.
pub data Report { picture: Picture, scale: Scale, labels: List<Label>, schedule: Schedule? = none }

// It fails with BadImage only if the scale, the labels and a schedule's lines make the picture too
// tall to be one.
pub fn Report.draw(survey: Survey, style: Style) -> Report fails BadStyle | BadImage {
  // A style is refused exactly when it's bad.
  claim (fails BadStyle(_)) == not style.suits(survey)
  claim if fails BadImage(_) {
    dry = Temperature(survey.reading(style.dry_spot.x, style.dry_spot.y))
    schedule = schedule_for(survey, dry, style)
    lines = 1 + style.spots.size + patches_of(schedule).size + rows_of(schedule, survey.photo).size
    survey.photo.height + (54 + 11 * lines) * survey.photo.zoom() > max_side
  }

  // The scale is the one that was chosen, or else holds every temperature and reading in view that
  // isn't ignored.
  claim if succeeds and style.scale is some(chosen) { result.scale == chosen }
  claim if succeeds and style.scale is none {
    every point: Point {
      if is_outside(survey, style.scale_ignores, point.x, point.y) {
        is_on_scale(survey, result.scale, point.x, point.y)
      }
    }
  }

  // If all of the view is ignored, then none of it is.
  claim if succeeds
      and style.scale is none
      and (every point: Point {
        not is_outside(survey, style.scale_ignores, point.x, point.y)
      }) {
    every point: Point {
      if survey.is_in_view(point.x, point.y) { is_on_scale(survey, result.scale, point.x, point.y) }
    }
  }

  // No label contradicts a fitted scale.
  claim if succeeds and style.scale is none {
    every label in result.labels {
      result.scale.coldest <= label.reading <= result.scale.warmest
    }
  }

  // It's in whole degrees, and no wider than those pixels and labels need, or else just one degree.
  claim if succeeds and style.scale is none {
    result.scale.is_narrowest((low, high) => {
      has_between(survey, style.scale_ignores, low, high)
        or any label in result.labels { low <= label.reading <= high }
    })
  }

  // A schedule comes from the survey, the dry spot and the margin, and no other part of the style.
  claim if succeeds { (result.schedule is none) == (style.schedule is none) }
  claim if succeeds and style.schedule is some(request) {
    dry = Temperature(survey.reading(style.dry_spot.x, style.dry_spot.y))
    result.schedule == Schedule.of(survey, dry, style.margin, request)
  }

  // It counts each damp pixel once, and each listed patch has the coldest reading under it.
  claim if succeeds and result.schedule is some(schedule) {
    limit = survey.reading(style.dry_spot.x, style.dry_spot.y) - style.margin
    schedule.counts_all(survey, limit, style.rectangles()) and every patch in schedule.patches {
      patch.quotes(survey) and patch.spans_its_damp(survey, limit, style.rectangles())
    }
  }

  // No listed patch read within the margin of dry, or warmer.
  claim if succeeds {
    every patch in result.patches() {
      survey.reading(style.dry_spot.x, style.dry_spot.y) - patch.reading > style.margin
    }
  }

  claim if succeeds and result.schedule is some(schedule) { schedule.is_measured_by(survey.ruler) }

  // Every spot and listed patch gets a label, which has the sensor's reading.
  claim if succeeds { result.labels_every_spot(style) }

  claim if succeeds {
    every label in result.labels {
      survey.is_in_view(label.spot.x, label.spot.y)
        and label.reading == survey.reading(label.spot.x, label.spot.y)
    }
  }

  claim if succeeds {
    every i, label in result.labels {
      number = i - style.spots.size
      quotes(label, if i == 0 { :dry } else if number <= 0 { :chosen } else { :patch(number) })
    }
  }

  // A label has just the room that its text needs, and shares none of it with another. It's either
  // in view and clear of every marker, or below the scale.
  claim if succeeds { result.gives_labels_room(survey) }

  claim if succeeds {
    result.picture.width >= survey.photo.width and result.picture.height > survey.photo.height
  }

  // Beyond the thermal view, the photograph is left as it was.
  claim if succeeds { result.keeps_photograph_beyond_view(survey) }

  // In view, a pixel that's clear of the labels, markers and frames has its hatching's ink. If it
  // has none, it has its temperature's color on the report's scale, with any outline pressed in.
  claim if succeeds {
    result.colors_and_hatches_view(survey, style, Ramp.new(style.palette, result.scale))
  }

  // A rectangle that's left out has a frame in its outermost two dots, black outside white.
  claim if succeeds { result.frames_left_out(survey, style) }

  // No damp area passes for dry, whatever its shape: where it meets dry wall, it's black or white.
  claim if succeeds { result.borders_all_damp(survey, style) }

  chosen = read_spots(survey, style)
  if style.scale is some(given) and given.coldest >= given.warmest { fail BadStyle.empty_scale }

  dry = chosen[0].reading
  schedule = schedule_for(survey, dry, style)
  spots = with_patches(chosen, patches_of(schedule))
  all_estimates = survey.range_of_estimates()
  scale = style.scale else fit_scale(survey, style.scale_ignores, all_estimates, spots)

  layout = Layout.new(survey, spots, schedule, dry, style.margin)

  ramp = Ramp.new(style.palette, scale)
  zoom = survey.photo.zoom()
  brush = Brush { ramp, outlines: style.outlines, dry, margin: style.margin, zoom }
  picture = draw_picture(survey, layout, brush, style.left_out(), all_estimates)
  Report { picture, scale, labels: layout.labels, schedule }
}

fn schedule_for(survey: Survey, dry: Temperature, style: Style) -> Schedule? {
  Schedule.of(survey, dry, style.margin, try style.schedule)
}

fn patches_of(schedule: Schedule?) -> [Patch] {
  if schedule is some(found) { found.patches } else { [] }
}
