// Gathers the spots that a report labels, each with what the sensor read there.

import ./raster { Point, Temperature }
import ./schedule { Patch }
import ./style { BadStyle, Style }
import ./survey { Survey }

// Why a spot is labeled. Patches are numbered from 1.
internal type Role = dry | chosen | patch(Int)

internal data Spot { point: Point, reading: Temperature, role: Role }

// The dry spot comes first.
internal fn read_spots(survey: Survey, style: Style) -> List<Spot> fails BadStyle {
  claim fails
    == not (survey.is_in_view(style.dry_spot.x, style.dry_spot.y)
      and every spot in style.spots { survey.is_in_view(spot.x, spot.y) })
  claim if succeeds {
    result.size == 1 + style.spots.size and every i, spot in result {
      spot.point == (if i == 0 { style.dry_spot } else { style.spots[i - 1] })
        and spot.role == (if i == 0 { :dry } else { :chosen })
        and survey.is_in_view(spot.point.x, spot.point.y)
        and spot.reading == survey.reading(spot.point.x, spot.point.y)
    }
  }

  var spots = [read_spot(survey, style.dry_spot, :dry)].list()
  for point in style.spots { spots.push(read_spot(survey, point, :chosen)) }
  spots
}

fn read_spot(survey: Survey, point: Point, role: Role) -> Spot fails BadStyle {
  Spot { point, reading: survey.reading_at(point) else fail :out_of_view(point), role }
}

internal fn with_patches(chosen: [Spot], patches: [Patch]) -> List<Spot> {
  claim result.size == chosen.size + patches.size
  claim every i, spot in result {
    if i < chosen.size {
      spot == chosen[i]
    } else {
      patch = patches[i - chosen.size]
      spot.point == patch.spot
        and spot.reading == patch.reading
        and spot.role is :patch(number)
        and number == i - chosen.size + 1
    }
  }

  var spots = copy chosen
  for i, patch in patches {
    spots.push(Spot { point: patch.spot, reading: patch.reading, role: :patch(i + 1) })
  }

  spots
}
