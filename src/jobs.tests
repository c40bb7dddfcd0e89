// Generated surveys, each with a style that asks for a schedule.

import random
import ./alignment { Distance, Lens, Millimeters, Rig }
import ./scenes { Scene, gray, grid_of, picture_of, random_point_in_view, random_scene, rect }
import ./schedule { ScheduleRequest }
import ./style { Style }
import ./survey { Survey }

// The photo lens and the distance are kept for the plain schedule, which works out its own sizes.
pub data Job { survey: Survey, lens: Lens, distance: Distance, style: Style }

// Its cold samples are scattered, and have few readings, so there are many patches and many ties.
fn speckled_scene(edit rng: random.Rng) -> Scene {
  (columns, rows, grain, rarity) =
    (10 + rng.below(30), 10 + rng.below(20), 1 + rng.below(2), 2 + rng.below(20))
  Scene {
    photo: picture_of(columns * grain + 3, rows * grain, (_, _) => gray(u8(200 * rng.below(2)))),
    grid: grid_of(columns, rows, (_, _) => if rng.below(rarity) == 0 {
      1000 + rng.below(2)
    } else {
      2000
    }),
    rig: Rig {
      photo: Lens { width: 1100, height: 730.5 },
      thermal: Lens { width: 1000, height: 730.5 },
    },
  }
}

pub fn random_job(seed: u32) -> Job {
  var rng = random.new(seed)
  scene = if rng.below(3) == 0 { random_scene(seed) } else { speckled_scene(edit rng) }
  distance: Distance = Millimeters.units(100_000 + rng.below(200_000))
  survey = Survey.new(scene.photo, scene.grid, scene.rig, distance) catch e { panic("{e}") }

  (width, height) = (survey.photo.width, survey.photo.height)
  left_out = List.filled_by(rng.below(4), _ => {
    rect(rng.below(width + 8) - 6, rng.below(height + 8) - 6, rng.below(14), rng.below(14))
  })

  style = Style {
    dry_spot: random_point_in_view(survey, edit rng),
    margin: [u16(0), 1, 200][rng.below(3)],
    schedule: ScheduleRequest { smallest_area: rng.below(2) * rng.below(500), left_out },
  }

  Job { survey, lens: scene.rig.photo, distance, style }
}
