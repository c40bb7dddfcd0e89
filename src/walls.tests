// The wall that tests share, with some grids and styles for it. Unless a test changes them, its
// photograph is a blank 640 by 480, a sample is 8 pixels square, and a pixel is 5 mm square.

import ./alignment { Distance, Lens, Rig }
import ./raster { Grid, Picture, Point, Rect }
import ./report { Report }
import ./scenes { gray, grid_of, picture_of }
import ./schedule { Schedule, ScheduleRequest }
import ./style { Style }
import ./survey { Survey }

const lens = Lens { width: 1280, height: 960 }
pub const usual_rig = Rig { photo: lens, thermal: lens }

pub fn wall_of(
  grid: Grid,
  photo: Picture = blank_photo(),
  rig: Rig = usual_rig,
  distance: Distance = 2500,
) -> Survey {
  Survey.new(photo, grid, rig, distance)
}

pub fn blank_photo(width: Int = 640) -> Picture {
  picture_of(width, width * 3 / 4, (_, _) => gray(128))
}

pub fn wall_photo(level_at: fn(Int, Int) -> u8) -> Picture {
  picture_of(640, 480, (x, y) => gray(level_at(x, y)))
}

pub fn wall_grid(reading_at: fn(Int, Int) -> Int) -> Grid { grid_of(80, 60, reading_at) }

// The odd sample is under the pixel at 244,244.
pub fn lone_sample(reading: Int) -> Grid {
  wall_grid((x, y) => if x == 30 and y == 30 { reading } else { 2000 })
}

// The left quarter is four degrees colder.
pub fn cold_strip() -> Grid {
  wall_grid((x, _) => if x < 20 { 1600 } else { 2000 })
}

// A leak of 5 by 5 samples.
pub fn one_block(leak: Int, wall: Int = 2000) -> Grid {
  wall_grid((x, y) => if 10 <= x <= 14 and 10 <= y <= 14 { leak } else { wall })
}

pub fn two_blocks() -> Grid {
  wall_grid((x, y) => {
    if x == 45 and y == 35 { return 1500 }
    if (10 <= x <= 14 and 10 <= y <= 14) or (40 <= x <= 59 and 30 <= y <= 39) { 1600 } else { 2000 }
  })
}

pub fn twenty_five_blocks() -> Grid {
  wall_grid((x, y) => {
    if x < 50 and y < 50 and 5 <= x % 10 < 8 and 5 <= y % 10 < 8 { 1600 } else { 2000 }
  })
}

pub fn all_dry() -> Grid { wall_grid((_, _) => 2000) }

pub const unscheduled = Style { dry_spot: Point { x: 600, y: 400 }, margin: 200 }

pub fn scheduled(survey: Survey, left_out: [Rect] = [], smallest_area: Size = 0) -> Report {
  Report.draw(survey, Style {
    ..unscheduled,
    schedule: ScheduleRequest { smallest_area, left_out },
  })
}

pub fn schedule_of(report: Report) -> Schedule { report.schedule else panic("one was asked for") }
