// Small scenes for the tests to share, what they're built from, and ways to read a picture back.

import random
import ./alignment { Axis, Extent, Lens, Millimeters, Rig }
import ./font
import ./raster { Color, Grid, Picture, Point, Rect, Temperature }
import ./survey { Survey }

pub const square_lens = Lens { width: 1000, height: 1000 }

// The two cameras see just the same part of the wall.
pub const matched_rig = Rig { photo: square_lens, thermal: square_lens }

pub fn gray(level: u8) -> Color { Color { red: level, green: level, blue: level } }

pub fn rect(left: Int, top: Int, width: Size, height: Size) -> Rect {
  Rect { left, top, width, height }
}

pub fn picture_of(width: Int, height: Int, color_at: fn(Int, Int) -> Color) -> Picture {
  var rgb = List<u8>()
  for y in 0..height {
    for x in 0..width {
      color = color_at(x, y)
      rgb.extend([color.red, color.green, color.blue])
    }
  }

  Picture.new(width, height, rgb) catch e { panic("{e}") }
}

pub fn grid_of(width: Int, height: Int, reading_at: fn(Int, Int) -> Int) -> Grid {
  readings = List.filled_by(width * height, i => Temperature(reading_at(i % width, i / width)))
  Grid.new(width, height, readings) catch e { panic("{e}") }
}

// Returns from two to `most` colors, which may be much alike or far apart.
pub fn random_paints(most: Int, edit rng: random.Rng) -> List<Color> {
  contrast = [20, 60, 256][rng.below(3)]
  List.filled_by(2 + rng.below(most - 1), _ => Color {
    red: u8(rng.below(contrast)),
    green: u8(rng.below(contrast)),
    blue: u8(rng.below(contrast)),
  })
}

pub data Scene { photo: Picture, grid: Grid, rig: Rig }

// Either image may be the finer one or have the wider view, but from one meter they always overlap.
pub fn random_scene(seed: u32) -> Scene {
  var rng = random.new(seed)
  contrast = [1, 20, 70, 256][rng.below(4)]
  photo = picture_of(1 + rng.below(80), 1 + rng.below(40), (_, _) => Color {
    red: u8(rng.below(contrast)),
    green: u8(255 - rng.below(contrast)),
    blue: u8(rng.below(contrast)),
  })

  (coldest, spread) =
    [(1500, 600), (-2, 5), (-32_768, 3), (32_765, 3), (-32_768, 65_536)][rng.below(5)]

  grid = grid_of(1 + rng.below(9), 1 + rng.below(9), (_, _) => coldest + rng.below(spread))
  rig = Rig {
    photo: square_lens,
    thermal: Lens {
      width: wide_enough(photo.width, edit rng),
      height: wide_enough(photo.height, edit rng),
    },
    offset_right: Millimeters(rng.below(201) - 100),
    offset_down: Millimeters(rng.below(201) - 100),
  }

  Scene { photo, grid, rig }
}

// A patch that's full of holes, and has stripes that make many of its cells too shallow. A sample
// is from two to nine pixels wide and high, and the grid may go beyond the photograph.
pub fn ragged_scene(seed: u32) -> Scene {
  var rng = random.new(seed)
  (sign, spread) = ([-1, 1][rng.below(2)], [20, 300, 30_000][rng.below(3)])
  grid = grid_of(10, 10, (_, _) => sign * min(rng.below(6), 1) * (15 + rng.below(spread)))
  thermal = Lens {
    width: Millimeters(500 + rng.below(1751)),
    height: Millimeters(500 + rng.below(1751)),
  }

  rig = Rig { photo: square_lens, thermal, offset_right: Millimeters(rng.below(401) - 200) }

  (columns, rows) = axes_of(Scene { photo: picture_of(40, 40, (_, _) => gray(0)), grid, rig })
  (period, slant, contrast) = (2 + rng.below(6), rng.below(3), 30 + rng.below(220))
  photo = picture_of(40, 40, (x, y) => {
    is_patch = columns.sample_under(x) is some(column)
      and rows.sample_under(y) is some(row)
      and grid.reading(column, row) != 0

    gray(u8(if is_patch and (x + slant * y) % period == 0 { contrast } else { 0 }))
  })

  Scene { photo, grid, rig }
}

fn wide_enough(pixels: Int, edit rng: random.Rng) -> Extent {
  Millimeters(300 + 1000 / pixels + rng.below(1200))
}

// Returns the columns and rows in view from one meter.
pub fn axes_of(scene: Scene) -> (Axis, Axis) {
  columns = Axis.of(scene.rig.across(scene.photo.width, scene.grid.width, 1000))
  rows = Axis.of(scene.rig.down(scene.photo.height, scene.grid.height, 1000))
  (columns else panic("the views overlap"), rows else panic("the views overlap"))
}

pub fn survey_of(scene: Scene) -> Survey {
  Survey.new(scene.photo, scene.grid, scene.rig, 1000) catch e { panic("{e}") }
}

// A blank wall, which the two cameras see just the same part of.
pub fn blank_wall(width: Int, height: Int, grid: Grid) -> Survey {
  survey_of(Scene { photo: picture_of(width, height, (_, _) => gray(128)), grid, rig: matched_rig })
}

pub fn random_point_in_view(survey: Survey, edit rng: random.Rng) -> Point {
  view = survey.view()
  Point { x: view.left + rng.below(view.width), y: view.top + rng.below(view.height) }
}

pub fn points_of(picture: Picture) -> List<Point> {
  List.filled_by(picture.width * picture.height, i => {
    Point { x: i % picture.width, y: i / picture.width }
  })
}

// Whether the picture has just that text at a corner, in white on black, with a clear dot all
// round.
pub fn shows_at(picture: Picture, text: Str, corner: Point, zoom: Int = 1) -> Bool {
  characters = text.char_list()
  for down in -zoom..8 * zoom {
    for across in -zoom..6 * characters.size * zoom {
      (x, y) = (across.floor_div(zoom), down.floor_div(zoom))
      is_dot = 0 <= y < 7 and x >= 0 and x % 6 < 5 and font.has_dot(characters[x / 6], x % 6, y)
      color = picture.color_at(corner.x + across, corner.y + down)
      if color != gray(if is_dot { 255 } else { 0 }) { return false }
    }
  }

  true
}

// Returns where that text begins, if it's anywhere along a line.
pub fn find_text(picture: Picture, text: Str, y: Int, zoom: Int = 1) -> Int? {
  List
    .filled_by(picture.width - 6 * text.char_count() * zoom - zoom + 1, x => x + zoom)
    .first_where(x => shows_at(picture, text, Point { x, y }, zoom))
}

pub fn shows(picture: Picture, text: Str, y: Int, zoom: Int = 1) -> Bool {
  find_text(picture, text, y, zoom) is not none
}
