import ./scenes { Scene, axes_of, gray, grid_of, matched_rig, picture_of, random_scene }

test "a sample that straddles an edge gets a color between its two sides" {
  photo = picture_of(12, 4, (x, _) => gray(if x < 5 { 200 } else { 40 }))
  (columns, rows) = axes_of(Scene { photo, grid: grid_of(3, 1, (_, _) => 0), rig: matched_rig })
  expect sample_colors(photo, columns, rows) == [[gray(200), gray(80), gray(40)]]
}

test "a sample's color is the mean of the pixels in its cell" (seed: u32) {
  scene = random_scene(seed)
  (columns, rows) = axes_of(scene)
  for row, colors in sample_colors(scene.photo, columns, rows) {
    for column, color in colors {
      var seen = List<Color>()
      for y in 0..scene.photo.height {
        if rows.sample_under(y) != row { continue }
        for x in 0..scene.photo.width {
          if columns.sample_under(x) == column { seen.push(scene.photo.color_at(x, y)) }
        }
      }

      if seen.is_empty() { continue }
      expect color.red == seen.sum(pixel => Int(pixel.red)) / seen.size
      expect color.green == seen.sum(pixel => Int(pixel.green)) / seen.size
      expect color.blue == seen.sum(pixel => Int(pixel.blue)) / seen.size
    }
  }
}
