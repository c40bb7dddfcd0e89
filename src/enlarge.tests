import ./scenes {
  Scene, axes_of, gray, grid_of, matched_rig, picture_of, ragged_scene, random_scene,
}

fn enlarged(scene: Scene) -> List<Temperature> {
  (columns, rows) = axes_of(scene)
  enlarge(scene.photo, scene.grid, columns, rows).flatten()
}

// The four samples whose middles are nearest to a position, with the outer ones repeated.
fn samples_around(position: Int, samples: Int) -> List<Int> {
  before = (position - 128).floor_div(256)
  [before - 1, before, before + 1, before + 2].map(sample => sample.clamp(0, samples - 1))
}

// Works out one pixel at a time, in numbers that can't wrap.
fn plain_guided(scene: Scene) -> List<Int> {
  (columns, rows) = axes_of(scene)
  colors = guide.sample_colors(scene.photo, columns, rows)
  var temperatures = List<Int>()
  for y, down in rows.positions {
    for x, across in columns.positions {
      pixel = scene.photo.color_at(columns.start + x, rows.start + y)
      var sum = 0, total = 0
      for j, row in samples_around(down, scene.grid.height) {
        for i, column in samples_around(across, scene.grid.width) {
          near = Int(splines[(across + 128) % 256][i]) * splines[(down + 128) % 256][j]
          weight = near * plain_likeness(pixel, colors[row][column]) / 65_536
          sum += weight * scene.grid.reading(column, row)
          total += weight
        }
      }

      temperatures.push(sum.sign() * ((2 * sum.abs() + total) / (2 * total)))
    }
  }

  temperatures
}

fn apart(a: Color, b: Color) -> Int {
  (Int(a.red) - b.red).abs() + (Int(a.green) - b.green).abs() + (Int(a.blue) - b.blue).abs()
}

fn plain_likeness(a: Color, b: Color) -> Int { max(252 - 4 * apart(a, b), 0).pow(4) / 65_536 + 256 }

// Whether a sample stands out from those around it, and yet under a quarter of its cell shows that.
fn is_lost_peak(
  guided: [Int],
  grid: Grid,
  columns: Axis,
  rows: Axis,
  column: Int,
  row: Int,
) -> Bool {
  reading = Int(grid.reading(column, row))
  around = [-1, 0, 0, 0, 0, 1].flat_map(down => [-1, 0, 0, 0, 0, 1].map(across => {
    grid.reading((column + across).clamp(0, grid.width - 1), (row + down).clamp(0, grid.height - 1))
  }))

  pull = around.sum(other => other - reading) / around.size
  if pull.abs() <= 5 or around.any(other => (reading - other) * pull.sign() > pull.abs()) {
    return false
  }

  (left, right) = columns.footprint(column)
  (top, bottom) = rows.footprint(row)
  var showing = 0
  for y in top..bottom {
    for x in left..right {
      estimate = guided[(y - rows.start) * columns.size() + x - columns.start]
      showing += Int((estimate - reading) * pull.sign() <= pull.abs() * 5 / 4)
    }
  }

  4 * showing < (right - left) * (bottom - top)
}

// The 4 by 4 samples around a position, each with its share by nearness alone, out of 2^16.
fn shares_at(grid: Grid, across: Int, down: Int) -> List<(Int, Int)> {
  (beside, above) = (samples_around(across, grid.width), samples_around(down, grid.height))
  List.filled_by(16, n => {
    share = Int(splines[(across + 128) % 256][n % 4]) * splines[(down + 128) % 256][n / 4]
    (above[n / 4] * grid.width + beside[n % 4], share)
  })
}

fn rounded(sum: Int) -> Int { (sum + 32_768).floor_div(65_536) }

// The pixels of a cell on one axis, counted from the view's edge.
fn pixels_of(axis: Axis, sample: Int) -> List<Int> {
  List.filled_by(axis.size(), i => i).filter(i => axis.positions[i] / 256 == sample)
}

// Whether a cell is part of a patch, and no fringe, and yet under a quarter of it shows that. The
// sign is -1 for a cold patch.
fn is_too_shallow(scene: Scene, guided: [Int], colors: [List<Color>], at: Int, sign: Int) -> Bool {
  (columns, rows) = axes_of(scene)
  grid = scene.grid
  (column, row) = (at % grid.width, at / grid.width)
  (xs, ys) = (pixels_of(columns, column), pixels_of(rows, row))
  if xs.is_empty() or ys.is_empty() { return false }

  // These are the 5 by 5 samples around it, so its own is number 12.
  near = List.filled_by(25, n => {
    x = (column + n % 5 - 2).clamp(0, grid.width - 1)
    y = (row + n / 5 - 2).clamp(0, grid.height - 1)
    (sign * grid.reading(x, y), colors[y][x])
  })

  wall = near.map(((reading, _)) => reading).sorted()[0]
  if near[12].0 - wall < 20 { return false }

  is_deep = near.map(((reading, _)) => 3 * (reading - wall) >= 4 * (near[12].0 - wall))
  joints = [(1, 1), (1, 2), (5, 5), (5, 10)]
    .filter(((first, last)) => [first, last, -first, -last].all(step => not is_deep[12 + step]))
    .map(((_, last)) => (near[12 - last].1, near[12 + last].1))

  deeper = [6, 7, 8, 11, 13, 16, 17, 18].filter(n => is_deep[n]).map(n => near[n].1)
  is_fringe = deeper.any(color => {
    apart(color, near[12].1) > 6
      and joints.all(((a, b)) => max(apart(color, a), apart(color, b)) > apart(a, b) + 6)
  })

  if is_fringe { return false }

  var blank = 0
  for y in [ys.size / 8, ys.size / 2, ys.size - 1 - ys.size / 8] {
    for x in [xs.size / 8, xs.size / 2, xs.size - 1 - xs.size / 8] {
      shares = shares_at(grid, columns.positions[xs[x]], rows.positions[ys[y]])
      blank =
        max(blank, sign * rounded(shares.sum(((n, share)) => share * grid.readings[n])) - wall)
    }
  }

  fifths = if deeper.is_empty() { 3 } else { 2 }
  showing =
    ys.sum(y => xs.count(x => 5 * (sign * guided[y * columns.size() + x] - wall) >= fifths * blank))
  4 * showing < xs.size * ys.size
}

fn blanked(scene: Scene, level: u8) -> Scene {
  Scene { ..scene, photo: picture_of(scene.photo.width, scene.photo.height, (_, _) => gray(level)) }
}

fn plain_enlarged(scene: Scene, deepens: Bool = true) -> List<Int> {
  (columns, rows) = axes_of(scene)
  grid = scene.grid
  (guided, blank) = (plain_guided(scene), plain_guided(blanked(scene, 0)))
  lost_peaks = List.filled_by(grid.readings.size, at => {
    is_lost_peak(guided, grid, columns, rows, at % grid.width, at / grid.width)
  })

  colors = guide.sample_colors(scene.photo, columns, rows)
  shallow = List.filled_by(grid.readings.size, at => {
    deepens
      and not lost_peaks[at]
      and [-1, 1].any(sign => is_too_shallow(scene, guided, colors, at, sign))
  })

  List.filled_by(guided.size, at => {
    shares =
      shares_at(grid, columns.positions[at % columns.size()], rows.positions[at / columns.size()])
    unguided = min(2 * shares.sum(((n, share)) => Int(shallow[n]) * share), 65_536)
    deepened = guided[at] + rounded(unguided * (blank[at] - guided[at]))
    deepened + rounded(
      shares.sum(((n, share)) => Int(lost_peaks[n]) * share * (grid.readings[n] - deepened))
    )
  })
}

test "the vector code agrees with the plain version" (seed: u32) {
  for scene in [random_scene(seed), ragged_scene(seed)] {
    expect enlarged(scene).map(temperature => Int(temperature)) == plain_enlarged(scene)
  }
}

test "many of the ragged scenes have a cell that's too shallow" {
  scenes = List.filled_by(20, seed => ragged_scene(u32(seed)))
  expect scenes.count(scene => plain_enlarged(scene) != plain_enlarged(scene, deepens: false)) >= 5
}

test "under a blank photograph, deepening changes nothing" (seed: u32, level: u8) {
  scene = blanked(random_scene(seed), level)
  expect enlarged(scene).map(temperature => Int(temperature))
    == plain_enlarged(scene, deepens: false)
}

test "a temperature is within the range of the samples around it" (seed: u32) {
  scene = random_scene(seed)
  (columns, rows) = axes_of(scene)
  for at, temperature in enlarged(scene) {
    beside = samples_around(columns.positions[at % columns.size()], scene.grid.width)
    readings = samples_around(rows.positions[at / columns.size()], scene.grid.height)
      .flat_map(row => beside.map(column => scene.grid.reading(column, row)))

    expect readings.any(reading => reading <= temperature)
    expect readings.any(reading => reading >= temperature)
  }
}

test "the weights follow a B-spline" {
  for step, weights in splines {
    expect weights.sum(weight => Int(weight)) == 256
    for i, weight in weights {
      away = (F64(step) / 256.0 + 1.0 - F64(i)).abs()
      exact = ((2.0 - away).powi(3) - 4.0 * max(1.0 - away, 0.0).powi(3)) / 6.0
      expect (F64(weight) - 256.0 * exact).abs() < 1.5
    }
  }
}

test "an even wall stays even, at the ends of the range and under any photograph" {
  reading = each(-32_768, -1, 1850, 32_767)
  checks = each(0, 255)
  photo = picture_of(70, 20, (x, y) => gray(u8((x + y) % 2 * checks)))
  scene = Scene { photo, grid: grid_of(2, 2, (_, _) => reading), rig: matched_rig }
  expect enlarged(scene).all(temperature => temperature == reading)
}

// A wall at 20 °C, which is 15 °C before the edge. Each sample reads the mean of its 12 pixels.
fn wall_with_edge(edge: Int, is_upright: Bool, cold: Color, warm: Color) -> List<Temperature> {
  reading = List.filled_by(6, sample => 2000 - 500 * (edge - 12 * sample).clamp(0, 12) / 12)
  (width, height) = if is_upright { (6, 1) } else { (1, 6) }
  photo = picture_of(12 * width, 12 * height, (x, y) => {
    if (if is_upright { x } else { y }) < edge { cold } else { warm }
  })

  all = enlarged(Scene {
    photo,
    grid: grid_of(width, height, (x, y) => reading[x + y]),
    rig: matched_rig,
  })

  List.filled_by(72, i => all[if is_upright { i } else { 12 * i }])
}

test "a cold patch stays inside an edge, wherever that cuts a sample" {
  edge = each(24..36)

  // The second pair are about as bright as each other.
  (cold, warm) = each(
    (gray(120), gray(180)),
    (Color { red: 90, green: 150, blue: 120 }, Color { red: 190, green: 100, blue: 120 }),
  )

  for at, temperature in wall_with_edge(edge, each(true, false), cold, warm) {
    if at < edge { expect temperature <= 1560 } else { expect temperature >= 1940 }
  }
}

test "a narrow patch stays inside its edges" {
  // One is a pipe that's half a sample wide, and the others run along a wall, just above its floor.
  (start, end, paint, below): (Int, Int, u8, u8) =
    each((27, 33, 80, 200), (18, 36, 200, 80), (24, 42, 200, 80))

  photo =
    picture_of(1, 72, (_, y) => gray(if y < start { 200 } else if y < end { paint } else { below }))
  grid = grid_of(1, 6, (_, y) => 2000 - 40 * max(min(end, 12 * y + 12) - max(start, 12 * y), 0))
  line = enlarged(Scene { photo, grid, rig: matched_rig })
  expect line[start..end].all(temperature => temperature < 1850)
  expect line[end..].all(temperature => temperature > 1970)
}

test "an edge still holds a patch if the cameras are out by half a sample" {
  edge = each(24..36)
  photo = picture_of(72, 1, (x, _) => gray(if x < edge { 80 } else { 200 }))
  grid = grid_of(6, 1, (x, _) => 2000 - 500 * (edge - 6 - 12 * x).clamp(0, 12) / 12)
  line = enlarged(Scene { photo, grid, rig: matched_rig })
  expect line[edge..].all(temperature => temperature > 1970)
}

test "where the photograph shows no edge, the temperature changes smoothly" {
  line = wall_with_edge(36, true, gray(150), gray(150))
  expect line[0] == 1500 and line[71] == 2000
  for at in 1..72 { expect 0 <= line[at] - line[at - 1] <= 35 }
}
