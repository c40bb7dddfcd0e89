// Measures how much of a step in temperature crosses an edge in the photograph. test/edges.stet and
// slow/every_edge.stet choose the edges, and say what the figures should be.

import damp { Grid, Lens, Picture, Point, Rig, Survey, Temperature }
import parallel

// An edge's scene is this many samples wide and high, and most edges pass through the middle one.
const samples = 9

const cold = 1000
const warm = 2000

// How much brighter the warm side is, in each channel.
const contrasts: [u8; 5] = [0, 10, 30, 60, 200]

// A corner is the tip of a cold square.
pub type Shape = straight | corner

// Which way the cold side is. At 0 degrees, or a slope of 1,0, it's to the left, and a square is
// above that too.
pub type Heading = degrees(Int) | slope(left: Int, up: Int)

// It passes through x,y, which count quarters of a pixel. A sample is `cell` pixels wide.
pub data Edge { shape: Shape, heading: Heading, x: Int, y: Int, cell: Int }

// The pixels that a figure covers. The rim is what's within two samples of an end of the view.
pub type Zone =
  | straight
  | corner

  // For an edge that's at 30 degrees or more to that end, and for one that's nearer to parallel.
  | steep_rim
  | shallow_rim

  // For a slope that's neither upright nor level, and so makes a sharp corner with that end.
  | slanting_rim

  // For an upright slope in the outermost sample, whose outer side has no sample.
  | outermost

  // At least this far from the edge, and in neither a steep rim nor a shallow one.
  | one_sample_away
  | two_samples_away

// The most that crosses in a zone, as a percentage of the step.
pub type Row = by_contrast(Zone, [Int; 5]) | any_contrast(Zone, Int)

// The blur is the standard deviation of the heat camera's, in samples.
pub data Table { blur: F64, rows: List<Row> }

// A dark, cold shape on a warm wall. Each pixel's depth is how many pixels inside the shape its
// middle is, which is negative if it's outside.
pub type Scene { width: Int, height: Int, depths: List<F64>, grid: Grid }

pub fn Scene.new(
  columns: Int,
  rows: Int,
  cell: Int,
  blur: F64,
  depth_at: fn(Int, Int) -> F64,
) -> Scene {
  weights = sensitivity(cell, blur)
  lines = List.filled_by((rows + 8) * cell, y => {
    line = List.filled_by((columns + 8) * cell, x => {
      F64(Int(depth_at(x - 4 * cell, y - 4 * cell) > 0.0))
    })

    List.filled_by(columns, column => weighted(weights, i => line[column * cell + i]))
  })

  readings = List.filled_by(columns * rows, at => {
    share = weighted(weights, i => lines[at / columns * cell + i][at % columns])
    drop = (F64(warm - cold) * share).round().to_int() else panic("a share is finite")
    Temperature(warm - drop)
  })

  (width, height) = (columns * cell, rows * cell)
  depths = List.filled_by(width * height, at => depth_at(at % width, at / width))
  Scene { width, height, depths, grid: Grid.new(columns, rows, readings) }
}

// Returns how much a sample takes from each pixel of a line, from four samples before its cell to
// four after. That's the cell itself, smeared by a Gaussian.
fn sensitivity(cell: Int, blur: F64) -> List<F64> {
  weights = List.filled_by(9 * cell, at => {
    if blur == 0.0 {
      return if at / cell == 4 { 1.0 } else { 0.0 }
    }

    List
      .filled_by(cell, i => F64(4 * cell + i - at) / F64(cell) / blur)
      .sum(z => (-z * z / 2.0).exp())
  })

  total = weights.sum()
  weights.map(weight => weight / total)
}

fn weighted(weights: [F64], value: fn(Int) -> F64) -> F64 {
  var total = 0.0
  for i, weight in weights { total += weight * value(i) }
  total
}

// Returns what crosses to each pixel, as a percentage of the step that's rounded up. Warmth that
// crosses into the shape counts as much as cold that crosses out of it.
fn Scene.crossings(self, contrast: u8) -> List<Int> {
  var rgb = List.filled(3 * @depths.size, 30 + contrast)
  for at, depth in @depths {
    if depth > 0.0 { rgb.chunk(at, 3).fill(30) }
  }

  lens = Lens { width: 1000, height: 1000 }
  photo = Picture.new(@width, @height, rgb)
  survey = Survey.new(photo, @grid, Rig { photo: lens, thermal: lens }, 1000)
  var percents = List<Int>()
  for y in 0..@height {
    for x in 0..@width {
      estimate = survey.estimate_at(Point { x, y }) else panic("the whole photograph is in view")
      error = Int(estimate) - if @depths[y * @width + x] > 0.0 { cold } else { warm }
      percents.push((100 * error.abs()).ceil_div(warm - cold))
    }
  }

  percents
}

pub fn Scene.crossing_at(self, point: Point, contrast: u8) -> Int {
  @crossings(contrast)[point.y * @width + point.x]
}

fn Edge.scene(self, blur: F64) -> Scene {
  // A pixel whose middle is right on a slope is outside. On a turned edge it's nudged inside, which
  // makes a tip sharpest.
  (across, up, length, nudge) = match @heading {
    :degrees(angle) =>
      (F64(angle).to_radians().cos(), F64(angle).to_radians().sin(), 1.0, 0.000_001)
    :slope(left, rise) => (F64(left), F64(rise), F64(left).hypot(F64(rise)), 0.0)
  }

  Scene.new(samples, samples, @cell, blur, (x, y) => {
    (left, above) = (F64(@x - 4 * x - 2) / 4.0, F64(@y - 4 * y - 2) / 4.0)
    depth = across * left + up * above
    (if @shape == :corner { min(depth, across * above - up * left) } else { depth }) / length
      + nudge
  })
}

// Returns the zone that a pixel is in, besides those for its distance from the edge. It's none on
// the rim of a turned corner, which README.md doesn't measure.
fn Edge.zone_at(self, x: Int, y: Int) -> Zone? {
  (near, far) = (2 * @cell, (samples - 2) * @cell)
  (is_at_side, is_at_top_or_bottom) = (not (near <= x < far), not (near <= y < far))
  is_on_rim = is_at_side or is_at_top_or_bottom
  match (@shape, @heading) {
    (:corner, :degrees(_)) if is_on_rim => none
    (:corner, _) => :corner
    (:straight, :degrees(angle)) if is_on_rim => {
      // This is its angle to the view's sides.
      tilt = min(angle % 180, 180 - angle % 180)
      is_shallow = (is_at_side and tilt < 30) or (is_at_top_or_bottom and tilt > 60)
      if is_shallow { :shallow_rim } else { :steep_rim }
    }
    (:straight, :slope(_, 0)) if @x < 4 * @cell => :outermost
    (:straight, :slope(left, up)) if is_on_rim and left * up != 0 => :slanting_rim
    (:straight, _) => :straight
  }
}

// The most that crosses one edge, for each zone and then for each contrast.
type Worst { percents: List<[Int; 5]> = List.filled(Zone.all.size, [0; 5]) }

fn Worst.raise(edit self, zone: Zone, contrast: Int, percent: Int) {
  @percents[Int(zone)][contrast] = max(@percents[Int(zone)][contrast], percent)
}

fn Edge.measure(self, blur: F64) -> Worst {
  scene = @scene(blur)
  var worst = Worst {}
  for i, contrast in contrasts {
    for at, percent in scene.crossings(contrast) {
      if percent == 0 { continue }

      zone = @zone_at(at % scene.width, at / scene.width) else continue
      worst.raise(zone, i, percent)
      if zone is :steep_rim | :shallow_rim { continue }

      away = scene.depths[at].abs()
      if away >= F64(@cell) { worst.raise(:one_sample_away, i, percent) }
      if away >= F64(2 * @cell) { worst.raise(:two_samples_away, i, percent) }
    }
  }

  worst
}

// One number of a table. With no contrast, it's for the worst of them.
data Figure { zone: Zone, contrast: u8?, percent: Int }

fn Row.figures(self) -> List<Figure> {
  match self {
    :by_contrast(zone, percents) => List.filled_by(contrasts.size, i => Figure {
      zone,
      contrast: contrasts[i],
      percent: percents[i],
    })
    :any_contrast(zone, percent) => [Figure { zone, contrast: none, percent }]
  }
}

fn Table.figures(self) -> List<Figure> { @rows.flat_map(row => row.figures()) }

pub fn Table.percent_for(self, zone: Zone, contrast: u8) -> Int {
  @figures().first_where(figure => figure.zone == zone and figure.contrast == contrast)?.percent
    else panic("the table has that figure")
}

fn Figure.name(self) -> Text {
  contrast = @contrast else return "{@zone.name} at any contrast"
  "{@zone.name} at a contrast of {contrast}"
}

fn Worst.percent_for(self, figure: Figure) -> Int {
  var percent = 0
  for i, contrast in contrasts {
    if figure.contrast is none or figure.contrast == contrast {
      percent = max(percent, @percents[Int(figure.zone)][i])
    }
  }

  percent
}

// Returns a line for each figure that isn't exactly the worst of the edges, which names that edge.
// A change for the better counts too, so that the figures are kept up to date.
pub fn wrong_figures(tables: [Table], edges: [Edge]) -> List<Text> {
  var lines = List<Text>()
  for expected in tables {
    measured = parallel.map(edges, edge => edge.measure(expected.blur))
    for figure in expected.figures() {
      at = measured.find_max_by(worst => worst.percent_for(figure)) else panic("there are edges")
      percent = measured[at].percent_for(figure)
      if percent == figure.percent { continue }

      name = "{figure.name()}, with a blur of {expected.blur},"
      lines.push("{name} is {percent}% and not {figure.percent}%, at {edges[at]}")
    }
  }

  lines
}
