// Measures how much of a step in temperature crosses an edge in the photograph, and holds it to the
// figures that README.md gives. slow/every_edge.stet tries each angle in many more places.

import damp { Grid, Lens, Picture, Point, Rig, Survey, Temperature }
import parallel

// The scene is this many samples wide and high, and most edges pass through the middle one.
const samples = 9

const cold = 1000
const warm = 2000

// How much brighter the warm side is, in each channel.
const contrasts: [u8; 5] = [0, 10, 30, 60, 200]

// The most that crosses at any angle, as percentages of the step. Each list has a figure for each
// contrast.
pub data Table {
  straight: [Int; 5] = [0; 5],
  corner: [Int; 5] = [0; 5],

  // Within two samples of an end of the view, for an edge that's at 30 degrees or more to it, and
  // for one that's nearer to parallel.
  steep_rim: [Int; 5] = [0; 5],
  shallow_rim: [Int; 5] = [0; 5],

  // For any contrast, at pixels that are at least this far from the edge and not in that rim.
  one_sample_away: Int = 0,
  two_samples_away: Int = 0,
}

// The tighter figures for upright corners, and for a few slopes through the middle of the view.
data Crossing {
  straight: [Int; 5] = [0; 5],
  corner: [Int; 5] = [0; 5],

  // Within two samples of where the view ends, a slanting edge makes a sharp corner with that end.
  rim: [Int; 5] = [0; 5],

  // Those two again, for just the simple directions.
  simple_straight: [Int; 5] = [0; 5],
  simple_rim: [Int; 5] = [0; 5],

  // For an upright edge in the outermost sample, at any contrast. Its outer side has no sample.
  outermost: Int = 0,

  // For any shape and contrast, at pixels that are at least this far from the edge.
  one_sample_away: Int = 0,
  two_samples_away: Int = 0,
}

// The blur is the standard deviation of the heat camera's, in samples.
pub type Limit { pub blur: F64, pub figures: Table, most: Crossing }

pub const limits = [
  Limit {
    blur: 0.0,
    figures: Table {
      straight: [54, 34, 17, 11, 6],
      corner: [79, 60, 35, 57, 79],
      steep_rim: [85, 74, 79, 85, 85],
      shallow_rim: [99, 99, 99, 99, 99],
      one_sample_away: 17,
      two_samples_away: 1,
    },
    most: Crossing {
      straight: [54, 33, 17, 11, 6],
      corner: [77, 59, 32, 33, 54],
      rim: [76, 58, 33, 51, 76],
      simple_straight: [53, 33, 16, 10, 6],
      simple_rim: [75, 55, 32, 44, 75],
      outermost: 97,
      one_sample_away: 17,
      two_samples_away: 1,
    },
  },
  Limit {
    blur: 0.7,
    figures: Table {
      straight: [51, 37, 29, 27, 26],
      corner: [76, 64, 51, 64, 76],
      steep_rim: [71, 64, 67, 71, 71],
      shallow_rim: [75, 75, 75, 75, 75],
      one_sample_away: 28,
      two_samples_away: 4,
    },
    most: Crossing {
      straight: [51, 37, 29, 26, 25],
      corner: [75, 63, 48, 45, 58],
      rim: [65, 53, 42, 52, 64],
      simple_straight: [51, 36, 28, 26, 25],
      simple_rim: [65, 53, 42, 49, 64],
      outermost: 74,
      one_sample_away: 27,
      two_samples_away: 4,
    },
  },
  Limit {
    blur: 1.0,
    figures: Table {
      straight: [51, 40, 34, 32, 32],
      corner: [76, 66, 57, 67, 76],
      steep_rim: [66, 61, 63, 66, 66],
      shallow_rim: [69, 69, 69, 69, 69],
      one_sample_away: 37,
      two_samples_away: 10,
    },
    most: Crossing {
      straight: [51, 40, 34, 32, 31],
      corner: [75, 65, 55, 53, 61],
      rim: [62, 52, 44, 52, 61],
      simple_straight: [51, 39, 33, 32, 31],
      simple_rim: [62, 52, 44, 49, 61],
      outermost: 68,
      one_sample_away: 36,
      two_samples_away: 9,
    },
  },
]

// A straight edge has the direction of its cold side. A corner is the tip of a cold square.
type Shape = straight(left: Int, up: Int) | corner

// The shape passes through `origin`, and a sample is `cell` pixels wide.
data Patch { shape: Shape, origin: Point, cell: Int }

// Returns how many pixels inside the patch a pixel's middle is, which is negative if it's outside.
fn Patch.depth(self, x: Int, y: Int) -> F64 {
  left = F64(@origin.x - x) - 0.5
  above = F64(@origin.y - y) - 0.5
  match @shape {
    :straight(across, up) => (F64(across) * left + F64(up) * above) / F64(across).hypot(F64(up))
    :corner => min(left, above)
  }
}

// Edges that are nearly upright or nearly diagonal let more across than those that are exactly so.
const directions = [(1, 0), (30, 1), (3, -1), (8, 7), (1, 1), (-1, -1)]

// These hold better than the worst. Without figures of their own, they could slip unnoticed.
const simple_directions = [(1, 0), (0, 1), (1, 1), (3, -1)]

// Each shape, at every place where it can cut the middle sample. The cells are those of an 80 by 60
// grid on a photograph of 640 by 480, and of 160 by 120 on 4000 by 3000.
fn all_patches() -> List<Patch> {
  var patches = List<Patch>()
  for cell in [8, 25] {
    // An upright edge also cuts the outermost sample.
    for x in 1..cell {
      patches.push(Patch { shape: :straight(1, 0), origin: Point { x, y: 0 }, cell })
    }

    for x in 4 * cell..5 * cell {
      for (left, up) in directions {
        patches.push(Patch { shape: :straight(left, up), origin: Point { x, y: 4 * cell }, cell })
      }

      patches.push(Patch { shape: :straight(0, 1), origin: Point { x: 0, y: x }, cell })

      // The other corners are these ones' mirror images.
      for y in x..5 * cell {
        patches.push(Patch { shape: :corner, origin: Point { x, y }, cell })
      }
    }
  }

  patches
}

// Returns how much a sample takes from each pixel of a line, from four samples before its cell to
// four after. That's the cell itself, smeared by a Gaussian.
fn sensitivity(cell: Int, blur: F64) -> List<F64> {
  weights = List.filled_by(9 * cell, at => {
    if blur == 0.0 {
      return if at / cell == 4 { 1.0 } else { 0.0 }
    }

    List
      .filled_by(cell, i => F64(4 * cell + i - at) / F64(cell) / blur)
      .sum(z => (-z * z / 2.0).exp())
  })

  total = weights.sum()
  weights.map(weight => weight / total)
}

fn thermal_image(cell: Int, blur: F64, depth: fn(Int, Int) -> F64) -> Grid {
  weights = sensitivity(cell, blur)
  lines = List.filled_by((samples + 8) * cell, y => {
    line =
      List.filled_by((samples + 8) * cell, x => F64(Int(depth(x - 4 * cell, y - 4 * cell) > 0.0)))
    List.filled_by(samples, column => weighted(weights, i => line[column * cell + i]))
  })

  Grid.new(samples, samples, List.filled_by(samples * samples, at => {
    share = weighted(weights, i => lines[at / samples * cell + i][at % samples])
    Temperature(
      warm - ((F64(warm - cold) * share).round().to_int() else panic("a share is finite"))
    )
  }))
}

fn weighted(weights: [F64], value: fn(Int) -> F64) -> F64 {
  var total = 0.0
  for i, weight in weights { total += weight * value(i) }
  total
}

fn survey_of(depths: [F64], side: Int, grid: Grid, contrast: u8) -> Survey {
  var rgb = List.filled(3 * side * side, 30 + contrast)
  for at, depth in depths {
    if depth > 0.0 { rgb.chunk(at, 3).fill(30) }
  }

  lens = Lens { width: 1000, height: 1000 }
  Survey.new(Picture.new(side, side, rgb), grid, Rig { photo: lens, thermal: lens }, 1000)
}

// Warmth that crosses into the patch counts as much as cold that crosses out of it.
fn Crossing.measure(edit self, patch: Patch, blur: F64) {
  cell = patch.cell
  grid = thermal_image(cell, blur, (x, y) => patch.depth(x, y))
  side = samples * cell
  depths = List.filled_by(side * side, at => patch.depth(at % side, at / side))
  is_simple = patch.shape is :straight(left, up) and simple_directions.has((left, up))
  for i, contrast in contrasts {
    survey = survey_of(depths, side, grid, contrast)
    for y in 0..side {
      for x in 0..side {
        estimate = survey.estimate_at(Point { x, y }) else panic("the whole photograph is in view")
        depth = depths[y * side + x]
        error = if depth > 0.0 { estimate - cold } else { warm - estimate }
        if error == 0 { continue }

        percent = (100 * Int(error).abs()).ceil_div(warm - cold)
        is_on_rim = min(x, y) < 2 * cell or max(x, y) >= side - 2 * cell
        match patch.shape {
          :corner => raise(edit @corner[i], percent)
          :straight(_, 0) if patch.origin.x < cell => raise(edit @outermost, percent)
          :straight(left, up) if is_on_rim and left * up != 0 => {
            raise(edit @rim[i], percent)
            if is_simple { raise(edit @simple_rim[i], percent) }
          }
          :straight(_, _) => {
            raise(edit @straight[i], percent)
            if is_simple { raise(edit @simple_straight[i], percent) }
          }
        }

        away = depth.abs() / F64(cell)
        if away >= 1.0 { raise(edit @one_sample_away, percent) }
        if away >= 2.0 { raise(edit @two_samples_away, percent) }
      }
    }
  }
}

// A straight edge that passes through x,y, or a square whose tip is there. Those count quarters of
// a pixel. At 0 degrees, the cold side is to the left, and the square is above that too.
pub data Turned { is_corner: Bool, degrees: Int, x: Int, y: Int, cell: Int }

pub fn Table.measure(edit self, edge: Turned, blur: F64) {
  (cell, side) = (edge.cell, samples * edge.cell)
  (cos, sin) = (F64(edge.degrees).to_radians().cos(), F64(edge.degrees).to_radians().sin())
  grid = thermal_image(cell, blur, (x, y) => edge.depth(x, y, cos, sin))
  depths = List.filled_by(side * side, at => edge.depth(at % side, at / side, cos, sin))

  // This is its angle to the view's sides.
  tilt = min(edge.degrees % 180, 180 - edge.degrees % 180)
  for i, contrast in contrasts {
    survey = survey_of(depths, side, grid, contrast)
    for y in 0..side {
      is_at_top_or_bottom = y < 2 * cell or y >= side - 2 * cell
      for x in 0..side {
        estimate = survey.estimate_at(Point { x, y }) else panic("the whole photograph is in view")
        depth = depths[y * side + x]
        error = if depth > 0.0 { estimate - cold } else { warm - estimate }
        if error == 0 { continue }

        percent = (100 * Int(error).abs()).ceil_div(warm - cold)
        is_at_side = x < 2 * cell or x >= side - 2 * cell
        if not is_at_side and not is_at_top_or_bottom {
          if edge.is_corner {
            raise(edit @corner[i], percent)
          } else {
            raise(edit @straight[i], percent)
          }

          if depth.abs() >= F64(cell) { raise(edit @one_sample_away, percent) }
          if depth.abs() >= F64(2 * cell) { raise(edit @two_samples_away, percent) }
        } else if not edge.is_corner {
          is_shallow = (is_at_side and tilt < 30) or (is_at_top_or_bottom and tilt > 60)
          if is_shallow {
            raise(edit @shallow_rim[i], percent)
          } else {
            raise(edit @steep_rim[i], percent)
          }
        }
      }
    }
  }
}

// As for a Patch, but a pixel whose middle is right on the edge is inside, which makes a tip
// sharpest.
fn Turned.depth(self, x: Int, y: Int, cos: F64, sin: F64) -> F64 {
  (left, above) = (F64(@x - 4 * x - 2) / 4.0, F64(@y - 4 * y - 2) / 4.0)
  depth = cos * left + sin * above
  (if @is_corner { min(depth, cos * above - sin * left) } else { depth }) + 0.000_001
}

// These give the worst figures that slow/every_edge.stet finds. Each is degrees, x, y and cell.
const worst_corners = [
  (0, 142, 142, 8),
  (0, 154, 154, 8),
  (0, 458, 458, 25),
  (1, 130, 134, 8),
  (1, 134, 138, 8),
  (1, 142, 142, 8),
  (1, 458, 454, 25),
  (7, 130, 130, 8),
  (7, 478, 402, 25),
  (16, 134, 138, 8),
  (23, 132, 150, 8),
  (25, 442, 434, 25),
  (33, 430, 418, 25),
  (36, 422, 418, 25),
  (37, 414, 418, 25),
  (43, 406, 430, 25),
  (133, 450, 402, 25),
  (137, 470, 494, 25),
]

const worst_straights = [
  (0, 406, 400, 25),
  (0, 490, 400, 25),
  (1, 0, 400, 25),
  (1, 0, 422, 25),
  (1, 0, 430, 25),
  (1, 130, 128, 8),
  (1, 131, 288, 8),
  (1, 144, 288, 8),
  (1, 145, 128, 8),
  (1, 154, 128, 8),
  (1, 466, 900, 25),
  (1, 476, 900, 25),
  (1, 490, 400, 25),
  (1, 900, 400, 25),
  (1, 900, 488, 25),
  (2, 900, 424, 25),
  (30, 0, 402, 25),
  (30, 412, 0, 25),
  (30, 414, 900, 25),
  (30, 418, 900, 25),
  (30, 424, 0, 25),
  (30, 442, 0, 25),
  (30, 900, 400, 25),
  (30, 900, 402, 25),
  (30, 900, 406, 25),
  (30, 900, 464, 25),
  (30, 900, 466, 25),
  (120, 900, 412, 25),
  (175, 428, 400, 25),
]

// Those, and every whole degree at one place in the middle sample.
fn some_turned_edges() -> List<Turned> {
  var edges = List<Turned>()
  for is_corner in [true, false] {
    for (degrees, x, y, cell) in if is_corner { worst_corners[..] } else { worst_straights[..] } {
      edges.push(Turned { is_corner, degrees, x, y, cell })
    }

    for degrees in 0..360 {
      edges.push(Turned { is_corner, degrees, x: 146, y: 130, cell: 8 })
    }
  }

  edges
}

fn raise(edit most: Int, percent: Int) { most = max(most, percent) }

// Checks one pixel of a cold shape against a figure. Each of 80 by 60 samples reads the mean of its
// 64 pixels.
fn check_pixel(point: Point, contrast: u8, figure: Int, is_cold: fn(Int, Int) -> Bool) {
  rgb = List.filled_by(3 * 640 * 480, i => if is_cold(i / 3 % 640, i / 3 / 640) {
    u8(30)
  } else {
    30 + contrast
  })

  readings = List.filled_by(80 * 60, at => {
    inside =
      List.filled_by(64, i => i).count(i => is_cold(at % 80 * 8 + i % 8, at / 80 * 8 + i / 8))
    Temperature(warm - ((warm - cold) * inside + 32) / 64)
  })

  lens = Lens { width: 1280, height: 960 }
  survey = Survey.new(
    Picture.new(640, 480, rgb),
    Grid.new(80, 60, readings),
    Rig { photo: lens, thermal: lens },
    2500,
  )
  estimate = survey.estimate_at(point) else panic("the whole photograph is in view")
  if 100 * (Int(estimate) - cold) > figure * (warm - cold) {
    panic("{point.x},{point.y} is {estimate}, so over {figure}% crosses")
  }
}

// A change for the better fails too, so that README.md's figures are kept up to date.
fn main() {
  sharp = limits[0].figures
  check_pixel(
    Point { x: 284, y: 240 },
    200,
    sharp.corner[4],
    (x, y) => (x - 324).abs() + (y - 240).abs() <= 40,
  )
  check_pixel(Point { x: 306, y: 0 }, 60, sharp.steep_rim[3], (x, y) => 4 * x + 5 * y < 1226)

  measured = parallel.map(limits, limit => {
    var most = Crossing {}, figures = Table {}
    for patch in all_patches() { most.measure(patch, limit.blur) }
    for edge in some_turned_edges() { figures.measure(edge, limit.blur) }
    (most, figures)
  })

  for i, limit in limits {
    (most, figures) = measured[i]
    if most != limit.most { panic("with a blur of {limit.blur}, what crosses is {most}") }
    if figures != limit.figures {
      panic("with a blur of {limit.blur}, the figures are {figures}")
    }
  }
}
