// Holds what crosses an edge in the photograph to the figures that README.md gives, and some common
// edges to tighter ones. slow/every_edge.stet tries each angle in many more places.

import damp { Point }
import ./crossing { Edge, Scene, Shape, Table, Zone, wrong_figures }

// README.md's figures, for an edge at any whole degree.
pub const readme_figures: List<Table> = [
  Table {
    blur: 0.0,
    rows: [
      :by_contrast(:straight, [54, 34, 17, 11, 6]),
      :by_contrast(:corner, [79, 60, 35, 57, 79]),
      :by_contrast(:steep_rim, [85, 74, 79, 85, 85]),
      :by_contrast(:shallow_rim, [99, 99, 99, 99, 99]),
      :any_contrast(:one_sample_away, 17),
      :any_contrast(:two_samples_away, 1),
    ],
  },
  Table {
    blur: 0.7,
    rows: [
      :by_contrast(:straight, [51, 37, 29, 27, 26]),
      :by_contrast(:corner, [76, 64, 51, 64, 76]),
      :by_contrast(:steep_rim, [71, 64, 67, 71, 71]),
      :by_contrast(:shallow_rim, [75, 75, 75, 75, 75]),
      :any_contrast(:one_sample_away, 28),
      :any_contrast(:two_samples_away, 4),
    ],
  },
  Table {
    blur: 1.0,
    rows: [
      :by_contrast(:straight, [51, 40, 34, 32, 32]),
      :by_contrast(:corner, [76, 66, 57, 67, 76]),
      :by_contrast(:steep_rim, [66, 61, 63, 66, 66]),
      :by_contrast(:shallow_rim, [69, 69, 69, 69, 69]),
      :any_contrast(:one_sample_away, 37),
      :any_contrast(:two_samples_away, 10),
    ],
  },
]

// Tighter figures, for upright corners and a few slopes.
const common_figures: List<Table> = [
  Table {
    blur: 0.0,
    rows: [
      :by_contrast(:straight, [54, 33, 17, 11, 6]),
      :by_contrast(:corner, [77, 59, 32, 33, 54]),
      :by_contrast(:slanting_rim, [76, 58, 33, 51, 76]),
      :any_contrast(:outermost, 97),
      :any_contrast(:one_sample_away, 17),
      :any_contrast(:two_samples_away, 1),
    ],
  },
  Table {
    blur: 0.7,
    rows: [
      :by_contrast(:straight, [51, 37, 29, 26, 25]),
      :by_contrast(:corner, [75, 63, 48, 45, 58]),
      :by_contrast(:slanting_rim, [65, 53, 42, 52, 64]),
      :any_contrast(:outermost, 74),
      :any_contrast(:one_sample_away, 27),
      :any_contrast(:two_samples_away, 4),
    ],
  },
  Table {
    blur: 1.0,
    rows: [
      :by_contrast(:straight, [51, 40, 34, 32, 31]),
      :by_contrast(:corner, [75, 65, 55, 53, 61]),
      :by_contrast(:slanting_rim, [62, 52, 44, 52, 61]),
      :any_contrast(:outermost, 68),
      :any_contrast(:one_sample_away, 36),
      :any_contrast(:two_samples_away, 9),
    ],
  },
]

// Tighter still, for just the simple slopes. Without figures of their own, they could slip
// unnoticed.
const simple_figures: List<Table> = [
  Table {
    blur: 0.0,
    rows: [
      :by_contrast(:straight, [53, 33, 16, 10, 6]),
      :by_contrast(:slanting_rim, [75, 55, 32, 44, 75]),
    ],
  },
  Table {
    blur: 0.7,
    rows: [
      :by_contrast(:straight, [51, 36, 28, 26, 25]),
      :by_contrast(:slanting_rim, [65, 53, 42, 49, 64]),
    ],
  },
  Table {
    blur: 1.0,
    rows: [
      :by_contrast(:straight, [51, 39, 33, 32, 31]),
      :by_contrast(:slanting_rim, [62, 52, 44, 49, 61]),
    ],
  },
]

// These give the worst figures that slow/every_edge.stet finds. Each is degrees, x, y and cell.
const worst_corners = [
  (0, 142, 142, 8),
  (0, 154, 154, 8),
  (0, 458, 458, 25),
  (1, 130, 134, 8),
  (1, 134, 138, 8),
  (1, 142, 142, 8),
  (1, 458, 454, 25),
  (7, 130, 130, 8),
  (7, 478, 402, 25),
  (16, 134, 138, 8),
  (23, 132, 150, 8),
  (25, 442, 434, 25),
  (33, 430, 418, 25),
  (36, 422, 418, 25),
  (37, 414, 418, 25),
  (43, 406, 430, 25),
  (133, 450, 402, 25),
  (137, 470, 494, 25),
]

const worst_straights = [
  (0, 406, 400, 25),
  (0, 490, 400, 25),
  (1, 0, 400, 25),
  (1, 0, 422, 25),
  (1, 0, 430, 25),
  (1, 130, 128, 8),
  (1, 131, 288, 8),
  (1, 144, 288, 8),
  (1, 145, 128, 8),
  (1, 154, 128, 8),
  (1, 466, 900, 25),
  (1, 476, 900, 25),
  (1, 490, 400, 25),
  (1, 900, 400, 25),
  (1, 900, 488, 25),
  (2, 900, 424, 25),
  (30, 0, 402, 25),
  (30, 412, 0, 25),
  (30, 414, 900, 25),
  (30, 418, 900, 25),
  (30, 424, 0, 25),
  (30, 442, 0, 25),
  (30, 900, 400, 25),
  (30, 900, 402, 25),
  (30, 900, 406, 25),
  (30, 900, 464, 25),
  (30, 900, 466, 25),
  (120, 900, 412, 25),
  (175, 428, 400, 25),
]

// Those, and every whole degree at one place in the middle sample.
fn turned_edges() -> List<Edge> {
  var edges = List<Edge>()
  for shape in Shape.all {
    for (angle, x, y, cell) in if shape == :corner {
      worst_corners[..]
    } else {
      worst_straights[..]
    } {
      edges.push(Edge { shape, heading: :degrees(angle), x, y, cell })
    }

    for angle in 0..360 {
      edges.push(Edge { shape, heading: :degrees(angle), x: 146, y: 130, cell: 8 })
    }
  }

  edges
}

// Edges that are nearly upright or nearly diagonal let more across than those that are exactly so.
const slopes = [(1, 0), (30, 1), (3, -1), (8, 7), (1, 1), (-1, -1)]
const simple_slopes = [(1, 0), (0, 1), (1, 1), (3, -1)]

// Each shape, between any two pixels of the middle sample. The cells are those of an 80 by 60 grid
// on a photograph of 640 by 480, and of 160 by 120 on 4000 by 3000.
fn common_edges() -> List<Edge> {
  var edges = List<Edge>()
  for cell in [8, 25] {
    (start, end) = (16 * cell, 20 * cell)

    // An upright edge also cuts the outermost sample.
    for x in 4..4 * cell by 4 {
      edges.push(Edge { shape: :straight, heading: :slope(1, 0), x, y: 0, cell })
    }

    for x in start..end by 4 {
      for (left, up) in slopes {
        edges.push(Edge { shape: :straight, heading: :slope(left, up), x, y: start, cell })
      }

      edges.push(Edge { shape: :straight, heading: :slope(0, 1), x: 0, y: x, cell })

      // The other corners are these ones' mirror images.
      for y in x..end by 4 {
        edges.push(Edge { shape: :corner, heading: :slope(1, 0), x, y, cell })
      }
    }
  }

  edges
}

fn is_simple(edge: Edge) -> Bool {
  edge.shape == :straight and edge.heading is :slope(left, up) and simple_slopes.has((left, up))
}

// Checks one pixel of a cold shape on a photograph of 640 by 480, under a sharp sensor of 80 by 60.
fn check_pixel(point: Point, contrast: u8, zone: Zone, is_cold: fn(Int, Int) -> Bool) {
  sharp = readme_figures[0]
  figure = sharp.percent_for(zone, contrast)
  scene = Scene.new(80, 60, 8, sharp.blur, (x, y) => if is_cold(x, y) { 1.0 } else { -1.0 })
  percent = scene.crossing_at(point, contrast)
  if percent > figure {
    panic("{percent}% crosses to {point.x},{point.y}, which is over {figure}%")
  }
}

fn main() {
  // These once went beyond README.md's figures. One is the tip of a square that's turned by 45
  // degrees, and the other is where a slanting edge meets the view's end.
  check_pixel(
    Point { x: 284, y: 240 },
    200,
    :corner,
    (x, y) => (x - 324).abs() + (y - 240).abs() <= 40,
  )
  check_pixel(Point { x: 306, y: 0 }, 60, :steep_rim, (x, y) => 4 * x + 5 * y < 1226)

  wrong = wrong_figures(readme_figures, turned_edges()).map(line => "README.md: {line}")
    + wrong_figures(common_figures, common_edges()).map(line => "Common edges: {line}")
    + wrong_figures(simple_figures, common_edges().filter(is_simple))
      .map(line => "Simple slopes: {line}")

  for line in wrong { Console.print(line) }
  if not wrong.is_empty() { panic("{wrong.size} figures are wrong") }
}
