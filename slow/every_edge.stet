// Measures README.md's table of edges at every whole degree, wherever the edge cuts a sample. It
// takes some 20 minutes, so the gate doesn't run it:
//
//     stet build slow/every_edge.stet -o tmp/every_edge && tmp/every_edge

import parallel
import /test/edges { Table, Turned, limits }

// The places are in quarters of a pixel.
fn edges_at(degrees: Int) -> List<Turned> {
  var edges = List<Turned>()
  for (cell, step) in [(8, 2), (25, 4)] {
    (start, end, side) = (16 * cell, 20 * cell, 36 * cell)

    // A tip is at the middle of each pixel of the middle sample, and between the larger pixels too.
    for y in start + 2..=end by step {
      for x in start + 2..=end by step {
        edges.push(Turned { is_corner: true, degrees, x, y, cell })
      }
    }

    // A straight edge cuts that sample, or one at each end of the view.
    for at in start..end by step / 2 {
      for (x, y) in [(at, start), (start, at), (at, 0), (at, side), (0, at), (side, at)] {
        edges.push(Turned { is_corner: false, degrees, x, y, cell })
      }
    }
  }

  edges
}

fn in_order(figures: Table) -> List<Int> {
  [figures.straight, figures.corner, figures.steep_rim, figures.shallow_rim].flat_map(
    row => row.list()
  ) + [figures.one_sample_away, figures.two_samples_away].list()
}

// Prints the worst edge for each figure that's wrong, so that test/edges.stet can be given it.
fn main() -> u8 {
  edges = List.filled_by(360, edges_at).flatten()
  var status: u8 = 0
  for limit in limits {
    measured = parallel.map(edges, edge => {
      var figures = Table {}
      figures.measure(edge, limit.blur)
      in_order(figures)
    })

    for n, figure in in_order(limit.figures) {
      worst = measured.find_max_by(figures => figures[n]) else panic("there are edges")
      if measured[worst][n] == figure { continue }

      Console.print("blur {limit.blur}: figure {n} is {measured[worst][n]}, at {edges[worst]}")
      status = 1
    }
  }

  status
}
