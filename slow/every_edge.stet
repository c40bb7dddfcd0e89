// Measures README.md's table of edges at every whole degree, wherever the edge cuts a sample. It
// takes 20 to 40 minutes, so the gate doesn't run it:
//
//     stet build slow/every_edge.stet -o tmp/every_edge && tmp/every_edge

import /test/crossing { Edge, wrong_figures }
import /test/edges { readme_figures }

// The places are in quarters of a pixel.
fn edges_at(angle: Int) -> List<Edge> {
  var edges = List<Edge>()
  for (cell, step) in [(8, 2), (25, 4)] {
    (start, end, side) = (16 * cell, 20 * cell, 36 * cell)

    // A tip is at the middle of each pixel of the middle sample, and between the larger pixels too.
    for y in start + 2..=end by step {
      for x in start + 2..=end by step {
        edges.push(Edge { shape: :corner, heading: :degrees(angle), x, y, cell })
      }
    }

    // A straight edge cuts that sample, or one at each end of the view.
    for at in start..end by step / 2 {
      for (x, y) in [(at, start), (start, at), (at, 0), (at, side), (0, at), (side, at)] {
        edges.push(Edge { shape: :straight, heading: :degrees(angle), x, y, cell })
      }
    }
  }

  edges
}

// Prints the worst edge for each figure that's wrong, so that test/edges.stet can be given it.
fn main() -> u8 {
  wrong = wrong_figures(readme_figures, List.filled_by(360, edges_at).flatten())
  for line in wrong { Console.print(line) }
  if wrong.is_empty() { 0 } else { 1 }
}
