// Writes a schedule's lines at the bottom of the picture.

import ./canvas { Canvas }
import ./font
import ./legend
import ./raster { Point, Side, Zoom }

// These sizes are in dots, and match those of the labels that are listed above.
internal const row_height = 11
const text_top = 2

// It keeps the rest of a line from being read as a line of its own.
const indent = "  "

// Breaks the lines into rows that fit a picture of that width. They're only broken at spaces, since
// part of a number would read as another, and the narrowest picture has room for the longest word.
internal fn wrap(lines: [Text], width: Side, zoom: Zoom) -> List<Text> {
  room = width / zoom - 2 * legend.padding
  var rows = List<Text>()
  for line in lines {
    var row = ""
    for word in line.words() {
      longer = if row.is_empty() { "{word}" } else { "{row} {word}" }
      if font.width_of(longer) <= room {
        row = longer
      } else {
        rows.push(row)
        row = "{indent}{word}"
      }
    }

    rows.push(row)
  }

  rows
}

internal fn draw(edit canvas: Canvas, top: Int, rows: [Text]) {
  claim canvas.keeps(old canvas, (_, y) => y >= top)

  zoom = canvas.zoom
  for i, row in rows {
    canvas.write(row, Point {
      x: legend.padding * zoom,
      y: top + (i * row_height + text_top) * zoom,
    })
  }
}
