// Marks spots on the picture, and writes the sensor's reading beside each.

import ./canvas { Canvas, black, white }
import ./font
import ./legend
import ./raster { Point, Rect, Temperature, Zoom }
import ./spots { Role, Spot }

// The area is where the text is written on the report's picture.
pub data Label { spot: Point, reading: Temperature, text: Text, area: Rect }

// Whether its area is just the size of its text, with two dots to spare all round.
internal spec fn Label.fits_text(self, zoom: Int) -> Bool {
  @area.width == (max(6 * @text.char_count() - 1, 0) + 4) * zoom and @area.height == 11 * zoom
}

// Whether its text is just its reading, after any "DRY" or patch's number and before any position.
internal fn quotes(label: Label, role: Role) -> Bool {
  reading = font.celsius(label.reading)
  text = match role {
    :dry => "DRY {reading}"
    :chosen => reading
    :patch(number) => "P{number} {reading}"
  }

  label.text == text or label.text == "{text} AT {label.spot.x},{label.spot.y}"
}

internal spec fn are_apart(labels: [Label]) -> Bool {
  every i, label in labels {
    every j in 0..i { label.area.is_clear_of(labels[j].area) }
  }
}

table prefix(role: Role) -> Text {
  :dry           => "DRY "
  :chosen        => ""
  :patch(number) => "P{number} "
}

// These sizes are in dots.
const arm = 4
const gap = 2
const border = 2
const label_height = font.glyph_height + 2 * border

// Puts each label beside its spot, where it's wholly in view and covers no other label or marker,
// since part of a number would read as another. Of those places, it prefers one that covers no
// damp. A label that has no place is listed from `list_top` down, with its spot's position.
internal fn place(
  spots: [Spot],
  view: Rect,
  list_top: Int,
  zoom: Zoom,
  covers_damp: fn(Rect) -> Bool,
) -> List<Label> {
  require view.bottom() <= list_top
  claim result.size == spots.size
  claim every i, label in result {
    label.spot == spots[i].point and label.reading == spots[i].reading
  }

  claim every label in result { label.fits_text(zoom) }
  claim every label in result { label.area.is_inside(view) or label.area.top >= list_top }
  claim every label in result {
    label.area.is_inside(view) or label.area.top + 11 * zoom <= list_top + 11 * zoom * spots.size
  }

  claim are_apart(result)
  claim every label in result {
    label.area.top >= list_top
      or every spot in spots { misses_marker(label.area, spot.point, zoom) }
  }

  claim every i, label in result { quotes(label, spots[i].role) }

  var taken = spots.map(spot => around(spot.point, arm + 1, arm + 1, zoom))
  var labels = List<Label>(), next_line = list_top
  for done, spot in spots {
    invariant are_apart(labels)
    invariant taken.size >= spots.size and every i, other in spots {
      taken[i].left == other.point.x - zoom / 2 - 5 * zoom
        and taken[i].top == other.point.y - zoom / 2 - 5 * zoom
        and taken[i].width == 11 * zoom
        and taken[i].height == 11 * zoom
    }

    invariant every label in labels {
      label.area.top >= list_top
        or every other in spots { misses_marker(label.area, other.point, zoom) }
    }

    invariant every label in labels { label.area.height == 11 * zoom }
    invariant every label in labels { label.area.top >= list_top or taken.has(label.area) }
    invariant list_top <= next_line <= list_top + 11 * zoom * done
    invariant every label in labels {
      label.area.is_inside(view)
        or (list_top <= label.area.top and label.area.top + 11 * zoom <= next_line)
    }

    var text = "{prefix(spot.role)}{font.celsius(spot.reading)}"
    var area = label_area(text, 0, 0, zoom)
    free = places_beside(spot.point, area, view, zoom)
      .filter(place => view.holds(place) and not taken.any(other => other.overlaps(place)))

    if (free.first_where(place => not covers_damp(place)) else free.first()) is some(place) {
      prove place.is_inside(view) and every other in taken { place.is_clear_of(other) }
      prove every label in labels { place.is_clear_of(label.area) }
      area = place
      taken.push(place)
    } else {
      text.add(" AT {spot.point.x},{spot.point.y}")
      area = label_area(text, (legend.padding - border) * zoom, next_line, zoom)
      next_line = area.bottom()
    }

    labels.push(Label { spot: spot.point, reading: spot.reading, text, area })
  }

  labels
}

fn label_area(text: Str, left: Int, top: Int, zoom: Zoom) -> Rect {
  Rect { left, top, width: (font.width_of(text) + 2 * border) * zoom, height: label_height * zoom }
}

// To the right, to the left, below and above. Each slides along its side to stay in view.
fn places_beside(point: Point, area: Rect, view: Rect, zoom: Zoom) -> [Rect; 4] {
  clear = around(point, arm + gap, arm + gap, zoom)
  left = max(min(point.x - area.width / 2, view.right() - area.width), view.left)
  top = max(min(point.y - area.height / 2, view.bottom() - area.height), view.top)
  [
    Rect { ..area, left: clear.right(), top },
    Rect { ..area, left: clear.left - area.width, top },
    Rect { ..area, left, top: clear.bottom() },
    Rect { ..area, left, top: clear.top - area.height },
  ]
}

// Returns the dot at a point, with this many more dots on each side.
fn around(point: Point, across: Size, down: Size, zoom: Zoom) -> Rect {
  Rect {
    left: point.x - zoom / 2 - across * zoom,
    top: point.y - zoom / 2 - down * zoom,
    width: (2 * across + 1) * zoom,
    height: (2 * down + 1) * zoom,
  }
}

// Whether a pixel is in the square of 11 by 11 dots that a spot's marker is drawn in.
internal spec fn is_near(spot: Point, x: Int, y: Int, zoom: Int) -> Bool {
  -5 * zoom <= x - spot.x + zoom / 2 < 6 * zoom and -5 * zoom <= y - spot.y + zoom / 2 < 6 * zoom
}

// Whether a label or a marker may be drawn on a pixel.
internal spec fn is_marked(labels: [Label], x: Int, y: Int, zoom: Int) -> Bool {
  any label in labels { label.area.covers(x, y) or is_near(label.spot, x, y, zoom) }
}

// Whether an area has no pixel in the square of a spot's marker.
internal spec fn misses_marker(area: Rect, spot: Point, zoom: Int) -> Bool {
  left = spot.x - zoom / 2 - 5 * zoom
  top = spot.y - zoom / 2 - 5 * zoom
  area.left + area.width <= left
    or left + 11 * zoom <= area.left
    or area.top + area.height <= top
    or top + 11 * zoom <= area.top
}

// A marker is a white cross with a black edge, and is cut off where the view ends.
internal fn draw(edit canvas: Canvas, label: Label, view: Rect) {
  proved require label.fits_text(canvas.zoom)
  claim canvas.keeps(old canvas, (x, y) => {
    label.area.covers(x, y) or (view.covers(x, y) and is_near(label.spot, x, y, canvas.zoom))
  })

  zoom = canvas.zoom
  for (color, length, thickness) in [(black, arm + 1, 1), (white, arm, 0)] {
    canvas.fill(around(label.spot, length, thickness, zoom).within(view), color)
    canvas.fill(around(label.spot, thickness, length, zoom).within(view), color)
  }

  canvas.fill(label.area, black)
  corner = Point { x: label.area.left + border * zoom, y: label.area.top + border * zoom }
  canvas.write(label.text, corner)
}
