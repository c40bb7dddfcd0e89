// Checks where labels go when only room matters. labels_avoid_damp.tests adds the damp.

const view = Rect { left: 10, top: 10, width: 200, height: 100 }

fn spot_at(x: Int, y: Int) -> Spot { Spot { point: Point { x, y }, reading: 1850, role: :chosen } }

test "a label goes to the right of its spot, or else where there's room" {
  labels = place([spot_at(50, 50), spot_at(209, 10), spot_at(50, 56)], view, 300, 1, _ => false)
  expect labels.all(label => label.text == "18.50°C")
  expect labels.map(label => (label.area.left, label.area.top)) == [(57, 45), (158, 10), (28, 63)]
}

test "labels that have no room are listed with their positions" {
  narrow = Rect { ..view, width: 40 }
  labels =
    place([Spot { ..spot_at(20, 50), role: :dry }, spot_at(30, 90)], narrow, 300, 1, _ => false)
  expect labels.map(label => label.text) == ["DRY 18.50°C AT 20,50", "18.50°C AT 30,90"]
  expect labels.map(label => label.area.top) == [300, 311]
}

test "the longest label fits below the narrowest picture" {
  far = (1 << 24) - 1
  role: Role = each(:dry, :patch(20))
  spot = Spot { point: Point { x: far, y: far }, reading: -32_768, role }
  labels = place([spot], Rect { left: far, top: far, width: 1, height: 1 }, 1 << 25, 1, _ => false)
  expect labels[0].area.right() <= legend.min_width
}
