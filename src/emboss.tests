import ./plain
import ./scenes { gray, picture_of, random_scene }

// Returns how much each pixel of a row is changed.
fn changes(photo: Picture, y: Int, depth: Depth = 100, reach: Reach = 1) -> List<Int> {
  var rgb = List.filled(3 * photo.width, u8(128))
  var embosser = Embosser.new(depth, reach, 0, photo.width)
  embosser.press(photo, y, edit rgb)
  List.filled_by(photo.width, x => Int(rgb[3 * x]) - 128)
}

test "an edge gets a dark line and a light one, as deep and as wide as was asked" {
  photo = picture_of(6, 1, (x, _) => gray(if x < 3 { 100 } else { 130 }))
  expect changes(photo, 0) == [0, 0, -36, 36, 0, 0]
  expect changes(photo, 0, reach: 2) == [0, -36, -36, 36, 36, 0]
  expect changes(photo, 0, depth: 50) == [0, 0, -18, 18, 0, 0]
  expect changes(photo, 0, depth: 400) == [0, 0, -96, 96, 0, 0]
  expect changes(photo, 0, depth: 0) == [0, 0, 0, 0, 0, 0]
}

test "an edge shows at any angle" {
  (across, down) = each((0, 1), (1, 1), (1, -1), (2, 1))
  photo = picture_of(9, 9, (x, y) => {
    gray(if across * (x - 4) + down * (y - 4) < 0 { 100 } else { 130 })
  })

  expect changes(photo, 4)[4] >= 36
}

test "grain and gradual shading aren't drawn" {
  photo = picture_of(20, 5, (x, y) => gray(u8(50 + 4 * x + (x + y) % 2 * 2)))
  expect changes(photo, each(0..5)).all(change => change == 0)
}

test "the vector code agrees with a plain version" (
  seed: u32,
  depth: Depth,
  reach: Reach,
  from: u8,
) {
  photo = random_scene(seed).photo
  left = from % photo.width
  width = 1 + Int(seed) % (photo.width - left)
  var embosser = Embosser.new(depth, reach, left, width)
  for y in 0..photo.height {
    before = photo.row(y)[..3 * width]
    var rgb = copy before
    embosser.press(photo, y, edit rgb)
    for at, channel in rgb {
      change = plain.relief(photo, left + at / 3, y, depth, reach)
      expect channel == (before[at] + change).clamp(0, 255)
    }
  }
}
