fn art(canvas: Canvas) -> List<Text> {
  List.filled_by(canvas.height, y => {
    List
      .filled_by(canvas.width, x => {
        if canvas.rgb[3 * (y * canvas.width + x)] == 0 { "." } else { "#" }
      })
      .join("")
  })
}

test "a rectangle is filled, and nothing around it" {
  var canvas = Canvas.new(4, 3, 1)
  canvas.fill(Rect { left: 1, top: 1, width: 2, height: 1 }, Color { red: 1, green: 2, blue: 3 })
  expect art(canvas) == ["....", ".##.", "...."]
  expect canvas.rgb[15..21] == [1, 2, 3, 1, 2, 3]
}

test "text fills the width that's measured for it" {
  var canvas = Canvas.new(17, 7, 1)
  expect canvas.width_of("7°C") == 17
  canvas.write("7°C", Point { x: 0, y: 0 })
  expect art(canvas) == [
    "#####...##...###.",
    "....#..#..#.#...#",
    "...#...#..#.#....",
    "..#.....##..#....",
    ".#..........#....",
    ".#..........#...#",
    ".#...........###.",
  ]
}

test "the zoom enlarges each dot" {
  var canvas = Canvas.new(12, 14, 2)
  canvas.write("-", Point { x: 1, y: 0 })
  expect art(canvas)[5..9] == ["............", ".##########.", ".##########.", "............"]
}

test "the zoom enlarges the spacing of the characters too" {
  zoom = each(2, 3, 8)
  var small = Canvas.new(41, 7, 1), large = Canvas.new(41 * zoom, 7 * zoom, zoom)
  small.write("18.50°C", Point { x: 0, y: 0 })
  large.write("18.50°C", Point { x: 0, y: 0 })
  dots = art(small)
  for y, line in art(large) {
    for x, dot in line.bytes { expect dot == dots[y / zoom][x / zoom] }
  }
}

fn written(text: Str) -> List<Text> {
  var canvas = Canvas.new(Side(font.width_of(text)), 7, 1)
  canvas.write(text, Point { x: 0, y: 0 })
  art(canvas)
}

// The other tests read text back with the font itself, so they'd miss two swapped characters.
test "each character of a number looks like itself" {
  expect written("0123456789-.,≤≥") == [
    ".###....#....###..####.....#..#####...##..#####..###...###.......................##.##...",
    "#...#..##...#...#.....#...##..#......#........#.#...#.#...#....................##.....##.",
    "#...#...#.......#.....#..#.#..####..#........#..#...#.#...#...................#.........#",
    "#...#...#......#...###..#..#......#.####....#....###...####.#####..............##.....##.",
    "#...#...#.....#.......#.#####.....#.#...#..#....#...#.....#..............##......##.##...",
    "#...#...#....#........#....#..#...#.#...#..#....#...#....#.........##.....#..............",
    ".###...###..#####.####.....#...###...###...#.....###...##..........##....#....#####.#####",
  ]
}

test "the words look like themselves" {
  expect written("DRY AT BELOW") == [
    "####..####..#...#........###..#####.......####..#####.#.....#####.#...#",
    "#...#.#...#.#...#.......#...#...#.........#...#.#.....#.....#...#.#...#",
    "#...#.#...#..#.#........#...#...#.........#...#.#.....#.....#...#.#...#",
    "#...#.####....#.........#####...#.........####..####..#.....#...#.#.#.#",
    "#...#.#.#.....#.........#...#...#.........#...#.#.....#.....#...#.#.#.#",
    "#...#.#..#....#.........#...#...#.........#...#.#.....#.....#...#.##.##",
    "####..#...#...#.........#...#...#.........####..#####.#####.#####.#...#",
  ]
}

test "the characters of a schedule look like themselves" {
  expect written("PFMUm²×") == [
    "####..#####.#...#.#...#........##........",
    "#...#.#.....##.##.#...#..........#..#...#",
    "#...#.#.....#.#.#.#...#.##.#....#....#.#.",
    "####..####..#.#.#.#...#.#.#.#..#......#..",
    "#.....#.....#...#.#...#.#.#.#..###...#.#.",
    "#.....#.....#...#.#...#.#.#.#.......#...#",
    "#.....#.....#...#..###..#.#.#............",
  ]
}
