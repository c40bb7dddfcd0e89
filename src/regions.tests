import ./scenes { blank_wall, grid_of }

// Each # is a damp pixel. Returns the same rows with a letter for each region, in the order that
// they're found, which is a capital if it's cut off.
fn lettered(art: [Str]) -> List<Text> {
  rows: List<List<Cell>> =
    art.map(line => line.bytes.map(dot => if dot == '#' { :waiting } else { :clear }))
  view = Rect { left: 3, top: 5, width: art[0].size, height: art.size }
  var mask = Mask { view, rows, next_row: 0, next_column: 0 }
  var letters = art.map(line => copy line.bytes), found = 0
  while mask.take_next() is some(region) {
    letter = (if region.is_cut_off { "ABCDEF" } else { "abcdef" })[found]
    for run in region.runs { letters[run.y - 5][run.left - 3..run.right - 3].fill(letter) }
    expect region.pixels == letters.sum(line => line.count(dot => dot == letter))
    found += 1
  }

  letters.map(line => line.utf8_lossy())
}

test "pixels join by sides or corners, however a region winds" {
  expect lettered([
    "..............",
    "...#...#####..",
    ".#.#.#.#...#..",
    ".#.#.#.#.#.#..",
    ".#...#.#...#..",
    "..###..####.#.",
    "..............",
  ])
    == [
      "..............",
      "...a...bbbbb..",
      ".c.a.c.b...b..",
      ".c.a.c.b.d.b..",
      ".c...c.b...b..",
      "..ccc..bbbb.b.",
      "..............",
    ]
}

test "a region is cut off by each end of the view" {
  expect lettered(["..#..", ".....", "#.#.#", ".....", "..#.."])
    == ["..A..", ".....", "B.c.D", ".....", "..E.."]
}

// The pixels of the block from 8,8 up to 24,24 are damp, but for a few at its corners.
fn mask_without(left_out: [Rect]) -> Mask {
  grid = grid_of(8, 8, (x, y) => if 2 <= x < 6 and 2 <= y < 6 { 1600 } else { 2000 })
  Mask.new(blank_wall(32, 32, grid), 2000, 200, left_out)
}

fn only_region(take mask: Mask) -> Region {
  region = mask.take_next() else panic("there's a region")
  expect mask.take_next() is none
  region
}

test "damp pixels that are left out are counted once, and cut off what they touch" {
  rects = [
    Rect { left: 12, top: 12, width: 4, height: 4 },
    Rect { left: 14, top: 14, width: 4, height: 4 },
  ]
  expect mask_without(rects).left_out_pixels() == 28

  (whole, rest) = (only_region(mask_without([])), only_region(mask_without(rects)))
  expect rest.pixels == whole.pixels - 28 and rest.is_cut_off and not whole.is_cut_off
}

test "a rectangle with no damp in it changes nothing, wherever it is" {
  rect = each(
    Rect { left: 0, top: 0, width: 8, height: 32 },
    Rect { left: 16, top: 0, width: 0, height: 32 },
    Rect { left: 0, top: 16, width: 32, height: 0 },
    Rect { left: Int.max_value(), top: 0, width: 1 << 56, height: 32 },
    Rect { left: 0, top: Int.max_value(), width: 32, height: 1 << 56 },
    Rect { left: Int.min_value(), top: Int.min_value(), width: 1 << 56, height: 1 << 56 },
  )

  expect mask_without([rect]).left_out_pixels() == 0
  expect only_region(mask_without([rect])) == only_region(mask_without([]))
}
