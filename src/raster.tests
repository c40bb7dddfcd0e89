test "pixels and readings go across, and then down" {
  picture = Picture.new(2, 2, List.filled_by(12, i => u8(i)))
  expect picture.color_at(1, 0) == Color { red: 3, green: 4, blue: 5 }
  expect picture.row(1) == [6, 7, 8, 9, 10, 11]

  grid = Grid.new(3, 2, [10, 20, 30, 40, 50, -60])
  expect grid.reading(2, 0) == 30 and grid.reading(2, 1) == -60
}

test "a side that's out of range is refused" {
  bad = each(0, -1, max_side + 1, Int.max_value(), Int.min_value())
  expect Picture.new(bad, 1, []) fails :side_out_of_range(_)
  expect Picture.new(1, bad, []) fails :side_out_of_range(_)
  expect Grid.new(bad, 1, []) fails :side_out_of_range(_)
  expect Grid.new(1, bad, []) fails :side_out_of_range(_)
}

test "data of the wrong length is refused" {
  expect Picture.new(1, 1, [1, 2, 3, 255]) fails :wrong_length(3, 4)
  expect Picture.new(max_side, max_side, []) fails :wrong_length(_, 0)
  expect Grid.new(2, 2, [1, 2, 3]) fails :wrong_length(4, 3)
}

test "the zoom grows with whichever side has less room" {
  (width, height, zoom) = each((1, 1, 1), (959, 720, 1), (960, 719, 1), (960, 720, 2))
  expect Picture.new(width, height, List.filled(3 * width * height, 0)).zoom() == zoom
}
