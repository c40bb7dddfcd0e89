test "the dashes zigzag, and grow with the zoom" {
  expect Dashes.new(1, 6).row(0) == [0, 0, 255, 255, 0, 0]
  expect Dashes.new(1, 6).row(8) == [0, 255, 255, 0, 0, 255]
  expect Dashes.new(2, 6).row(7) == [255, 255, 255, 255, 0, 0]
}

// Eight dots in a line that rises or falls by `rise` in each `run`, from every start in the
// pattern.
test "any eight dots in a straight line have both black and white" {
  dashes = Dashes.new(1, 24)
  for run in 1..=8 {
    for rise in -run..=run {
      for phase in 0..run {
        for start in 0..24 {
          (x, y) = (8 + start % 4, 8 + start / 4)
          drift = List.filled_by(8, i => (rise * i + phase).floor_div(run))
          shallow = List.filled_by(8, i => dashes.row(y + drift[i])[x + i])
          steep = List.filled_by(8, i => dashes.row(y + i)[x + drift[i]])
          expect [shallow, steep].all(inks => inks.has(black) and inks.has(white))
        }
      }
    }
  }
}
