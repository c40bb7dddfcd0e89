import ./raster { max_side }

// A pixel is 5 mm square.
const usual = Ruler {
  columns: 640,
  rows: 480,
  lens: Lens { width: 1280, height: 960 },
  distance: 2500,
}

test "a size that comes out even isn't rounded" {
  expect usual.width_of(160) == 800 and usual.height_of(480) == 2400
  expect usual.area_of(76_800) == 1.92 and usual.area_of(40) == 0.001 and usual.area_of(0) == 0
}

test "any other size is rounded up" {
  nearer = Ruler { ..usual, distance: 1801 }
  expect nearer.width_of(160) == 577 and nearer.height_of(480) == 1729
  expect nearer.area_of(76_800) == 0.997
  expect usual.area_of(1) == 0.001 and usual.area_of(41) == 0.002
}

test "a pixel needn't be square" {
  squat = Ruler { ..usual, rows: 240 }
  expect squat.width_of(10) == 50 and squat.height_of(10) == 100 and squat.area_of(100) == 0.005
}

test "an area is compared with the smallest before it's rounded" {
  expect usual.reaches(1544, 386) and not usual.reaches(1543, 386) and not usual.reaches(1544, 387)
  expect usual.reaches(1, 0) and not usual.reaches(640 * 480, 1 << 56)
}

test "the largest wall is measured exactly, on the largest photograph" {
  lens = Lens { width: 100_000, height: 100_000 }
  vast = Ruler { columns: max_side, rows: max_side, lens, distance: 1_000_000 }
  expect vast.width_of(max_side) == 100_000_000 and vast.height_of(1) == 6
  expect vast.area_of(1 << 48) == 10_000_000_000
    and vast.area_of((1 << 47) + 1) == 5_000_000_000.001
  expect vast.reaches(1 << 48, 100_000_000_000_000)
  expect not vast.reaches((1 << 48) - 1, 100_000_000_000_000)
}

test "the smallest pixel still has a size" {
  tiny = Ruler {
    columns: max_side,
    rows: max_side,
    lens: Lens { width: 1, height: 1 },
    distance: 1,
  }

  expect tiny.width_of(1) == 1 and tiny.area_of(1) == 0.001 and not tiny.reaches(1, 1)
}
