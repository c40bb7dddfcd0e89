const one_meter_square = Lens { width: 1000, height: 1000 }

fn samples_under(geometry: Geometry) -> List<Int> {
  axis = Axis.of(geometry) else return []
  List.filled_by(geometry.pixels, pixel => axis.sample_under(pixel) else -1)
}

test "cameras in the same place divide the photograph evenly" {
  rig = Rig { photo: one_meter_square, thermal: one_meter_square }
  expect samples_under(rig.across(6, 3, 1500)) == [0, 0, 1, 1, 2, 2]
  expect rig.across(6, 3, 1500).position(0) == steps / 4
}

test "a narrower thermal lens covers the middle, on each axis by itself" {
  rig = Rig { photo: one_meter_square, thermal: Lens { width: 500, height: 750 } }
  expect samples_under(rig.across(8, 2, 2000)) == [-1, -1, 0, 0, 1, 1, -1, -1]
  expect samples_under(rig.down(8, 2, 2000)) == [-1, 0, 0, 0, 1, 1, 1, -1]
}

test "an offset between the lenses matters less as the wall gets further away" {
  rig = Rig { photo: one_meter_square, thermal: one_meter_square, offset_right: 250 }
  expect samples_under(rig.across(8, 8, 500)) == [-1, -1, -1, -1, 0, 1, 2, 3]
  expect samples_under(rig.across(8, 8, 1000)) == [-1, -1, 0, 1, 2, 3, 4, 5]
  expect samples_under(rig.across(8, 8, 100_000)) == [0, 1, 2, 3, 4, 5, 6, 7]
  expect samples_under(rig.down(8, 8, 500)) == [0, 1, 2, 3, 4, 5, 6, 7]
  expect samples_under(rig.across(8, 8, 100)) == []
}

test "a drift matters as much at any distance" {
  rig = Rig { photo: one_meter_square, thermal: one_meter_square, drift_down: -250 }
  expect samples_under(rig.down(4, 4, each(1, 700, 1_000_000))) == [1, 2, 3, -1]
  expect samples_under(rig.across(4, 4, 700)) == [0, 1, 2, 3]
}

test "a lens can be given in degrees" {
  expect Lens.from_degrees(90.0, 60.0) == Lens { width: 2000, height: 1154.70 }
  expect Lens.from_degrees(0.06, 177.7) succeeds
  bad = each(0.0, -40.0, 177.8, 400.0, 0.0 / 0.0, F64.infinity())
  expect Lens.from_degrees(bad, 40.0) fails BadAngle { .. }
  expect Lens.from_degrees(40.0, bad) fails BadAngle { .. }
}

// Follows a ray from the photo lens to the wall, and then back into the thermal lens.
fn traced_share(geometry: Geometry, pixel: Int) -> F64 {
  meters = F64(geometry.distance) / 1000.0
  on_wall = ((F64(pixel) + 0.5) / F64(geometry.pixels) - 0.5) * F64(geometry.photo_extent) * meters
  slope = (on_wall - F64(geometry.offset)) / meters - F64(geometry.drift)
  slope / F64(geometry.thermal_extent) + 0.5
}

test "a position is where a traced ray lands" (geometry: Geometry, seed: u32) {
  pixel = Int(seed) % geometry.pixels
  share = traced_share(geometry, pixel)
  rounding = 1e-7
  if geometry.position(pixel) is some(position) {
    total = F64(geometry.samples * steps)
    expect F64(position) / total - rounding <= share < F64(position + 1) / total + rounding
  } else {
    expect share < rounding or share > 1.0 - rounding
  }
}

test "the largest numbers don't overflow" {
  geometry = Geometry {
    pixels: 1 << 24,
    samples: 1 << 24,
    photo_extent: 100_000,
    thermal_extent: 100_000,
    offset: 0,
    drift: 0,
    distance: 1_000_000,
  }

  expect geometry.position((1 << 24) - 1) == (1 << 24) * steps - steps / 2
}

test "every sample has a footprint, even one that holds no pixel" {
  rig = Rig { photo: one_meter_square, thermal: one_meter_square, offset_right: 250 }
  shifted = Axis.of(rig.across(8, 4, 1000)) else panic("the views overlap")
  expect List.filled_by(4, i => shifted.footprint(i)) == [(2, 4), (4, 6), (6, 8), (7, 8)]

  fine = Axis.of(rig.down(2, 4, 1000)) else panic("the views overlap")
  expect List.filled_by(4, i => fine.footprint(i)) == [(0, 1), (0, 1), (1, 2), (1, 2)]
}
