// A made-up room, and the two cameras that look at it. With real cameras you'd need none of this.

import damp { Distance, Grid, Lens, Picture, Rig, Temperature }
import random

pub const distance: Distance = 2400

pub const rig = Rig {
  photo: Lens { width: 1280, height: 960 },
  thermal: Lens { width: 1080, height: 810 },
  offset_right: 60,
  offset_down: -25,
}

// What's at one place on the wall.
data Surface { paint: [F64; 3], celsius: F64 }

// The place is in millimeters, right and down from the point that the photo lens faces.
fn surface_at(x: F64, y: F64) -> Surface {
  if y > 900.0 {
    seam = (x + 9000.0 - (y - 900.0) * x / 1500.0) % 260.0 < 8.0
    return Surface {
      paint: if seam { [70.0, 48.0, 30.0] } else { [150.0, 108.0, 68.0] },
      celsius: 19.6,
    }
  }

  if y > 790.0 {
    return Surface { paint: [240.0, 238.0, 232.0], celsius: 19.3 }
  }

  if 250.0 < x < 1150.0 and 220.0 < y < 680.0 { return radiator(x, y) }
  if 380.0 < x < 1020.0 and -720.0 < y < -180.0 { return painting(x - 700.0, y + 450.0) }
  if (x + 60.0).abs() < 45.0 and (y - 600.0).abs() < 45.0 {
    return Surface { paint: [245.0, 245.0, 240.0], celsius: 19.8 }
  }

  // An air vent, which is cold but not damp.
  if 0.0 < x < 260.0 and -760.0 < y < -580.0 {
    shade = if (y + 760.0) % 36.0 > 22.0 { 90.0 } else { 180.0 }
    return Surface { paint: [shade, shade, shade], celsius: 16.2 }
  }

  plaster(x, y)
}

fn radiator(x: F64, y: F64) -> Surface {
  shade = if (x - 250.0) % 75.0 > 62.0 { 205.0 } else { 244.0 }
  Surface { paint: [shade, shade, shade], celsius: 23.5 - (y - 220.0) / 300.0 }
}

fn painting(x: F64, y: F64) -> Surface {
  paint = if x.abs() > 280.0 or y.abs() > 230.0 {
    [72.0, 50.0, 36.0]
  } else if y > 40.0 + 60.0 * (x / 90.0).sin() {
    [70.0, 125.0, 80.0]
  } else if (x - 130.0).hypot(y + 110.0) < 55.0 {
    [250.0, 225.0, 120.0]
  } else {
    [120.0, 165.0, 215.0]
  }

  Surface { paint, celsius: 20.6 }
}

// One leak has left a faint stain. Another, lower down, doesn't show at all.
fn plaster(x: F64, y: F64) -> Surface {
  angle = (y + 1000.0).atan2(x + 750.0)
  ragged = 1.0 + 0.14 * (5.0 * angle + 1.0).sin() + 0.04 * (17.0 * angle).cos()
  reach = (x + 750.0).hypot((y + 1000.0) * 0.6) / (520.0 * ragged)
  if reach < 1.0 {
    return Surface { paint: [196.0, 184.0, 160.0], celsius: 15.6 + 1.6 * reach }
  }

  hidden = (x + 650.0).hypot((y - 640.0) * 1.5) / 380.0
  Surface { paint: [216.0, 208.0, 190.0], celsius: 20.0 - 3.2 * (-hidden * hidden).exp() }
}

// Returns how far a share of a camera's view is from its middle, on the wall.
fn on_wall(share: F64, extent: damp.Extent) -> F64 {
  (share - 0.5) * F64(extent) * F64(distance) / 1000.0
}

pub fn photograph(width: Int, height: Int) -> Picture {
  var noise = random.new(1), rgb = List<u8>()
  for row in 0..height {
    y = on_wall((F64(row) + 0.5) / F64(height), rig.photo.height)
    for column in 0..width {
      x = on_wall((F64(column) + 0.5) / F64(width), rig.photo.width)
      light = 1.0 - (x - 500.0).hypot(y) / 14_000.0
      for channel in surface_at(x, y).paint {
        rgb.push(u8((channel * light + 5.0 * noise.float()).to_int_clamped(0, 255)))
      }
    }
  }

  Picture.new(width, height, rgb)
}

// Each reading is noisy, and is blurred over a square that's half as wide again as its cell.
pub fn thermal_image(width: Int, height: Int) -> Grid {
  var noise = random.new(2), readings = List<Temperature>()
  for row in 0..height {
    for column in 0..width {
      var total = 0.0
      for ray in 0..36 {
        x = on_wall((F64(column) + F64(ray % 6) / 4.0 - 0.125) / F64(width), rig.thermal.width)
        y = on_wall((F64(row) + F64(ray / 6) / 4.0 - 0.125) / F64(height), rig.thermal.height)
        total += surface_at(x + F64(rig.offset_right), y + F64(rig.offset_down)).celsius
      }

      hundredths = (100.0 * total / 36.0).to_int() else panic("the room's temperatures are finite")
      readings.push(Temperature(hundredths + noise.below(13) - 6))
    }
  }

  Grid.new(width, height, readings)
}
