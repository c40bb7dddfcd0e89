// Checks a schedule's figures and lines. schedule_drawing.tests checks how it's drawn.

import ./colors { Palette, Scale }
import ./emboss { Depth }
import ./jobs { random_job }
import ./plain_schedule { plain_schedule }
import ./report { Report }
import ./scenes { rect, shows }
import ./style { Style }
import ./walls {
  all_dry, blank_photo, cold_strip, one_block, schedule_of, scheduled, twenty_five_blocks,
  two_blocks, unscheduled, wall_grid, wall_of, wall_photo,
}

test "there's no schedule unless a style asks for one" {
  expect Report.draw(wall_of(cold_strip()), unscheduled).schedule is none
}

test "a strip down the view's edge is one patch, which is cut off" {
  schedule = schedule_of(scheduled(wall_of(cold_strip())))
  expect schedule.patches == [
    Patch {
      pixels: 76_800,
      bounds: rect(0, 0, 160, 480),
      area: 1.92,
      width: 800,
      height: 2400,
      reading: 1600,
      spot: Point { x: 0, y: 0 },
      is_cut_off: true,
    },
  ]

  expect schedule.total == Amount { pixels: 76_800, area: 1.92 } and schedule.is_cut_off
  expect schedule.lines() == ["P1 ≥1.920m² 800×2400mm 16.00°C", "TOTAL ≥1.920m²"]
}

test "a finer photograph has more pixels, of the same wall" {
  schedule = schedule_of(scheduled(wall_of(cold_strip(), blank_photo(960))))
  patch = schedule.patches[0]
  expect patch.pixels == 172_800 and patch.area == 1.92 and patch.width == 800
  expect schedule.lines() == ["P1 ≥1.920m² 800×2400mm 16.00°C", "TOTAL ≥1.920m²"]
}

test "a nearer wall has smaller sizes, which are rounded up" {
  schedule = schedule_of(scheduled(wall_of(cold_strip(), distance: 1801)))
  expect schedule.lines()[0] == "P1 ≥0.997m² 577×1729mm 16.00°C"
}

test "the larger patch comes first, and each has its spot where it's coldest" {
  schedule = schedule_of(scheduled(wall_of(two_blocks()), smallest_area: each(0, 386)))
  expect schedule.patches.map(patch => (patch.pixels, patch.bounds, patch.spot, patch.reading)) == [
    (12_744, rect(320, 240, 160, 80), Point { x: 363, y: 283 }, 1500),
    (1544, rect(80, 80, 40, 40), Point { x: 90, y: 90 }, 1600),
  ]

  expect schedule.unlisted_count == 0 and not schedule.is_cut_off
  expect schedule.lines()
    == ["P1 0.319m² 800×400mm 15.00°C", "P2 0.039m² 200×200mm 16.00°C", "TOTAL 0.358m²"]
}

test "a patch that's too small is only counted and summed" {
  schedule = schedule_of(scheduled(wall_of(two_blocks()), smallest_area: 387))
  expect schedule.patches.size == 1 and schedule.unlisted_count == 1
  expect schedule.unlisted == Amount { pixels: 1544, area: 0.039 }
  expect schedule.total == Amount { pixels: 14_288, area: 0.358 }
  expect schedule.lines() == ["P1 0.319m² 800×400mm 15.00°C", "1 MORE 0.039m²", "TOTAL 0.358m²"]
}

test "the total says that a patch is cut off, even one that isn't listed" {
  schedule = schedule_of(scheduled(wall_of(cold_strip()), smallest_area: 19_201))
  expect schedule.lines() == ["1 MORE 1.920m²", "TOTAL ≥1.920m²"]
}

test "leaving out a patch's coldest part moves its spot, and not the scale" {
  report = scheduled(wall_of(two_blocks()), [rect(352, 272, 24, 24)])
  patch = schedule_of(report).patches[0]
  expect patch.pixels == 12_168 and patch.spot == Point { x: 358, y: 271 } and patch.is_cut_off
  expect schedule_of(report).left_out == Amount { pixels: 576, area: 0.015 }
  expect report.scale.coldest == 1500 and report.scale.warmest == 2000
  expect schedule_of(report).lines() == [
    "P1 ≥0.305m² 800×400mm 16.00°C",
    "P2 0.039m² 200×200mm 16.00°C",
    "TOTAL ≥0.343m²",
    "LEFT OUT 0.015m²",
  ]
}

test "rectangles may overlap and reach beyond the photograph" {
  left_out = [rect(-50, 100, 300, 100), rect(0, 150, 80, 50)]
  schedule = schedule_of(scheduled(wall_of(cold_strip()), left_out))
  expect schedule.left_out.pixels == 16_000
  expect schedule.patches.map(patch => patch.bounds)
    == [rect(0, 200, 160, 280), rect(0, 0, 160, 100)]
  expect schedule.lines() == [
    "P1 ≥1.120m² 800×1400mm 16.00°C",
    "P2 ≥0.400m² 800×500mm 16.00°C",
    "TOTAL ≥1.520m²",
    "LEFT OUT 0.400m²",
  ]
}

test "two pieces that meet at a corner are one patch" {
  left_out = [rect(0, 0, 80, 240), rect(80, 240, 80, 240)]
  schedule = schedule_of(scheduled(wall_of(cold_strip()), left_out))
  expect schedule.patches.map(patch => (patch.pixels, patch.spot))
    == [(38_400, Point { x: 80, y: 0 })]
  expect schedule.lines()[0] == "P1 ≥0.960m² 800×2400mm 16.00°C"
}

test "twenty patches are listed at most, and equal ones go in reading order" {
  schedule = schedule_of(scheduled(wall_of(twenty_five_blocks())))
  expect schedule.patches.all(patch => patch.pixels == 520)
  expect schedule.patches.map(patch => patch.spot)
    == List.filled_by(20, i => Point { x: 50 + 80 * (i % 5), y: 50 + 80 * (i / 5) })
  expect schedule.unlisted_count == 5 and schedule.unlisted.pixels == 2600
  expect schedule.lines()[..20] == List.filled_by(20, i => "P{i + 1} 0.013m² 120×120mm 16.00°C")
  expect schedule.lines()[20..] == ["5 MORE 0.065m²", "TOTAL 0.325m²"]
}

test "a dry wall has no patches" {
  schedule = schedule_of(scheduled(wall_of(all_dry())))
  expect schedule.patches.is_empty() and schedule.total == Amount { pixels: 0, area: 0 }
  expect schedule.lines() == ["TOTAL 0.000m²"]
}

fn with_margin_of_one(survey: Survey, request: ScheduleRequest) -> Report {
  Report.draw(survey, Style { ..unscheduled, margin: 100, schedule: request })
}

test "a speck that's drawn damp, but read dry, is only counted and summed" {
  dark = [rect(80, 80, 40, 40), rect(124, 98, 3, 3)]
  photo = wall_photo((x, y) => if dark.any(area => area.has(Point { x, y })) { 40 } else { 200 })
  report = with_margin_of_one(wall_of(one_block(1600), photo), ScheduleRequest { smallest_area: 0 })
  expect schedule_of(report).lines()
    == ["P1 0.040m² 200×200mm 16.00°C", "1 MORE 0.001m²", "TOTAL 0.041m²"]
}

test "the blur around a window is listed only if a reading under it is beyond the margin" {
  (beside, first, labels) = each(
    (2000, "1 MORE 0.061m²", 1),
    (1900, "1 MORE 0.061m²", 1),
    (1899, "P1 ≥0.061m² 665×460mm 18.99°C", 2),
  )

  survey = wall_of(wall_grid((x, y) => match (x, y) {
    (49, 40) => beside
    (50..=64, 35..=44) => 500
    else => 2000
  }))

  report = with_margin_of_one(survey, ScheduleRequest {
    smallest_area: 100,
    left_out: [rect(400, 280, 120, 80)],
  })

  expect schedule_of(report).lines() == [first, "TOTAL ≥0.061m²", "LEFT OUT 0.240m²"]
  expect report.labels.size == labels
}

test "a patch that read dry takes none of the twenty places, however large it is" {
  grid = wall_grid((x, y) => {
    if 55 <= x < 70 and 5 <= y < 40 { return 500 }
    if x < 50 and y < 40 and 5 <= x % 10 < 8 and 5 <= y % 10 < 8 { 1600 } else { 2000 }
  })

  schedule = schedule_of(scheduled(wall_of(grid), [rect(440, 40, 120, 280)]))
  expect schedule.patches.size == 20 and schedule.patches.all(patch => patch.reading == 1600)
  expect schedule.unlisted_count == 1 and schedule.unlisted.pixels > schedule.patches[0].pixels
}

test "a wall that's below freezing is scheduled like any other" {
  survey = wall_of(one_block(-750, wall: -500))
  report = with_margin_of_one(survey, ScheduleRequest { smallest_area: 0 })
  expect report.scale == Scale { coldest: -800, warmest: -500 }
  expect report.labels.map(label => label.text) == ["DRY -5.00°C", "P1 -7.50°C"]
  expect schedule_of(report).lines() == ["P1 0.043m² 210×210mm -7.50°C", "TOTAL 0.043m²"]
}

test "a patch that's colder than a chosen scale keeps its reading, and the scale stays" {
  scale = Scale { coldest: 1800, warmest: 2200 }
  report = Report.draw(wall_of(one_block(1600)), Style {
    ..unscheduled,
    margin: 100,
    scale,
    schedule: ScheduleRequest { smallest_area: 0 },
  })

  expect report.scale == scale and report.labels[1].text == "P1 16.00°C"
  expect shows(report.picture, "≤18.00°C", 480 + 27) and shows(report.picture, "22.00°C", 480 + 27)
  expect not shows(report.picture, "≥22.00°C", 480 + 27)
  expect schedule_of(report).lines()[0] == "P1 0.051m² 230×230mm 16.00°C"
}

test "with the dry spot inside the leak, nothing is damp" {
  report = Report.draw(wall_of(one_block(1600)), Style {
    dry_spot: Point { x: 100, y: 100 },
    margin: 100,
    schedule: ScheduleRequest { smallest_area: 0 },
  })

  expect report.labels.map(label => label.text) == ["DRY 16.00°C"]
  expect report.scale == Scale { coldest: 1600, warmest: 2000 }
  expect schedule_of(report).lines() == ["TOTAL 0.000m²"]
}

// README.md warns of this.
test "a thin leak beside a hot pipe goes uncounted, though a label there has its reading" {
  (pipe, lines): (Int, List<Text>) =
    each((6000, ["TOTAL 0.000m²"]), (2000, ["P1 0.053m² 140×400mm 17.00°C", "TOTAL 0.053m²"]))

  survey = wall_of(wall_grid((x, y) => match (x, y) {
    (30, _) => pipe
    (29 | 31, 20..=29) => 1700
    else => 2000
  }))

  report = Report.draw(survey, Style {
    ..unscheduled,
    margin: 100,
    spots: [Point { x: 236, y: 200 }],
    schedule: ScheduleRequest { smallest_area: 0 },
  })

  expect schedule_of(report).lines() == lines and report.labels[1].text == "17.00°C"
}

test "a schedule has the figures that the plain version has" (seed: u32) {
  job = random_job(seed)
  expect schedule_of(Report.draw(job.survey, job.style)) == plain_schedule(job)
}

test "the generated scenes have crowds, ties, small patches and damp that's left out" {
  schedules = List.filled_by(40, seed => plain_schedule(random_job(u32(seed))))
  expect schedules.any(it => it.patches.size == 20 and it.unlisted_count > 0)
  expect schedules.any(it => 0 < it.patches.size < 20 and it.unlisted_count > 0)
  expect schedules.any(it => it.patches.size > 1 and it.patches[0].pixels == it.patches[1].pixels)
  expect schedules.any(
    it => it.left_out.pixels > 0 and it.patches.any(patch => not patch.is_cut_off)
  )
}

test "no palette, scale, outline or label changes a figure" (
  seed: u32,
  palette: Palette,
  outlines: Depth,
) {
  job = random_job(seed)
  usual = schedule_of(Report.draw(job.survey, job.style))
  spots = usual.patches.map(patch => patch.spot)
  other = Style { ..job.style, palette, outlines, spots, scale: Scale { coldest: 0, warmest: 1 } }
  expect schedule_of(Report.draw(job.survey, other)) == usual
}
