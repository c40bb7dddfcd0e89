// A slow, plain version of the schedule, written from README.md and NOTES.md.

import ./alignment { Millimeters }
import ./jobs { Job }
import ./raster { Point }
import ./ruler { SquareMeters }
import ./scenes { points_of, rect }
import ./schedule { Amount, Patch, Schedule }

fn around(point: Point) -> List<Point> {
  List.filled_by(9, i => Point { x: point.x + i % 3 - 1, y: point.y + i / 3 - 1 })
}

// Each has its pixels in reading order, as `points` does.
fn joined(points: [Point]) -> List<List<Point>> {
  var patches = List<List<Point>>(), rest = Set.of(points)
  for first in points {
    var patch = List<Point>(), waiting = [first].list()
    while waiting.pop() is some(point) {
      if not rest.swap_remove(point) { continue }
      patch.push(point)
      waiting.append(around(point))
    }

    if not patch.is_empty() { patches.push(patch.sorted_by(point => (point.y, point.x))) }
  }

  patches
}

// A pixel's width and height on the wall, each as a fraction of millimeters.
fn pixel_size(job: Job) -> ((i128, i128), (i128, i128)) {
  (
    (job.lens.width.units * job.distance.units, 100 * 100 * 1000 * job.survey.photo.width),
    (job.lens.height.units * job.distance.units, 100 * 100 * 1000 * job.survey.photo.height),
  )
}

fn rounded_up(over: i128, under: i128) -> Int { Int(over / under) + Int(over % under != 0) }

fn amount(job: Job, pixels: Size) -> Amount {
  (across, down) = pixel_size(job)
  thousandths = rounded_up(across.0 * down.0 * pixels, across.1 * down.1 * 1000)
  Amount { pixels, area: SquareMeters.units(thousandths) }
}

fn measure(job: Job, points: [Point], left_out: Set<Point>) -> Patch {
  (survey, view) = (job.survey, job.survey.view())
  (xs, ys) = (points.map(point => point.x).sorted(), points.map(point => point.y).sorted())
  bounds = rect(xs[0], ys[0], xs[xs.size - 1] - xs[0] + 1, ys[ys.size - 1] - ys[0] + 1)
  reading = points.filter_map(point => survey.reading_at(point)).sorted()[0]
  coldest = points.filter(point => survey.reading_at(point) == reading)
  estimate = coldest.filter_map(point => survey.estimate_at(point)).sorted()[0]
  (across, down) = pixel_size(job)
  Patch {
    pixels: points.size,
    bounds,
    area: amount(job, points.size).area,
    width: Millimeters(rounded_up(across.0 * bounds.width, across.1)),
    height: Millimeters(rounded_up(down.0 * bounds.height, down.1)),
    reading,
    spot: coldest.filter(point => survey.estimate_at(point) == estimate)[0],
    is_cut_off: points.any(point => {
      [view.left, view.right() - 1].has(point.x)
        or [view.top, view.bottom() - 1].has(point.y)
        or left_out.has_any(Set.of(around(point)))
    }),
  }
}

pub fn plain_schedule(job: Job) -> Schedule {
  request = job.style.schedule else panic("a job asks for a schedule")
  dry = job.survey.reading_at(job.style.dry_spot) else panic("the dry spot is in view")
  damp = points_of(job.survey.photo).filter(point => {
    job.survey.estimate_at(point) is some(estimate) and Int(dry) - estimate > job.style.margin
  })

  left_out = Set.of(damp.filter(point => request.left_out.any(area => area.has(point))))
  all = joined(damp.filter(point => not left_out.has(point)))
    .sorted_by(points => (-points.size, points[0].y, points[0].x))
    .map(points => measure(job, points, left_out))

  (across, down) = pixel_size(job)
  worthy = all.filter(patch => {
    across.0 * down.0 * patch.pixels >= across.1 * down.1 * 100 * request.smallest_area
      and Int(dry) - patch.reading > job.style.margin
  })

  listed = worthy.first_items(20)
  rest = all.filter(patch => not listed.has(patch))
  Schedule {
    patches: listed,
    unlisted_count: rest.size,
    unlisted: amount(job, rest.sum(patch => patch.pixels)),
    total: amount(job, all.sum(patch => patch.pixels)),
    is_cut_off: all.any(patch => patch.is_cut_off),
    left_out: amount(job, left_out.size),
  }
}
