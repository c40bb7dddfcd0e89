# damp

This Stet package helps a leak assessor see which part of which wall is cold. A small heat camera's
picture is too blurry to tell, so the package lays it over an ordinary photograph.

You give it the photograph, the heat camera's readings and the distance to the wall. It corrects for
the offset between the two lenses, enlarges the temperatures along the photograph's edges, and
embosses the photograph's outlines into the colors. It hatches what's colder than a spot that you
know is dry, and returns a picture with labels and a scale. It can also list the damp patches, with
their sizes on the wall.

Its main promises are [proved](#whats-proved), such as that a label quotes the sensor and that the
hatching doesn't depend on the colors. Others, such as how well the cold keeps to an edge, are [only
tested](#whats-only-tested).

## The words that this page uses
- A **pixel** is one of the photograph's. Its position is counted from 0,0 at the top left.
- A **sample** is one of the heat camera's much coarser pixels, and its **reading** is the
  temperature that the sensor measured there. Together, the samples make up the **grid**.
- A **cell** is the part of the photograph that one sample covers. If a grid of 80 by 60 just covers a
  photograph of 640 by 480, each cell is 8 pixels square, so "three samples wide" means 24 pixels.
- The thermal **view** is the part of the photograph that the heat camera saw.
- An **enlarged temperature** is the package's estimate for one pixel, which it works out from the
  samples nearby. The colors and the hatching show these estimates, while a label quotes a reading.
- A pixel is **damp** if its enlarged temperature is colder than the dry spot's reading by more than a
  **margin** that you choose. Damp is **hatched** with stripes, and has a dashed border.
- A **dot** is the unit that text, markers, stripes, borders and frames are drawn in. It's one pixel
  on a photograph of 640 by 480, and grows with the photograph, to 8 pixels on one of 4000 by 3000.
  The outlines grow too.

In code, temperatures are in hundredths of a degree Celsius, so 1625 is 16.25 °C, and lengths are in
millimeters.

## Try it
Run this from the package's folder:

    stet build demo/main.stet -o tmp/demo && tmp/demo

It surveys a made-up room, prints its labels and a list of its damp patches, and saves photo.png and
report.png. [demo/main.stet](demo/main.stet) is a program to start from.

## Draw a report
Add the package to your project with `stet add PATH/TO/THIS/FOLDER survey/damp`. Each example on this
page is a whole program. This one makes a `Survey`, which aligns the two images and enlarges the
temperatures, and then draws a `Report` of it.

```stet
import survey/damp { Grid, Lens, Picture, Point, Report, Rig, Style, Survey }

fn main() {
  // Your cameras' images go here: three bytes for each pixel, and a reading for each sample.
  photo = Picture.new(640, 480, List.filled(640 * 480 * 3, 200))
  grid = Grid.new(80, 60, List.filled_by(80 * 60, i => if i % 80 < 20 { 1625 } else { 2010 }))

  // The thermal lens is 12.5 mm below the photo lens, and the wall is 1,800 mm away.
  rig = Rig {
    photo: Lens.from_degrees(66.0, 52.0),
    thermal: Lens.from_degrees(51.0, 39.0),
    offset_down: 12.5,
  }

  survey = Survey.new(photo, grid, rig, 1800)

  // Hatch what's more than 1.5 degrees colder than the dry spot, and label one more spot.
  report = Report.draw(survey, Style {
    dry_spot: Point { x: 420, y: 240 },
    margin: 150,
    spots: [Point { x: 130, y: 240 }],
  })

  // The finished picture is in report.picture.rgb.
  for label in report.labels { Console.print(label.text) }
}
```

It prints the two labels:

```text
DRY 20.10°C
16.25°C
```

You can draw a survey many times, and you can also ask it about one pixel. `reading_at` gives what the
sensor read, `estimate_at` gives the enlarged temperature, and `view` gives the part of the photograph
that has them. A `Style` sets how the report is drawn:

| `Style` field | Default | What it sets |
|-|-|-|
| `dry_spot` | Required | A pixel where the wall is known to be dry |
| `margin` | Required | How much colder than that spot's reading a wall may be and not be hatched, in hundredths of a degree |
| `spots` | None | Other pixels to label |
| `palette` | `:iron` | The colors, which can also be `:rainbow`, `:ocean` or `:gray` |
| `scale` | Fitted | The temperatures at the palette's two ends. A fitted scale is the narrowest in whole degrees that holds every label, and every enlarged temperature and reading in view that isn't ignored |
| `scale_ignores` | None | Rectangles of the photograph for a fitted scale to ignore |
| `outlines` | 100 | How deep the embossing is, from 0 to 400 percent |
| `schedule` | None | Whether to list the damp patches, and which ones |

An enlarged temperature beyond the scale, chosen or fitted, gets the color of its end, which is then
marked ≤ or ≥.

The margin is required, since the right one depends on your camera. To choose it, take a thermal image
of a wall that you know is dry, and subtract its coldest reading from its warmest. Use at least that
much, since the dry spot may happen to have the warmest. If the wall reads from 19.90 to 20.10 °C, a
margin of 20 leaves it clear wherever the dry spot is. Add to that for a room whose dry walls differ,
but a leak that's no colder than the margin isn't hatched. A margin of 0 hatches anything that's
colder at all, including noise.

A call fails if an image's size doesn't match its data, an angle is impossible, the two views don't
overlap, a spot is beyond the thermal view or a scale is empty. Each kind of length has its own range,
so check one that comes from outside your program with `Distance.of`, `Extent.of` or `Offset.of`.

## Keep a radiator off the scale
A radiator at 60 degrees stretches a fitted scale so far that a leak has nearly the color of the dry
wall. Give the scale rectangles of the photograph to ignore, and it's fitted to the rest of the view.

```stet
import survey/damp { Grid, Lens, Picture, Point, Rect, Report, Rig, Style, Survey, Temperature }

fn main() {
  // A wall at 20 degrees has a leak at 18, and a radiator at 60.
  readings = List.filled_by(80 * 60, i => match (i % 80, i / 80) {
    (10..=14, 10..=14) => Temperature(1800)
    (50..=64, 35..=44) => 6000
    else => 2000
  })

  // Both lenses see 1,280 by 960 mm from one meter, so each cell is 8 pixels square.
  photo = Picture.new(640, 480, List.filled(640 * 480 * 3, 200))
  lens = Lens { width: 1280, height: 960 }
  survey = Survey.new(photo, Grid.new(80, 60, readings), Rig { photo: lens, thermal: lens }, 2500)

  radiator = Rect { left: 400, top: 280, width: 120, height: 80 }
  around_radiator = Rect { left: 376, top: 256, width: 168, height: 128 }
  print_scale("Ignoring nothing", survey, [])
  print_scale("Ignoring just the radiator", survey, [radiator])
  print_scale("Ignoring three samples more", survey, [around_radiator])
}

fn print_scale(title: Str, survey: Survey, scale_ignores: [Rect]) {
  style = Style { dry_spot: Point { x: 420, y: 240 }, margin: 100, scale_ignores }
  scale = Report.draw(survey, style).scale
  Console.print("{title}: {scale.coldest / 100} to {scale.warmest / 100}")
}
```

It prints the scale for each choice, in degrees:

```text
Ignoring nothing: 18 to 60
Ignoring just the radiator: 18 to 39
Ignoring three samples more: 18 to 20
```

**Draw the rectangle about three samples wider on each side,** since heat blurs past an edge.

- What's in the rectangles is still colored and hatched, and they get no frame.
- They may overlap, be empty or reach beyond the photograph. They do nothing if they cover the whole
  view, or if a scale is chosen.
- They work with or without a schedule, which the next section describes, and change none of its
  figures. What a schedule leaves out is a separate list.
- A label's reading is always on a fitted scale, so labeling the radiator stretches the scale again.
- The label of a patch that a schedule lists is on it too. To keep a cold window off the scale, both
  ignore it and leave it out. A schedule changes a fitted scale in no other way.

## List the damp patches
A **schedule** is a list of the damp patches, with their sizes on the wall. To get one, give the
smallest area that's worth listing, in square centimeters, and any rectangles of the photograph to
leave out. A **patch** is all the damp pixels, not left out, that join by sides or corners.

```stet
import survey/damp { Grid, Lens, Picture, Point, Rect, Report, Rig, ScheduleRequest, Style, Survey }

fn main() {
  // This is the first example's survey, which has a cold strip down its left side.
  photo = Picture.new(640, 480, List.filled(640 * 480 * 3, 200))
  grid = Grid.new(80, 60, List.filled_by(80 * 60, i => if i % 80 < 20 { 1625 } else { 2010 }))
  rig = Rig {
    photo: Lens.from_degrees(66.0, 52.0),
    thermal: Lens.from_degrees(51.0, 39.0),
    offset_down: 12.5,
  }

  survey = Survey.new(photo, grid, rig, 1800)

  // Leaving out this window cuts the strip in two.
  window = Rect { left: 0, top: 100, width: 250, height: 100 }
  report = Report.draw(survey, Style {
    dry_spot: Point { x: 420, y: 240 },
    margin: 150,
    schedule: ScheduleRequest { smallest_area: 100, left_out: [window] },
  })

  if report.schedule is some(schedule) { Console.print(schedule.lines().join("\n")) }
}
```

It prints these lines, which are also written at the bottom of the picture:

```text
P1 ≥0.344m² 432×798mm 16.25°C
P2 ≥0.049m² 432×114mm 16.25°C
TOTAL ≥0.393m²
LEFT OUT 0.158m²
```

- A patch is listed if it has at least the smallest area, before rounding, and its coldest reading is
  itself colder than the dry spot's by more than the margin. They go largest first, 20 at most. Each
  line gives the area, the width and height of the smallest rectangle that holds the patch, and that
  reading. The reading's spot gets a marker and a label, after the caller's.
- ≥ means that a patch is cut off, so the damp may go on. It reaches the end of the thermal view, or
  touches damp that's left out.
- If some patches aren't listed, a line such as "5 MORE 0.065m²" counts and sums them. They may be
  small, or be cold that has only blurred onto wall that read dry.
- TOTAL covers every patch, and has ≥ if any is cut off.
- LEFT OUT is the damp in the rectangles. They may overlap, be empty or reach beyond the photograph.
  Each gets a black and white frame where its edge is in view, and is still colored and hatched.
- Areas are rounded up to a thousandth of a square meter, and lengths to a millimeter. A sum is rounded
  only once, so the lines may add up to a little more than the total.

**A schedule can miss a small leak.** It counts only what's hatched, and a lone or thin cold reading
is drawn milder than it read. On a blank wall, a lone one keeps under half of its difference. So one
that's well beyond the margin may go unhatched and uncounted, above all beside a hot pipe. "TOTAL
0.000m²" doesn't prove a wall dry, so label any spot that you suspect.

**Leave out about three samples more on each side of a window.** Its cold blurs past its edge, into the
readings too, and what's left around a tight rectangle can pass for a leak.

A `Schedule` has all of these as values, with their pixel counts: `patches`, `unlisted_count`,
`unlisted`, `total`, `is_cut_off` and `left_out`. A `Patch` also has its `bounds` and `spot`.

**The sizes depend on three things that the package can't check.**
- The distance has to be right. If it's 5% too long, so is every length, and every area is about 10%
  too large. The photo lens's field of view counts in the same way.
- The wall has to be faced squarely. A wall at an angle, a floor, a ceiling or anything nearer or
  further is measured as if it were flat on at that distance.
- The margin has to suit the wall. A patch is what's hatched, and damp fades toward its edge, so a
  smaller margin gives larger patches and may join them. Keep to one margin and dry spot to compare
  two surveys.

## Limits
- The cameras must be upright and face a flat wall squarely. Lens distortion and roll aren't
  corrected. If their aims differ a little, set the rig's `drift_right` and `drift_down`.
- An enlarged temperature is an estimate. A cold or warm area that's only a sample or two across is
  drawn milder than it read, and a thin feature can take the temperature of a neighbor with the same
  color. Label a spot to get the sensor's own number.
- A cold or warm area that lies right on an edge in the photograph, such as a leak along a joint or
  a crack, is drawn on both sides of it. If it's about a sample wide, it can look beaded.
- The photograph can make a leak look milder, but on an even wall it hides none of it except a
  fringe. Where a cell reads half a degree or more from the wall, a quarter of it shows at least a
  third of the difference that it would under a blank photograph. The same goes for a warm area.
- A **fringe** is wall that reads a little cold only because it's right beside something colder,
  such as a stain that you can see. The package keeps that cold inside the stain, and may draw the
  fringe as dry. The images can't always tell a fringe from mild damp, so the package guesses. It
  takes a cell for a fringe if a cell next to it is both clearly colder and visibly different, and
  a joint through the cell doesn't explain the difference.
  - "Clearly colder" means at least a third further below the wall. On a wall at 20 degrees, a cell
    that reads 18.5 can be the fringe of one that reads 18 or less.
  - The wall is the warmest reading within two samples, or the coldest for a warm area. A cell
    within a fifth of a degree of that counts as wall.
  - The mild part of a leak can still be hidden where the wall's look changes just as the leak gets
    colder. That may also happen along a slanting joint within two samples of the view's end.
  - An edge can soften for a sample or two where it meets another edge, where the leak ends along
    it, or beside a blurred strip that's about a sample wide.
- A damp area has no border where the thermal view ends, since the damp may go on there. A speck of
  just a few dots gets ink, but that may be all black or all white.
- A label takes the first free place beside its spot that covers no damp, if there is one. A marker,
  or a label whose places all cover damp, can still hide a small patch.
- Outlines follow brightness, so an edge between two colors that are about as bright has none.
  Temperatures still follow that edge.
- Temperatures run from -327.68 to 327.67 °C, and an image's sides from 1 to 2^24.
- Decoding and saving image files is left to the caller.

## How well edges hold
An edge in the photograph cuts down how much of a step in temperature crosses it, but doesn't stop
it all. These are the worst errors on either side of an edge, as percentages of the step, wherever
the edge cuts a sample. They're measured on made-up scenes of a dark, cold patch, with 8 and with 25
pixels to a sample, and at the worst of every whole degree.

The columns are how much the two sides differ in each channel, so 0 is an edge that can't be seen.
The blur is the standard deviation of a Gaussian, in samples, on top of each cell's own averaging.

| Edge | Sensor's blur | 0 | 10 | 30 | 60 | 200 |
|-|-|-:|-:|-:|-:|-:|
| Straight | None | 54 | 34 | 17 | 11 | 6 |
| | 0.7 | 51 | 37 | 29 | 27 | 26 |
| | 1 | 51 | 40 | 34 | 32 | 32 |
| The corner of a square patch, turned any way | None | 79 | 60 | 35 | 57 | 79 |
| | 0.7 | 76 | 64 | 51 | 64 | 76 |
| | 1 | 76 | 66 | 57 | 67 | 76 |
| Within two samples of the view's end, at 30 degrees or more to it | None | 85 | 74 | 79 | 85 | 85 |
| | 0.7 | 71 | 64 | 67 | 71 | 71 |
| | 1 | 66 | 61 | 63 | 66 | 66 |
| Within two samples of the view's end, at under 30 degrees to it | None | 99 | 99 | 99 | 99 | 99 |
| | 0.7 | 75 | 75 | 75 | 75 | 75 |
| | 1 | 69 | 69 | 69 | 69 | 69 |

The last three rows say that an edge which runs along the view's end doesn't hold at all. No sample saw
only the strip beyond it, so that strip can be wrong by nearly the whole step. Keep what matters two
samples inside the view.

The worst errors are right at the edge, and at the very tip of a corner. Two samples inside the view,
for the three blurs, they're at most 17%, 28% and 37% one sample away, and 1%, 4% and 10% two samples
away. Sharper corners, corners at the view's end and thin strips aren't measured.

Upright corners and a few common slopes hold better, and test/edges.stet keeps tighter figures for them.
With no blur, an upright corner's are 77, 59, 32, 33 and 54.

## Speed
These times were measured by demo/bench.stet, on four shared cores with AVX-512. One core takes
about three times as long. `Survey.new` also takes about three times as long on a scene that's
covered in edges and small patches, and 12 million samples of noise take it 1.5 s. Borders cost more
as the dots grow, so if every row has some damp, the table's last drawing takes about a third
longer.

| Grid | Photograph | `Survey.new` | `Report.draw` | With a schedule | Ignoring a radiator | With both |
|-|-|-:|-:|-:|-:|-:|
| 80 × 60 | 640 × 480 | 1.2 ms | 0.3 ms | 0.5 ms | 0.5 ms | 0.7 ms |
| 160 × 120 | 4000 × 3000 | 17 ms | 15 ms | 27 ms | 26 ms | 36 ms |
| 640 × 480 | 8000 × 6000 | 118 ms | 64 ms | 107 ms | 100 ms | 153 ms |

A schedule is worked out on one core, and costs more as there's more damp. On a photograph of 4000 by
3000, test/full_size_schedule.stet draws a report in 60 to 120 ms, whether the damp fills the view, is
one long winding patch or is 30,000 specks. Three million specks or a checkerboard of single pixels
take up to 0.6 s.

Each rectangle that's left out adds time for its own area. One that the scale ignores also adds a
little for every row of the view, however small it is. On that photograph, leaving out 300,000
rectangles of one pixel takes 57 ms, but ignoring them takes 2.4 s. A great many labels are slow
too, and 19,200 take 9 s.

## What's proved
Stet's prover has checked these for every input. They hold for every call that returns.

These are proved of a survey:
- What `estimate_at` returns is within the range of the 4 by 4 readings around that pixel, and so of
  the whole grid. That's proved of the vector code itself. Where it falls in that range is only tested,
  so nothing proves that a patch shows or that an edge holds.
- A survey has just the pixels that the heat camera saw, each at the place on the grid that pinhole
  geometry gives for the rig and the distance. It's refused only if there are none. `reading_at` gives
  the reading of the cell at that place. Turning degrees into a `Lens` is only tested.

These are proved of the finished picture that `Report.draw` returns:
- Beyond the thermal view, every pixel of the photograph is as it was.
- A pixel in view is damp if its enlarged temperature is colder than the dry spot's reading by more than
  the margin. It's hatched exactly when it's damp and lies on a stripe or a border. No palette, scale or
  ignored rectangle changes the hatching.
- Wherever damp wall meets dry, the damp side has a border that's a dot wide, in pure black or pure
  white. That every border has both is only tested.
- Every other pixel in view has its temperature's color, plus any outline. An outline changes a channel
  by at most 96, and by nothing at a depth of 0. Which color a temperature gets, for a given palette and
  scale, is only tested.
- A rectangle that's left out has a frame in its outermost two dots, where they're in view. It's black
  outside white, and black wins where frames cross.

Frames go over the colors and hatching, and labels and markers go over all three. So these rules don't
cover a label's box, or the square of 11 by 11 dots around its spot, and a small patch can be hidden
there. How many pixels make a dot is only tested.

These are proved of a report's values:
- Every spot and listed patch gets a label, whose `reading` is the sensor's for the cell under that
  spot, and whose `text` gives that reading to the hundredth. No label's box overlaps another, or a
  marker.
- The report's `scale` is the chosen one, if there is one. A fitted scale holds every label's reading,
  and the enlarged temperature and the reading of every pixel that's in view and not ignored. If all of
  the view is ignored, it holds all of it. It's in whole degrees, where a temperature's range allows,
  and no wider than those need, except that it's never empty.
- A style is refused exactly when a spot is out of view or its scale is empty. The only other refusal
  is of a report that could be over 2^24 pixels tall, counting a line for every label.

These are proved of a schedule:
- The total counts exactly the damp pixels that aren't left out, and the left-out count is all the other
  damp pixels. The listed and the unlisted patches add up to the total.
- Each `area` is exactly that of its pixel count, by the photo lens and the distance, rounded up once.
  So the total and left-out areas are proved. A single patch's pixel count, and so its area, is only
  tested.
- A listed patch's spot is damp and not left out, and its `reading` is the sensor's there. All of the
  patch that holds that spot is within its `bounds`, and none of it read colder.
- A listed patch's reading is colder than the dry spot's by more than the margin. That every such patch
  is listed, if it's large enough and there's room, is only tested.
- No palette, scale, ignored rectangle, outline or label changes a figure.

Drawing these values is only tested: the markers, the labels' text, the scale with its ≤ and ≥, and a
schedule's lines. So is the text that `lines()` returns.

## What's only tested
These are checked on examples and on generated scenes, so an input that wasn't tried could break them. A
plain version is a slow, simple one that's kept just to compare with.

- The enlargement, and a report's pixels with its markers, agree with plain versions on generated
  scenes.
- On an even wall, no photograph hides any cell of a patch of one temperature, or of a leak along a
  joint, and only a fringe is hidden of any other patch. Those are all on generated scenes.
- Changing one reading changes no enlarged temperature more than four samples from its middle, across
  or down, on generated scenes where a sample is at least a pixel wide and high.
- Edges hold as well as the table above says. slow/every_edge.stet searches for the worst edges at
  every whole degree, and test/edges.stet measures every figure of that section from those.
- A margin that covers a dry wall's spread leaves it clear, and a program with no margin doesn't build.
- With rectangles to ignore, the scale agrees with a plain version, a schedule changes it only by
  its labels, and the picture is the same as on a chosen scale, all on generated scenes.
- A label covers damp only if each of its free places does, on generated scenes.
- The colors match the scale's bar, and each number is below its own color.
- The rest of a schedule agrees with a plain version on generated scenes. That covers that each
  listed patch is just one patch and has its own pixel count, which are listed and in what order,
  how many aren't, that bounds are the smallest, the lengths, the choice among equally cold spots,
  and what's cut off.
- A schedule's lines have the right words, fit the picture and can be read back from its pixels.
- The labels and the scale's numbers can be read back from the pixels, on photographs of up to 1440 by
  1080.
- Each example on this page prints what the page says.
- The range, the stripes, the borders and the uncolored surround hold on a 12-megapixel photograph, on
  several cores.

## What's checked at run time
Indexes and sums that the compiler can't prove safe are checked on every call, and so is that each
text fits in the picture. The package isn't proved never to panic.
