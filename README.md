# damp

A Stet package that lays a coarse thermal image over an ordinary photograph, so that a leak assessor
can see which part of which wall is cold. It corrects for the offset between the two lenses, enlarges
the temperatures along the photograph's edges, embosses its outlines into the colors, hatches what's
colder than a dry spot, with a dashed border around it, and adds spot labels and a scale.

## Try it
From this folder:

    stet build demo/main.stet -o tmp/demo && tmp/demo

That surveys a made-up room, and saves photo.png and report.png. [demo/main.stet](demo/main.stet) is
a program to start from.

## Use it
Add the package with `stet add PATH/TO/THIS/FOLDER survey/damp`, and then:

```stet
import survey/damp { Grid, Lens, Picture, Point, Report, Rig, Style, Survey }

fn main() {
  // Your cameras' images go here: three bytes for each pixel, and hundredths of a degree Celsius.
  photo = Picture.new(640, 480, List.filled(640 * 480 * 3, 200))
  grid = Grid.new(80, 60, List.filled_by(80 * 60, i => if i % 80 < 20 { 1625 } else { 2010 }))

  // The thermal lens is 12.5 mm below the photo lens, and the wall is 1,800 mm away.
  rig = Rig {
    photo: Lens.from_degrees(66.0, 52.0),
    thermal: Lens.from_degrees(51.0, 39.0),
    offset_down: 12.5,
  }

  survey = Survey.new(photo, grid, rig, 1800)

  // Hatch what's more than 1.5 degrees colder than the dry spot, and label one more spot.
  report = Report.draw(survey, Style {
    dry_spot: Point { x: 420, y: 240 },
    margin: 150,
    spots: [Point { x: 130, y: 240 }],
  })

  // report.picture.rgb has the result. This prints "DRY 20.10°C" and "16.25°C".
  for label in report.labels { Console.print(label.text) }
}
```

A survey can be drawn many times, and can also be asked about one pixel: `reading_at` gives what the
sensor read, `estimate_at` gives the enlarged temperature, and `view` gives the part of the
photograph that has either.

| `Style` field | Default | What it sets |
|-|-|-|
| `dry_spot` | | A pixel where the wall is known to be dry |
| `margin` | | How much colder than that spot's reading a wall may be and not be hatched, in hundredths of a degree |
| `spots` | None | Other pixels to label |
| `palette` | `:iron` | Or `:rainbow`, `:ocean` or `:gray` |
| `scale` | Fitted | The temperatures at the palette's two ends. A fitted scale holds every enlarged temperature and reading in view |
| `outlines` | 100 | How deep the embossing is, from 0 to 400 percent |

The margin is required, since the right one depends on your camera. To choose it, take a thermal image
of a wall that you know is dry, and subtract its coldest reading from its warmest. Use at least that
much, since the dry spot may happen to have the warmest. If the wall reads from 19.90 to 20.10 °C, a
margin of 20 leaves it clear wherever the dry spot is. Add to that for a room whose dry walls differ,
but a leak that's no colder than the margin isn't hatched. A margin of 0 hatches anything that's
colder at all, including noise.

A call fails if an image's size doesn't match its data, an angle is impossible, the two views don't
overlap, a spot is beyond the thermal view or a scale is empty. Lengths have ranged types, so pass
one from outside through `Distance.of`, `Extent.of` or `Offset.of`.

## Limits
- The cameras must be upright and face a flat wall squarely. Lens distortion and roll aren't
  corrected. If their aims differ a little, set the rig's `drift_right` and `drift_down`.
- An enlarged temperature is an estimate. A patch that's only a sample or two across is drawn milder
  than it read, and a thin feature can take the temperature of a neighbor with the same color. Label
  a spot to get the sensor's own number.
- A cold or warm patch that has no room of its own in the photograph, such as a leak along a joint or
  a crack, is drawn on both sides of it. If it's about a sample wide, it can look beaded.
- A damp area has no border where the thermal view ends, since the damp may go on there. A speck of
  just a few dots gets ink, but that may be all black or all white.
- Outlines follow brightness, so an edge between two colors that are about as bright has none.
- Temperatures run from -327.68 to 327.67 °C, and an image's sides from 1 to 2^24.
- Decoding and saving image files is left to the caller.

## How well edges hold
An edge in the photograph cuts down how much of a step in temperature crosses it, but doesn't stop
it all. These are the worst errors on either side of an edge, as percentages of the step, wherever
the edge cuts a sample. They're measured on made-up scenes, with 8 and with 25 pixels to a sample,
and at the worst of some two dozen angles.

The columns are how much the two sides differ in each channel, so 0 is an edge that can't be seen.
The blur is the standard deviation of a Gaussian, in samples, on top of each cell's own averaging.

| Edge | Sensor's blur | 0 | 10 | 30 | 60 | 200 |
|-|-|-:|-:|-:|-:|-:|
| Straight | None | 54 | 33 | 17 | 11 | 6 |
| | 0.7 | 51 | 37 | 29 | 26 | 25 |
| | 1 | 51 | 40 | 34 | 32 | 31 |
| The corner of a square patch | None | 77 | 59 | 32 | 33 | 54 |
| | 0.7 | 75 | 63 | 48 | 45 | 58 |
| | 1 | 75 | 65 | 55 | 53 | 61 |
| Slanting, within two samples of the view's end | None | 76 | 58 | 33 | 51 | 76 |
| | 0.7 | 65 | 53 | 42 | 52 | 64 |
| | 1 | 62 | 52 | 44 | 52 | 61 |

An edge that runs along the view's outermost samples doesn't hold at all. No sample saw only the strip
beyond it, so that strip can be wrong by nearly the whole step: 97%, 74% and 68% for the three blurs.
Keep what matters two samples inside the view.

The worst errors are right at the edge. For the three blurs, they're at most 17%, 27% and 36% one
sample away, and 1%, 4% and 9% two samples away. Sharper corners and thin strips aren't measured.

## Speed
Measured by demo/bench.stet, on four cores with AVX-512. One core takes about three times as long.
So does `Survey.new` on a scene that's covered in edges and small patches. Borders cost more as
the dots grow, so if every row has some damp, the table's last drawing takes about 50 ms.

| Grid | Photograph | `Survey.new` | `Report.draw` |
|-|-|-:|-:|
| 80 × 60 | 640 × 480 | 0.5 ms | 0.3 ms |
| 160 × 120 | 4000 × 3000 | 9 ms | 9 ms |
| 640 × 480 | 8000 × 6000 | 53 ms | 38 ms |

## What's proved
These hold for every call that returns.

Of a survey:
- What `estimate_at` returns is within the range of the 4 by 4 readings around that pixel, and so of
  the whole grid. That's proved of the vector code itself. Where it falls in that range is only tested,
  so nothing proves that a patch shows or that an edge holds.
- A survey has just the pixels that the heat camera saw, each at the place on the grid that pinhole
  geometry gives for the rig and the distance. It's refused only if there are none. `reading_at` gives
  the reading of the cell at that place. Turning degrees into a `Lens` is only tested.

Of the report that `Report.draw` returns, with its scale, markers and labels all drawn:
- Beyond the thermal view, every pixel of the photograph is as it was.
- In view, a pixel is damp if its enlarged temperature is colder than the dry spot's reading by more
  than the margin. It takes the hatching's ink exactly when it's damp and lies on a stripe or a border,
  and no palette or scale changes that ink. The border is every damp pixel that has a dry one in view
  within a dot straight to its left, right, above or below. So wherever damp wall meets dry, it's pure
  black or pure white. That a border has both, whichever way it runs, is only tested.
- Every other pixel in view has the color that the chosen palette gives its temperature on the report's
  scale, plus its own outline at the chosen depth. That changes a channel by at most 96, and by nothing
  at a depth of 0. This point and the one above leave out each label's box, and the square of 11 by 11
  dots that holds each spot's marker. A dot is a pixel, or several on a large photograph. How many, and
  a palette's colors, are only tested.
- Every spot gets a label, whose `reading` is the sensor's for the cell under that spot, and whose
  `text` gives that reading to the hundredth. No label's box overlaps another, or a marker. Drawing the
  text in its box is only tested.
- The report's `scale` is the chosen one, or else holds every enlarged temperature, the reading under
  every pixel in view, and so every label's reading. That it's the narrowest such scale, and drawing
  it, are only tested.
- A style is refused exactly when a spot is out of view or its scale is empty. The only other refusal
  is of a report that would be over 2^24 pixels tall with all its labels listed below it.

## What's only tested
- The enlargement, and a report's pixels with its markers, agree with plain versions on generated
  scenes.
- No photograph hides a patch on an even wall, on generated scenes.
- Changing one reading changes no enlarged temperature more than four samples from its middle, across
  or down, on generated scenes where a sample is at least a pixel wide and high.
- How well edges hold. test/edges.stet measures every figure of that section.
- A margin that covers a dry wall's spread leaves it clear, and a program with no margin doesn't build.
- The colors match the scale's bar, and each number is below its own color.
- The labels and the scale's numbers can be read back from the pixels, on photographs of up to 1440 by
  1080.
- The range, the stripes, the borders and the uncolored surround hold on a 12-megapixel photograph, on
  several cores.

## What's checked at run time
Indexes and sums that the compiler can't prove safe are checked on every call, and so is that each
text fits in the picture. The package isn't proved never to panic.
