# Reviews

## 2027-01-09, of 8dce6c1
I added the package to a separate program, as README.md says, and tried:
- Most of the ticket's scales and lines, and the demo. All were right.
- 17,000 random surveys against a model written from README.md and NOTES.md, comparing the view, each
  reading, each schedule's lines and spots, and the fitted scale where there's no schedule. They had
  sides of one pixel, grids finer than the photograph, ties, and the extremes of temperatures, lenses,
  distances and rectangles. None differed or panicked.
- Rule 8 on some 35,000 scenes, and a leak beside a radiator that shows in the photograph.
- Speed. 200 megapixels of noise, with a schedule and a rectangle to ignore, draws in 2 s.

Unless it says otherwise, each scene below has the ticket's set-up: a gray photograph of 640 by 480, a
grid of 80 by 60 that reads 20.00, two lenses of 1,280 by 960 mm, a wall at 2,500 mm, a dry spot at
600,400 and a margin of 1.00.

### Bugs
**1. With a schedule, an ignored radiator uses up the scale again if the leak is right beside it.**
- Input: the photograph is gray 180, with a radiator of gray 240 at 404,280,116,80. In rows 35 to 44,
  columns 40 to 49 read 18.00, column 50 reads 39.00 (it's half leak and half radiator), and columns
  51 to 64 read 60.00. The scale ignores README.md's 376,256,168,128. The schedule has a smallest area
  of 50, or of 0, and leaves nothing out.
- Right: 18 to 20, as it is with no schedule. The ticket asks for the narrowest scale that holds the
  pixels outside the rectangles. Those are all from 18 to 20, and so are both labels.
- Got: 18 to 39, and the leak has nearly the color of the dry wall. The only patch is "P1 0.167m²
  420×400mm 18.00°C", and no label reads 39. A radiator that starts at x = 401, so that column 50 reads
  about 55, gives 18 to 55 with a smallest area of 0.
- NOTES.md's "any reading that a listed patch could have" permits this. But the ticket doesn't, and
  NOTES.md's open questions name only a labeled radiator and a cold window.

**2. The photograph can hide part of a patch, against rule 8.** A quarter of each cell should show a
third of the difference that it would under a blank photograph.
- Input: a leak down a joint, which gets colder as it goes. The photograph is gray 220 left of x = 244,
  and 120 from there. In column 30, rows 20 to 24 read 19.00, 18.00, 17.00, 16.00 and 15.00. The margin
  is 0.50, and the schedule has a smallest area of 0.
- Right: a quarter of the top cell is 19.75 or colder, since a blank photograph gives 19.25.
- Got: 19.98, and no pixel of that cell is below 19.95, so it's drawn as dry wall. The schedule gives
  0.012m² and 90×155mm, where a blank photograph gives 0.016m² and 90×210mm.
- It also fails for a patch of one temperature that has a hole. Columns and rows 28 to 32 read 19.50,
  but 30,30 reads 20.00. The photograph is gray 240, with gray 40 wherever x is a multiple of 8, except
  in cell 30,30. A quarter of cell 29,30 should be 19.84 or colder, and reaches only 19.95.

### For the owner to decide
The documents allow each of these, and each could mislead someone who reads a report.
- **May a label cover a whole leak?** Sample 30,30 reads 17.00, and the dry spot is at 200,244. All 44
  damp pixels are under the box of "DRY 20.00°C", so the picture shows no hatching.
- **May a dry speck be listed as a patch?** Columns and rows 10 to 14 read 16.00. The photograph is gray
  200, with gray 40 on that leak and on a speck at 124,98,3,3. With a smallest area of 0, the schedule
  has "P2 0.001m² 15×15mm 20.00°C", which is the dry spot's own reading.
- **May a reading that's twice the margin go unreported?** Sample 30,30 reads 17.00, and the margin is
  1.50. Nothing is hatched, and the schedule is "TOTAL 0.000m²".
- **NOTES.md's two open questions** both happen as it says. Labeling the ignored radiator of case 1
  gives 18 to 60. Case 6's window gives 5 to 20 with a schedule, though it's ignored and left out.

### Slow, but not bugs
On 4000 by 3000, ignoring 300,000 rectangles of one pixel takes 2.4 s, though README.md says that each
costs its own area. Leaving the same ones out takes 57 ms. Labeling 19,200 spots takes 9 s.

## 2027-01-09, second review, of 1c4c0bf
The code hasn't changed since the review above, so its findings stand. From a separate program, I tried:
- README.md's table of edges, at any whole degree, with 2 to 25 pixels to a sample and all three blurs.
- 9,000 random surveys, changing one thing at a time. With nothing ignored, each report was the same,
  byte for byte, as before the ticket (0320614), on one core, and in a development build. Reordering or
  repeating rectangles changed nothing. Ignoring never widened the scale or changed a label or a
  schedule's line. Leaving out never changed the scale, and no reading had an effect beyond four samples.
- A leak on brick, stripes, checks and grain, whose area was within 2% of a blank wall's. Leaks beside
  hot pipes, windows that are left out, crowded labels, and the longest texts on a tiny picture.
- Speed. A 60-megapixel panorama draws in 0.3 s. So does a 12-megapixel wall that's damp all over, with
  a schedule and damp under an ignored radiator. Nothing panicked.

Each scene has the set-up of the review above, unless it says otherwise.

### Bugs
Both are small.

**1. More of a step crosses a tilted corner, or a slanting edge at the view's end, than README.md's
table and rule 6 allow.** In both inputs the shape is gray 30 and at 10.00, the wall is at 20.00, and
each sample reads the mean of its 64 pixels.
- Input: a square patch turned by 45 degrees, where |x - 324| + |y - 240| ≤ 40, on a wall of gray 230.
- Right: `estimate_at` 284,240 is 15.40 or colder. The table gives 54% for the corner of a square patch
  at a contrast of 200, "at the worst of some two dozen angles", and exempts only sharper corners.
- Got: 17.45, which is 74.5%, or about as much as if the edge couldn't be seen.
- Input: the shape is wherever 4x + 5y < 1226, on a wall of gray 90.
- Right: `estimate_at` 306,0 is 15.10 or colder, since the table gives 51% for a slanting edge near the
  view's end at a contrast of 60.
- Got: 16.10, which is 61%.
- These are the worst that I found with 25 pixels to a sample, with README.md's figures in parentheses.
  The errors are at the very tips, and the table's other figures held to about a point.

  | Edge | Sensor's blur | 30 | 60 | 200 |
  |-|-|-:|-:|-:|
  | Corner | None | 33 (32) | 41 (33) | 77 (54) |
  | | 0.7 | 49 (48) | 55 (45) | 75 (58) |
  | | 1 | 55 (55) | 59 (53) | 75 (61) |
  | At the view's end | None | 38 (33) | 76 (51) | 78 (76) |
  | | 0.7 | 44 (42) | 65 (52) | 66 (64) |
  | | 1 | 46 (44) | 61 (52) | 62 (61) |

**2. README.md's radiator example fails on README.md's survey.**
- Input: the code under "Keeping a radiator off the scale", with the only `survey` that README.md makes.
- Right: a report, as the schedule's example gives on that survey.
- Got: "the spot at 600,400 is beyond the thermal view".

### For the owner to decide
- **May a leak around a hot pipe go unreported?** Column 30 reads 60.00, as a pipe inside the wall
  would. In rows 20 to 29, columns 29 and 31 read 17.00, which is three times the margin. With a
  smallest area of 0, nothing is hatched and the schedule is "TOTAL 0.000m²". The coldest enlarged
  temperature is 19.09, and parts of those cells are drawn at over 30. Without the pipe, they're a patch
  of 0.053m². README.md says only that a thin patch is drawn milder, and rule 8 needs an even wall.
- **May a window that's left out be listed as a leak?** The wall is dry, and a window of 5.00 fills
  400,280,120,80. Leaving out just that rectangle, with a smallest area of 100, gives "P1 ≥0.061m²
  660×460mm 20.00°C", which is the blur around it. With a window that shows faintly (gray 200 on 180)
  and cuts across samples, at 403,283,120,80, it's "P1 ≥0.026m² 635×435mm 10.62°C", which looks like a
  real leak. Leaving out one more sample on each side cleared the first. README.md advises a wider
  rectangle only for the scale, and not for a schedule.
