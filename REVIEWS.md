# Reviews

## 2027-01-09, of 8dce6c1
I added the package to a separate program, as README.md says, and tried:
- Most of the ticket's scales and lines, and the demo. All were right.
- 17,000 random surveys against a model written from README.md and NOTES.md, comparing the view, each
  reading, each schedule's lines and spots, and the fitted scale where there's no schedule. They had
  sides of one pixel, grids finer than the photograph, ties, and the extremes of temperatures, lenses,
  distances and rectangles. None differed or panicked.
- Rule 8 on some 35,000 scenes, and a leak beside a radiator that shows in the photograph.
- Speed. 200 megapixels of noise, with a schedule and a rectangle to ignore, draws in 2 s.

Unless it says otherwise, each scene below has the ticket's set-up: a gray photograph of 640 by 480, a
grid of 80 by 60 that reads 20.00, two lenses of 1,280 by 960 mm, a wall at 2,500 mm, a dry spot at
600,400 and a margin of 1.00.

### Bugs
**1. With a schedule, an ignored radiator uses up the scale again if the leak is right beside it.**
- Input: the photograph is gray 180, with a radiator of gray 240 at 404,280,116,80. In rows 35 to 44,
  columns 40 to 49 read 18.00, column 50 reads 39.00 (it's half leak and half radiator), and columns
  51 to 64 read 60.00. The scale ignores README.md's 376,256,168,128. The schedule has a smallest area
  of 50, or of 0, and leaves nothing out.
- Right: 18 to 20, as it is with no schedule. The ticket asks for the narrowest scale that holds the
  pixels outside the rectangles. Those are all from 18 to 20, and so are both labels.
- Got: 18 to 39, and the leak has nearly the color of the dry wall. The only patch is "P1 0.167m²
  420×400mm 18.00°C", and no label reads 39. A radiator that starts at x = 401, so that column 50 reads
  about 55, gives 18 to 55 with a smallest area of 0.
- NOTES.md's "any reading that a listed patch could have" permits this. But the ticket doesn't, and
  NOTES.md's open questions name only a labeled radiator and a cold window.

**2. The photograph can hide part of a patch, against rule 8.** A quarter of each cell should show a
third of the difference that it would under a blank photograph.
- Input: a leak down a joint, which gets colder as it goes. The photograph is gray 220 left of x = 244,
  and 120 from there. In column 30, rows 20 to 24 read 19.00, 18.00, 17.00, 16.00 and 15.00. The margin
  is 0.50, and the schedule has a smallest area of 0.
- Right: a quarter of the top cell is 19.75 or colder, since a blank photograph gives 19.25.
- Got: 19.98, and no pixel of that cell is below 19.95, so it's drawn as dry wall. The schedule gives
  0.012m² and 90×155mm, where a blank photograph gives 0.016m² and 90×210mm.
- It also fails for a patch of one temperature that has a hole. Columns and rows 28 to 32 read 19.50,
  but 30,30 reads 20.00. The photograph is gray 240, with gray 40 wherever x is a multiple of 8, except
  in cell 30,30. A quarter of cell 29,30 should be 19.84 or colder, and reaches only 19.95.

### For the owner to decide
The documents allow each of these, and each could mislead someone who reads a report.
- **May a label cover a whole leak?** Sample 30,30 reads 17.00, and the dry spot is at 200,244. All 44
  damp pixels are under the box of "DRY 20.00°C", so the picture shows no hatching.
- **May a dry speck be listed as a patch?** Columns and rows 10 to 14 read 16.00. The photograph is gray
  200, with gray 40 on that leak and on a speck at 124,98,3,3. With a smallest area of 0, the schedule
  has "P2 0.001m² 15×15mm 20.00°C", which is the dry spot's own reading.
- **May a reading that's twice the margin go unreported?** Sample 30,30 reads 17.00, and the margin is
  1.50. Nothing is hatched, and the schedule is "TOTAL 0.000m²".
- **NOTES.md's two open questions** both happen as it says. Labeling the ignored radiator of case 1
  gives 18 to 60. Case 6's window gives 5 to 20 with a schedule, though it's ignored and left out.

### Slow, but not bugs
On 4000 by 3000, ignoring 300,000 rectangles of one pixel takes 2.4 s, though README.md says that each
costs its own area. Leaving the same ones out takes 57 ms. Labeling 19,200 spots takes 9 s.
