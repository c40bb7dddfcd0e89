# Notes

## Open questions about the spec
None.

## What must always hold
1. An enlarged temperature is never colder or warmer than all the samples that produced it.
2. A temperature is drawn where that part of the wall is in the photograph, at any distance.
3. Beyond the thermal view, the photograph is left as it was. "Uncolored" means its own pixels, and
   not gray.
4. At the edges that README.md measures, no more of a step in temperature crosses than it says. Upright
   and level edges, upright corners and the slopes that test/edges.stet lists are held to that script's
   tighter figures.
5. Whatever the photograph shows, a reading is never blended into a pixel that's more than two samples
   from its middle, across or down. Where a sample is at least a pixel wide and high, changing one
   reading changes no enlarged temperature more than four samples from its middle.
6. No photograph hides a patch that the sensor read, cold or warm, whatever its shape and however its
   temperature changes. On an even wall, a quarter of each cell that differs by half a degree or more
   shows at least a third of the difference that it would under a blank photograph. That's for cells
   that are wholly in the photograph, and at least two pixels wide. The exception is a deeper patch's
   fringe, where rule 4 holds instead.
7. Away from outlines, hatching, labels and frames, a color means what the scale says it means.
8. A fitted scale is the narrowest in whole degrees that holds every label's reading, wherever the label
   is, and the enlarged temperature and the reading of every pixel that's in view and not ignored. If
   every pixel in view is ignored, it's fitted as if none were. So a schedule, and what it leaves out,
   changes the scale only through the listed patches' labels.
9. A pixel is damp if it's in view and its enlarged temperature is colder than the dry spot's reading
   by more than the margin. Away from markers, labels and frames, a pixel of the photograph gets the
   hatching's ink exactly when it's damp and lies on a stripe or a border. No palette, scale or
   rectangle, ignored or left out, changes which pixels those are, or their ink.
10. A label quotes what the sensor read at its spot, and never an enlarged temperature.
11. A label is never cut off or covered. Its places are to the right of its spot, to the left, below and
    above, and one is free if it's in view and covers no marker or earlier label. It takes the first free
    place that covers no damp, left out or not, or else the first free one. If none is free, it gets a
    line below the scale, with the spot's position.
12. A schedule counts every damp pixel exactly once, in a listed patch, in an unlisted one or as left
    out, and counts no other pixel. No palette, scale, ignored rectangle, outline or label changes a
    figure.
13. A patch's temperature is what the sensor read at its spot, which is in the patch, and no reading
    under the patch is colder. No listed patch has a reading that's within the margin of dry, or warmer.

## Other rules
- A pixel is in view if its middle is.
- If a reading stands out from its neighbors, but under a quarter of its cell would show it, it's
  drawn across any edge there. So a pipe that's thinner than a quarter of a sample gets a halo.
- A cell's depth is how far it reads from the wall, which is the warmest reading within two samples, or
  the coldest for a warm patch. A cell that's a fifth of a degree deep or more, isn't a fringe and would
  hardly show is drawn much as under a blank photograph, across any edge there.
- A cell is a fringe if one of its eight neighbors is at least a third deeper, and looks neither like the
  cell nor like a mix of the two sides of a joint through the cell.
- A damp pixel is on the border if, within one dot straight to its left, right, above or below, there's
  a pixel in view that isn't damp.
- Any eight dots of a border in a straight line have both black and white. Where a border meets a
  stripe, it has its own ink and not the stripe's. The scale's bar and its key have no border.
- The report has the photograph at its top left, at its own size. One that's under 240 pixels wide is
  padded with black, to fit the scale.
- Of a patch's pixels with its coldest reading, its spot has the coldest enlarged temperature, then is
  topmost, then leftmost.
- Among patches of one size, the one whose first pixel is topmost, then leftmost, comes first.
- A patch's label keeps all the rules for labels, so its marker may move one of the caller's.
- A schedule's line that's too long for the picture is broken at a space, and goes on below, indented.
  The caller gets it whole.
- A schedule's MORE line never has a ≥, even if an unlisted patch is cut off.
