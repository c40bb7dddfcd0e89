# Notes

## Open questions about the spec
None.

## What must always hold
1. An enlarged temperature is never colder or warmer than all the samples that produced it.
2. A spot label quotes what the sensor read at that spot, and never an enlarged temperature.
3. A pixel is damp if it's in view and its enlarged temperature is colder than the dry spot's reading
   by more than the margin. Away from markers, labels and frames, a pixel of the photograph gets the
   hatching's ink exactly when it's damp and lies on a stripe or a border. No palette or scale changes
   which pixels those are, or their ink.
4. Beyond the thermal view, the photograph is left as it was. "Uncolored" means its own pixels, and
   not gray.
5. A temperature is drawn where that part of the wall is in the photograph, at any distance.
6. At the edges that README.md measures, no more of a step in temperature crosses than it says. At a
   straight edge whose sides differ by 60 in each channel, two samples or more inside the view, that's
   11% with a sharp sensor, and 32% with a blur of one sample. Upright and level edges, upright
   corners and the slopes that test/edges.stet lists are held to that script's tighter figures, such as
   10% in place of that 11%. Whatever the photograph shows, a reading is never blended into a pixel
   that's more than two samples from its middle, across or down. Where a sample is at least a pixel
   wide and high, changing one reading changes no enlarged temperature more than four samples from its
   middle.
7. Away from outlines, hatching, labels and frames, a color means what the scale says it means.
8. No photograph hides a patch that the sensor read, cold or warm, whatever its shape and however its
   temperature changes. On an even wall, a quarter of each cell that differs by half a degree or more
   shows at least a third of the difference that it would under a blank photograph. That's for cells
   that are wholly in the photograph, and at least two pixels wide. The exception is a deeper patch's
   fringe, where rule 6 holds instead.
9. No label's reading is outside a fitted scale, even in a rectangle that the scale ignores.
10. A schedule counts every damp pixel exactly once, in a listed patch, in an unlisted one or as left
    out, and counts no other pixel. No palette, scale, outline or label changes a figure.
11. A patch's temperature is what the sensor read at its spot, which is in the patch, and no reading
    under the patch is colder. No listed patch has a reading that's within the margin of dry, or warmer.
12. Leaving a rectangle out changes what's counted, and never the hatching. It changes a fitted scale,
    and so the colors, only through the listed patches' labels.
13. Every pixel that's in view, and outside the rectangles that the scale ignores, has its enlarged
    temperature and its reading on a fitted scale. That scale is no wider than those pixels and its
    labels need.
14. The rectangles that the scale ignores change the scale and the colors, and never the hatching or
    a schedule's figures.
15. A label covers damp, left out or not, only if each of its free places does.

## Other rules
- A damp pixel is on the border if, within one dot straight to its left, right, above or below, there's
  a pixel in view that isn't damp. So there's no border where the view ends.
- A border is pure black and pure white, and any eight dots in a straight line have both. Where it
  meets a stripe, it has its own ink and not the stripe's. The scale's bar and its key have no border.
- Edges hold a patch only in part. As far as README.md says is enough.
- A lone cold sample on a blank wall keeps under half of its difference. So a lone or thin cold reading,
  such as beside a hot pipe, may go unhatched and uncounted though it's beyond the margin.
- Outlines follow brightness, though temperatures follow an edge of color alone too.
- A pixel is in view if its middle is.
- If a reading stands out from its neighbors, but under a quarter of its cell would show it, it's
  drawn across any edge there. So a pipe that's thinner than a quarter of a sample gets a halo.
- A cell's depth is how far it reads from the wall, which is the warmest reading within two samples, or
  the coldest for a warm patch. A cell is a fringe if one of its eight neighbors is at least a third
  deeper and has a look of its own. That is, it looks neither like the cell nor like a mix of the two
  sides of a joint through the cell. This is a guess, with two limits. A patch's mild part can be hidden
  where the photograph changes just as the patch deepens. And an edge can soften for a sample or two
  where it meets another edge, where the patch ends along it, or beside a thin, blurred strip.
- A cell that's a fifth of a degree deep or more, isn't a fringe and would hardly show is drawn much as
  under a blank photograph, across any edge there.
- A fitted scale is the narrowest in whole degrees that holds the enlarged temperature and the reading
  of every pixel that's in view and not ignored, and every label's reading. A schedule adds
  nothing but its labels. If every pixel in view is ignored, it's fitted as if none were.
- An enlarged temperature beyond the scale, chosen or fitted, gets the color of its end, which is then
  marked ≤ or ≥.
- A label's places are to the right of its spot, to the left, below and above. One is free if it's in
  view and covers no marker or earlier label. It takes the first free one that covers no damp, or else
  the first free one.
- A label is never cut off or covered. If it has no room beside its spot and within the thermal view,
  it gets a line below the scale, with the spot's position.
- The report has the photograph at its top left, at its own size. One that's under 240 pixels wide is
  padded with black, to fit the scale.
- Text, stripes, borders, frames and outlines grow with the photograph.
- Of a patch's pixels with its coldest reading, its spot has the coldest enlarged temperature, then is
  topmost, then leftmost.
- Among patches of one size, the one whose first pixel is topmost, then leftmost, comes first.
- A patch's label keeps all the rules for labels, so its marker may move one of the caller's.
- A frame takes its rectangle's own outermost two dots, black outside white, wherever those are in
  view. Where frames cross, black wins, so their order doesn't matter. Markers and labels go on top.
- A schedule's line that's too long for the picture is broken at a space, and goes on below, indented.
  The caller gets it whole.
- A schedule's MORE line never has a ≥, even if an unlisted patch is cut off. The total has it.
