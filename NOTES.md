# Notes

## Open questions about the spec
- **Does "uncolored" mean gray?** Beyond the thermal view, the photograph's own pixels are kept as
  they are. A caller who wants gray there can pass a gray photograph.
- **How much colder than the dry spot counts?** By default any amount does, as the spec says. Sensor
  noise then hatches parts of a dry wall too, so the caller can set a margin.

## What must always hold
1. An enlarged temperature is never colder or warmer than all the samples that produced it.
2. A spot label quotes what the sensor read at that spot, and never an enlarged temperature.
3. An area is hatched exactly when it's colder than the dry spot by more than the margin. No palette
   or scale changes that.
4. Beyond the thermal view, the photograph is left as it was.
5. A temperature is drawn where that part of the wall is in the photograph, at any distance.
6. A cold patch that follows an edge in the photograph stays on its own side of that edge.
7. Away from outlines, hatching and labels, a color means what the scale says it means.
