# Notes

## Open questions
None.

## What must always hold
README.md explains the terms. These hold at every tolerance. Those about paths go by the paths that are returned, and those about rings and gates by the ones that are reported.

1. Every ring, regular or added, is drawn by exactly one path, to within the tolerance, all of it but the openings of its gates.
2. No path crosses or touches itself or another path, and none leaves the filled region. So however large the tolerance, a path is at least a triangle.
3. A gate is only placed where it clears all the other gates, which means by half the narrower one's width.
4. No path passes a neck that's no wider than the spacing, even within a part, so the parts that such a neck separates never share a path. A wider neck separates nothing if it's straight, and level or upright. Any other may need up to a pixel more.
5. The tool is lifted only between parts. The one exception is a regular ring that no gate fits, even when the gates are placed again and it chooses first. Its part then gets another path, with the same `part`, and the fill doesn't fail. An added ring that no gate fits is left out, so the only paths that covering adds are those of dots.
6. Each bare pixel is in a sliver, and no other is.
7. Regular rings are traced half a spacing from the edge and at each spacing further in, wherever the shape is deeper than that. Only specks are left out, which are contours shorter than a spacing. Covering changes no regular ring, and keeps each added ring at least a third of a spacing from them all.
8. With covering on, no pixel is missed, except where no gate fits. If no dot needs a ring and no pixel is missed without covering, either before or after points are dropped, covering changes nothing.
9. A tolerance only drops points from the paths, and never a path's first or last. A tolerance of 0 drops none. A dropped point is at most the tolerance from the stroke between the kept points before and after it, and at most a third of a spacing.
10. A fill takes at most seven times as long as with a tolerance of 0, and at most three times if the tolerance is half a spacing or less. Fills that are over within a second needn't meet either bound.
11. The same mask, spacing and options always give the same fill.

## Other rules
- Everything beyond the mask's border counts as empty.
- A mask with no room for a ring isn't an error. It has no paths, and all of it is slivers.
- A gate is about a spacing wide, and narrower on a small ring or where there's little room.
- A part that's only a speck has no path, unless covering is on and it's a dot.
- A dot that's deep enough in two separate places still gets one ring, around the place that's nearest the middle of them all.
- An added ring goes around the whole of the bare place that a missed pixel is in, even where that narrows.
- An added ring's `depth` is 0.55 spacings more than that of the regular ring around it. It goes deeper where it turns aside from another ring or a gate, so that's the least that it keeps, to within the sampling. A dot's ring is half a spacing deep.
- Covering moves or narrows a gate to make room for an added ring, or if its opening is all that makes a pixel missed. It adds no ring for such a pixel. If no other gate can join the two rings, the gate stays, and so does the missed pixel.
- Rings that are added for stripes are listed after the others. A dot's ring is listed where a scan from the top meets it, and a part's extra path where the scan meets that path's first ring.
- Paths are in the order that a scan from the top meets their parts, and a dot is numbered like any other.
- Slivers go by the centers of pixels, so at a spacing of about a pixel or less, a bare band between two rows of centers isn't reported or covered.
- Apart from the third of a spacing in rule 7, lines keep no least distance.
