# Notes

## Open questions
None.

## What must always hold
These hold at every tolerance. Those about paths go by the paths that are returned, and those about rings and gates by the ones that are reported.

1. Every ring, regular or added, is drawn by exactly one path, to within the tolerance, all of it but the openings of its gates.
2. No path crosses or touches itself or another path.
3. The tool never leaves the filled region.
4. A gate is only placed where it clears all the other gates.
5. The tool is lifted only between parts, and parts that a narrow neck separates never share a path. No path passes a neck that's no wider than the spacing, even within a part.
6. Each filled pixel whose center the paths leave uncovered is in a sliver, and no other is.
7. Regular rings are traced half a spacing from the edge and at each spacing further in, wherever the shape is deeper than that. Only specks are left out. Covering changes none of them.
8. With covering on, no pixel is missed, except where no gate fits. A pixel is missed if it's in a part that has a path, and its center is more than half a spacing from the edge and more than two thirds of a spacing from every path.
9. Covering never lifts the tool more often within a part. The only new paths are those of dots, and an added ring that no gate fits is left out.
10. An added ring is at least a third of a spacing from every regular ring.
11. Covering changes nothing if no dot needs a ring and no pixel is missed, either before or after points are dropped.
12. A tolerance only drops points from the paths, and never a path's first or last. A dropped point is at most the tolerance from the stroke between the kept points before and after it, and at most a third of a spacing.
13. With a tolerance of 0, no point is dropped.
14. A fill takes at most seven times as long as with a tolerance of 0, and at most three times if the tolerance is half a spacing or less. Fills that are over within a second needn't meet either bound.

## Other rules
- Everything beyond the mask's border counts as empty.
- A neck has to be wider than the spacing to be passed. That's exact to the pixel for a straight neck that's level or upright. Any other may need up to a pixel more.
- A gate is about a spacing wide, and narrower on a small ring or where there's little room. It clears another if they're at least half the narrower one's width apart.
- If gates shut a ring in, they're placed again, and that ring chooses first. If even then no gate fits a regular ring, the part gets another path, with the same `part`, and the fill doesn't fail. That's the one exception to rule 5.
- A speck is a contour that's shorter than a spacing. It isn't a ring, and a part that's only a speck has no path, unless covering is on and it's a dot.
- A dot is a group of filled pixels that touches no other, even at a corner, and fits in an upright square two spacings wide. With covering on, one that has no path gets one added ring, if a pixel's center is more than half a spacing from its edge.
- A dot that's deep enough in two separate places still gets one ring, around the place that's nearest the middle of them all.
- An added ring goes around the whole of the bare place that a missed pixel is in, even where that narrows.
- If a gate's opening is all that makes a pixel missed, covering moves or narrows the gate, and adds no ring. If no other gate can join its rings, it stays, and so does the missed pixel.
- Rings that are added for stripes are listed after the others. A dot's ring is listed where a scan from the top meets it.
- Slivers go by the centers of pixels, so at a spacing of about a pixel or less, a bare band between two rows of centers isn't reported or covered.
- Lines never touch, but apart from rule 10 they keep no least distance. A tolerance can bring a line nearer to the edge by up to that much, and nearer to another line by twice that, but never onto either.
- However large the tolerance, a path keeps the points that rules 2, 3 and 8 need, so it's at least a triangle. With covering off, a tolerance may leave more pixels bare.
- Paths are in the order that a scan from the top meets their parts. A part's extra path, if it had one, would come where the scan meets that path's first ring.
- A mask with no room for a ring isn't an error. It has no paths, and all of it is slivers.
- The same mask, spacing and options always give the same fill.
