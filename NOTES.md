# Notes

## Open questions
- **What if a ring has no room for any gate?** The spec wants one path for each part, and also allows a gate only where it clears the others. Gates are narrowed until they fit. If other gates shut a ring in, they're all placed again, and that ring chooses first. If even then no gate fits, clearance wins, and the part gets one more path. Two paths then have the same `part`. No mask is known to cause that, but nothing rules it out. The alternative is for `fill` to fail.
- **Is a speck a ring?** Where a shape is barely deep enough for one more ring, the contour breaks up into specks. One that's shorter than a spacing isn't traced, so it costs no gate and no lift of the tool. What it would have covered is reported as a sliver. A whole part can be a speck, and then has no path, as with a square of 12 pixels at a spacing of 10.
- **Should slivers be finer than a pixel?** A pixel counts as covered if its center is. So at a spacing of about a pixel or less, a bare band can lie between two rows of centers, and isn't reported. A strip 4 pixels wide, at a spacing of 0.81, has one 0.7 pixels wide all along its middle.
- **Should lines keep some least distance apart?** They never touch, but where a shape is barely deep enough for a ring, its two sides can be a thousandth of a pixel apart, as in a strip 5 pixels wide at a spacing of 4.999. A machine draws those as one line, twice.
- **Should a path be open or closed?** It's closed: it winds inward on every other ring, and comes back out on the rest. A path that ended in the middle couldn't come back out of a lobe.

## What must always hold
1. Every traced ring is drawn by exactly one path, all of it but the openings of its gates.
2. No path crosses or touches itself or another path.
3. The tool never leaves the filled region.
4. A gate is only placed where it clears all the other gates.
5. The tool is lifted only between parts, and parts that a narrow neck separates never share a path.
6. Each filled pixel whose center the paths leave uncovered is in a sliver, and no other is.
7. Rings are traced half a spacing from the edge and at each spacing further in, wherever the shape is deeper than that. Only specks are left out.

## Other rules
- Everything beyond the mask's border counts as empty.
- A neck has to be wider than the spacing to be passed. That's exact to the pixel for a straight neck that's level or upright. Any other may need up to a pixel more.
- A gate is about a spacing wide, and narrower on a small ring or where there's little room. It clears another if they're at least half the narrower one's width apart.
- Paths are in the order that a scan from the top meets their parts. A part's extra path, if it had one, would come where the scan meets that path's first ring.
- A mask with no room for a ring isn't an error. It has no paths, and all of it is slivers.
- The same mask and spacing always give the same fill.
