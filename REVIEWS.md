# Reviews

## 2027-01-08, of bc09d33
Two bugs, and both need a tolerance of more than half a spacing. None was found with no tolerance, or with the one that README.md suggests.

### Bugs
**1. A plain rectangle takes minutes, with covering on and a tolerance of a little over a spacing.**
- Input: `fill(Mask.new(2500, 3500, (_, _) => true), 2.0, covering: true, tolerance: 3.0)`.
- Right: seconds. It takes 4.4 s with a tolerance of 0, and its path has only 7,496 points to thin. README.md says that even a tolerance of many spacings "can take seven times as long".
- Seen: 380 s, which is 86 times as long. With covering off, the same tolerance takes 4.4 s.

These are all full masks with covering on. Four fills ran at once, on four cores.

| Mask | Spacing | Tolerance | Time | With a tolerance of 0 |
|-|-|-|-|-|
| 2,500 by 3,500 | 2 | 3 | 380 s | 4.4 s |
| 2,500 by 3,500 | 2 | 8 | 351 s | 4.4 s |
| 2,500 by 3,500 | 2 | 2 | 8.1 s | 4.4 s |
| 2,500 by 3,500 | 4 | 5 | 168 s | 3.5 s |
| 2,500 by 3,500 | 8 | 10 | 43 s | 3.0 s |
| 500 by 500 | 2 | 8 | 1.4 s | 0.12 s |
| 1,000 by 1,000 | 2 | 8 | 9.8 s | 0.49 s |
| 2,000 by 2,000 | 2 | 8 | 73 s | 1.9 s |
| 1,000 by 1,000 | 1 | 2 | 111 s | 1.5 s |

Twice the side takes over seven times as long. The square of 500, at a spacing of 2 and a tolerance of 3, passed the project's checks, so only the time is known to be wrong.

**2. With a tolerance, a path can go through a neck that's narrower than the spacing.**
- Input: `fill(Mask.new(100, 60, (x, y) => not (50 <= x < 60 and 5 <= y < 9)), 8.0, tolerance: 10.0)`. That leaves a neck 5 wide and 10 long between the hole and the top edge.
- Right: the path goes below the hole, as it does with a tolerance of 0. NOTES.md says "A neck has to be wider than the spacing to be passed", with no exception for a tolerance. The covering ticket's rule was that paths never "pass a narrow neck".
- Seen: one stroke goes from (40, 4.0005) to (95.9995, 4.5), through the whole neck and less than a pixel from the hole.
- The least tolerance that was seen to do it is 6, at the same spacing, where only the pixel in column 50, row 8 is empty. It wasn't seen with covering on.

### For the owner to decide
The documents allow these, but they could hurt a user.
- **Should a slanting stroke that's barely wider than the spacing come out in pieces?** Take a mask of 400 by 240, filled where a pixel's center has |(y - 20) cos 0.45 - x sin 0.45| < 4.5, which is one straight stroke 9 wide. At a spacing of 8 it gets 13 paths, and two thirds of it is slivers, with covering on or off. At 9.5 wide it gets one path, and at 8.5 none. NOTES.md allows a slanting neck a pixel more, but thin lettering would lift the tool many times.
- **Should a large tolerance be allowed to undo the fill, with covering off?** A disc 980 across, at a spacing of 2 and a tolerance of 1e9, comes back as 5 points, with over 99% of it in slivers. At a spacing of 8, a tolerance of 4 takes the ticket's disc from 48 bare pixels to 2,473. The slivers do report it.

Two gaps that the owner has already settled were tried too, and are as NOTES.md says. A full mask of 200 by 8 at a spacing of 7.99 has two lines 0.01 apart. One of 200 by 2 at 0.7 has a bare band that's in no sliver.

### What was tried
All of it went through a caller that isn't committed. The first two items used the checks in tests/, with covering off and on, and a quarter to a third of them with a tolerance too. None broke a rule or panicked.
- About 31,000 generated masks of up to 440 pixels a side, at spacings from 0.7 to 20: pinholes, rings of pinholes, perforations, discs, rectangles, blocks, strokes, cracks and waves.
- About 1,500 masks at spacings from 20 to 120, and 168 with thousands of pinholes at spacings from 0.25 to 6.
- 1,500 masks turned over and turned around, which kept their counts of rings and paths, and a disc's rings against their known radii.
- Times for ten kinds of page of 2,500 by 3,500, at spacings from 2 to 840, and for ribbons 500,000 long. Some were timed at tolerances from 0 to 1e9.
- Empty masks, a single pixel, extreme spacings and tolerances, `Mask.from_text` with CR LF, tabs and wide characters, the demo, and README.md's example in a new project.

The largest mask, 8,191 square, wasn't tried.
