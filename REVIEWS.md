# Reviews

## 2027-01-08, of bc09d33
Two bugs, and both need a tolerance of more than half a spacing. None was found with no tolerance, or with the one that README.md suggests.

### Bugs
**1. A plain rectangle takes minutes, with covering on and a tolerance of a little over a spacing.**
- Input: `fill(Mask.new(2500, 3500, (_, _) => true), 2.0, covering: true, tolerance: 3.0)`.
- Right: seconds. It takes 4.4 s with a tolerance of 0, and its path has only 7,496 points to thin. README.md says that even a tolerance of many spacings "can take seven times as long".
- Seen: 380 s, which is 86 times as long. With covering off, the same tolerance takes 4.4 s.

These are all full masks with covering on. Four fills ran at once, on four cores.

| Mask | Spacing | Tolerance | Time | With a tolerance of 0 |
|-|-|-|-|-|
| 2,500 by 3,500 | 2 | 3 | 380 s | 4.4 s |
| 2,500 by 3,500 | 2 | 8 | 351 s | 4.4 s |
| 2,500 by 3,500 | 2 | 2 | 8.1 s | 4.4 s |
| 2,500 by 3,500 | 4 | 5 | 168 s | 3.5 s |
| 2,500 by 3,500 | 8 | 10 | 43 s | 3.0 s |
| 500 by 500 | 2 | 8 | 1.4 s | 0.12 s |
| 1,000 by 1,000 | 2 | 8 | 9.8 s | 0.49 s |
| 2,000 by 2,000 | 2 | 8 | 73 s | 1.9 s |
| 1,000 by 1,000 | 1 | 2 | 111 s | 1.5 s |

Twice the side takes over seven times as long. The square of 500, at a spacing of 2 and a tolerance of 3, passed the project's checks, so only the time is known to be wrong.

**2. With a tolerance, a path can go through a neck that's narrower than the spacing.**
- Input: `fill(Mask.new(100, 60, (x, y) => not (50 <= x < 60 and 5 <= y < 9)), 8.0, tolerance: 10.0)`. That leaves a neck 5 wide and 10 long between the hole and the top edge.
- Right: the path goes below the hole, as it does with a tolerance of 0. NOTES.md says "A neck has to be wider than the spacing to be passed", with no exception for a tolerance. The covering ticket's rule was that paths never "pass a narrow neck".
- Seen: one stroke goes from (40, 4.0005) to (95.9995, 4.5), through the whole neck and less than a pixel from the hole.
- The least tolerance that was seen to do it is 6, at the same spacing, where only the pixel in column 50, row 8 is empty. It wasn't seen with covering on.

### For the owner to decide
The documents allow these, but they could hurt a user.
- **Should a slanting stroke that's barely wider than the spacing come out in pieces?** Take a mask of 400 by 240, filled where a pixel's center has |(y - 20) cos 0.45 - x sin 0.45| < 4.5, which is one straight stroke 9 wide. At a spacing of 8 it gets 13 paths, and two thirds of it is slivers, with covering on or off. At 9.5 wide it gets one path, and at 8.5 none. NOTES.md allows a slanting neck a pixel more, but thin lettering would lift the tool many times.
- **Should a large tolerance be allowed to undo the fill, with covering off?** A disc 980 across, at a spacing of 2 and a tolerance of 1e9, comes back as 5 points, with over 99% of it in slivers. At a spacing of 8, a tolerance of 4 takes the ticket's disc from 48 bare pixels to 2,473. The slivers do report it.

Two gaps that the owner has already settled were tried too, and are as NOTES.md says. A full mask of 200 by 8 at a spacing of 7.99 has two lines 0.01 apart. One of 200 by 2 at 0.7 has a bare band that's in no sliver.

### What was tried
All of it went through a caller that isn't committed. The first two items used the checks in tests/, with covering off and on, and a quarter to a third of them with a tolerance too. None broke a rule or panicked.
- About 31,000 generated masks of up to 440 pixels a side, at spacings from 0.7 to 20: pinholes, rings of pinholes, perforations, discs, rectangles, blocks, strokes, cracks and waves.
- About 1,500 masks at spacings from 20 to 120, and 168 with thousands of pinholes at spacings from 0.25 to 6.
- 1,500 masks turned over and turned around, which kept their counts of rings and paths, and a disc's rings against their known radii.
- Times for ten kinds of page of 2,500 by 3,500, at spacings from 2 to 840, and for ribbons 500,000 long. Some were timed at tolerances from 0 to 1e9.
- Empty masks, a single pixel, extreme spacings and tolerances, `Mask.from_text` with CR LF, tabs and wide characters, the demo, and README.md's example in a new project.

The largest mask, 8,191 square, wasn't tried.

## 2027-01-08, of f8ee219
No new kind of bug, but both of the last review's reach further than it says. The code hasn't changed, so they're still open. None was found with no tolerance, or with 0.5 held to a sixteenth of the spacing, as README.md suggests.

### Bugs
**1. A disc takes minutes, with covering on and a tolerance of 0.5 that's half the spacing.** This may be the last review's first bug, but that was thought to need more than half a spacing.
- Input: `fill(Mask.new(2500, 2500, (x, y) => (F64(x) - 1249.5).hypot(F64(y) - 1249.5) < 1240.0), 1.0, covering: true, tolerance: 0.5)`.
- Right: about 16 s, as with a tolerance of 0. README.md says "A tolerance of 0.5 takes about as long as none", and that one of many spacings can take seven times as long.
- Seen: 149 s, with nothing else running, which is over nine times as long. It takes 25 s with a tolerance of 0.4.

These are all discs with covering on, at a tolerance of half a spacing. All but the first shared the machine with two other fills.

| Across | Spacing | Tolerance | Time | With a tolerance of 0 |
|-|-|-|-|-|
| 2,480 | 1 | 0.5 | 149 s | 16 s |
| 1,230 | 1 | 0.5 | 20 s | 4.3 s |
| 4,980 | 2 | 1 | 158 s | 22 s |
| 2,480 | 2 | 1 | 26 s | 5.2 s |

With covering off, that tolerance at most about doubles the time. A disc 480 across, at a spacing of 1, passed the project's checks, so only the time is known to be wrong.

**2. A thinned path goes through a narrow neck with covering on, too.** The last review only saw that with covering off.
- Input: `fill(Mask.new(40, 23, (x, y) => not (20 <= x < 30 and y == 5)), 8.0, covering: true, tolerance: 6.0)`. That leaves a neck 5 wide and 10 long between the slit and the top edge.
- Right: the path goes below the slit, as it does with a tolerance of 0. NOTES.md says "A neck has to be wider than the spacing to be passed".
- Seen: the first stroke goes from (4.0005, 5) to (35.9995, 4.5), through the whole neck. The project's checks pass this fill.
- Of 12,000 such masks at a spacing of 8, with tolerances from 4 to 100, 97 did it with covering on and 667 with it off. None did at a tolerance of 5 or less.

There's nothing new for the owner to decide.

### What was tried
All of it went through callers that aren't committed. The first four items used the checks in tests/, and none broke a rule or panicked. No mask was found where no gate fits.
- Real lettering: 1,754 masks of DejaVu's letters and symbols, in several scripts and styles, each at four spacings. Most had covering on, and some a tolerance of up to half a spacing.
- About 18,000 rings, frames, wheels, bars and discs, with covering on, whose widths are within 2.5 pixels of where a ring or a missed pixel first appears. Also 24 letter Os that are thick on one side only.
- Every mask of 4 by 4, at eight spacings from 0.5 to 2, with covering off and on.
- About 825,000 small masks with pinholes, two thirds of them mirrored so that distances tie. A quarter had a spacing a hair under a distance that two pixels can be apart.
- Pages of 2,500 by 3,500, for times, panics and extra paths alone: text, halftones and their negatives, dithering, random blocks, a maze, a fractal, a spiral, rays, polygons and pinholes. Also 880 shapes at spacings from 40 to 400. The slowest was a page of pinholes at a spacing of 2, which took 65 s with covering and a tolerance.
- The largest mask, 8,191 square, full, as a disc and as text, at spacings from 2 to 8,190. Each took 10 to 34 s and at most 7.4 GB, and 8,192 square is refused. A mask of 3 by 19,000,000 took 36 s and 8.9 GB. These weren't put through the checks.
- A new project that imports the package: eight fills at once match the same fills one by one, huge sizes and a tiny negative tolerance are refused, and `stet release` passes.
