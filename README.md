# onespiral
This Stet package fills a shape with one unbroken line. It's for plotters, sand tables and embroidery machines, which work best when they never have to lift the tool. You give it the shape as a grid of pixels, and say how far apart the lines should be. It gives you the points to draw.

## Fill a shape
Add the package to a Stet project with `stet add PATH/TO/THIS/FOLDER local/onespiral`. Put this in src/main.stet, and run it with `stet run src/main.stet`.

```stet
import local/onespiral { Mask }

fn main() {
  // A solid rectangle. The function says whether the pixel at (x, y) is filled.
  mask = Mask.new(40, 30, (_x, _y) => true)
  filled = onespiral.fill(mask, spacing: 8.0, tolerance: 0.5)
  for path in filled.paths {
    for at, point in path.points {
      action = if at == 0 { "move" } else { "draw" }
      Console.print("{action} to {point.x.to_fixed(1)}, {point.y.to_fixed(1)}")
    }
  }

  bare = filled.slivers.sum(sliver => sliver.pixels.size)
  Console.print("{bare} pixels are left bare")
}
```

It prints one line's points. The line goes around the rectangle, turns in to go around the middle, and ends where it began.

```text
move to 18.0, 4.0
draw to 36.0, 4.5
draw to 35.5, 26.0
draw to 4.0, 25.5
draw to 4.5, 4.0
draw to 10.0, 4.0
draw to 12.5, 18.0
draw to 28.0, 17.5
draw to 27.5, 12.0
draw to 19.5, 12.0
draw to 18.0, 4.0
15 pixels are left bare
```

To see a picture, build the demo in this folder with `stet build demo/main.stet -o tmp/demo`, and run `tmp/demo > tmp/flower.svg`.

## How it works
The shape is called the *mask*, and the distance between lines is the *spacing*. Everything is measured in pixels, with (0, 0) at the top left corner.

1. The package traces closed lines called *rings*, like the contours on a map. The first is half a spacing from the edge, and each of the others is a spacing further in.
2. It joins neighboring rings through *gates*. A gate is a small opening in each of two rings, with two short lines across from one to the other.
3. The joined rings make a *path*, which is a closed line that goes into each lobe and around each hole.

Each *part* of the shape that has room for a ring gets one path. Two areas are different parts if they're separate, or if they're joined only by a neck that's no wider than the spacing.

A filled pixel is *bare* if its center is more than 0.55 spacings from every path. A group of bare pixels that touch is a *sliver*. Slivers are usual in square corners, beside gates and wherever the shape is too thin for a ring.

## The calls
| Call | What it does |
|-|-|
| `Mask.new(width, height, (x, y) => …)` | It makes a mask by asking whether each pixel is filled. |
| `Mask.from_pixels(width, height, pixels)` | It makes one from a list of Bools, row after row, and fails if the list is the wrong size. |
| `Mask.from_text(drawing)` | It makes one from lines of text, where spaces and dots are empty. |
| `fill(mask, spacing)` | It returns a `Fill`. The spacing may be a fraction. The options are [`tolerance`](#draw-with-fewer-points), [`covering`](#cover-the-bare-places) and [`max_samples`](#limits-and-times). |

`fill` fails if the spacing isn't a finite number above 0, if the tolerance isn't a finite number of 0 or more, or if the work would pass `max_samples`.

A `Fill` has four lists. A machine only needs the first.
- Each of its `paths` has the `points` to draw, and the number of its `part`. A path starts and ends on the part's outermost ring.
- Each of its `slivers` has the `pixels` that are bare.
- Each of its `rings` has its `points` from before any gate was opened, its `depth` from the edge, the `path` that draws it, and whether it `is_added` by covering.
- Each of its `gates` has its four `corners`, and the two `rings` that it joins.

## Draw a good mask
The outermost ring follows the steps of the pixels. For smooth curves, draw the mask large enough that the spacing is 8 or more.

**Draw thin strokes at least 2 pixels wider than the spacing.** The steps of the pixels pinch a slanting or curved stroke, so one that's barely wider than the spacing comes out in pieces, or gets no path at all. At a spacing of 8, a slanting stroke that's 9 wide and 440 long can get 13 paths and be nearly two thirds bare, even with covering on. At 9.5 wide it gets one path, but a pixel and a half isn't always enough. At a spacing of 14, a stroke that's 15.5 wide can still break up.

## Draw with fewer points
On curves and slants, a path's points are less than half a pixel apart, which is far more than a machine needs. `tolerance` lets a straight line replace the points that are within that many pixels of it. It's 0 by default, which drops none.

**Try 0.5,** or a sixteenth of the spacing if that's less. At a spacing of 8, that takes a disc 180 pixels across from 7,371 points to 262, and 0.1 takes it to 733.

Whatever the tolerance, each path starts and ends where it did, and keeps enough points that it never crosses or touches a path, leaves the shape or passes a narrow neck. The parts, `rings` and `gates` don't change, so a path may no longer go exactly through a gate's corners. The `slivers` go by the paths that are returned.

A tolerance has these costs and limits:
- A line can come nearer to the edge by as much as the tolerance. Two lines can close up by twice the tolerance, since both may move.
- With covering off, more pixels may be bare. At a third of the spacing, that's 2% of a disc 980 across at a spacing of 2, and 6% of one 180 across at a spacing of 8. A shape with a single ring can lose far more. At a spacing of 8, a disc 16 across becomes a triangle, and is a quarter bare.
- More than a third of the spacing does the same as a third. That's what keeps a line from cutting through a narrow neck.
- The points aren't always the fewest possible, and a larger tolerance may even keep more than a smaller one.

## Cover the bare places
The *regular* rings, which are the ones described above, can leave a bare stripe down the middle of a stroke, and none may fit in the dot of an i. `covering: true` adds rings in those places. It's off by default, and `tmp/demo --covering` shows what it does.

- **Stripes.** A pixel is *missed* if it's in a part that has a path, and its center is more than half a spacing from the edge and more than two thirds of a spacing from every path. Each bare place with a missed pixel gets a ring, which is joined to its part's path. Gates may move or narrow. A tolerance then keeps enough points that no more pixels are missed.
- **Dots.** A *dot* is a group of filled pixels that touches no other, even at a corner, and fits in an upright square two spacings wide. One that would have no path gets one small ring, if a pixel's center is more than half a spacing from its edge. It's then a part like any other.

The regular rings don't change. If there's nothing to cover, the fill is the same as with covering off.

Covering still leaves the slivers that have no missed pixel, such as square corners, narrow necks, thin tips and strokes that are too thin for a ring.

## Limits and times
A fill measures the distance from the edge at 4 samples for each pixel, and at more if the spacing is under 2. `max_samples` defaults to 2^28, which allows a mask of 8,191 by 8,191 pixels.

A page of 2,500 by 3,500 takes about 2 seconds at a spacing of 12, and 5 seconds and 850 MB at a spacing of 2. One that's full of pinholes can take ten times as long, and over twice the memory.

Covering takes about twice the time and memory, or a little over three times as long for a dense grid of strokes. A tolerance usually adds little time. The slowest fills that were measured with one, on large masks with many holes or strokes, took under twice as long as with none.

## What's proved
These are proved for every mask and spacing, with covering on or off. All but the last two describe the paths before a tolerance drops any points.

- Every traced ring is drawn by exactly one path, and only covering adds other rings. The path comes to each of the ring's points once, apart from those that its gates take out.
- A path is a closed line that follows its rings and its gates, and goes nowhere else.
- Two rings share a path exactly when gates join them, and rings that were found to be in different parts never do.
- No ring leaves the shape.
- The two lines through a gate never touch each other or cross a ring.
- Gates never touch, and are at least half the narrower one's width apart. That may be a small fraction of a pixel.
- Adding rings for stripes never adds a path or splits one.
- A tolerance only drops points, never a path's first or last, and 0 drops none. A dropped point is at most the tolerance from the line that replaces it, and at most a third of a spacing.
- A line that replaces points meets no empty pixel, and touches another line only where one ends and the other starts.

`fill` is also proved to fail only for the three reasons given above. `stet prove --list-claims` lists the exact claims.

The proofs rely on three facts that are checked on every call. Each ring starts beside a sample that's deeper than the ring, a gate that covering has to put back still fits, and the lines that a tolerance draws leave no gap in a path.

## What's only tested
**That paths never cross or leave the shape is only partly proved.** The proofs don't say that rings keep off each other and themselves, or that the lines through a gate stay inside. Tests check the whole rule, and these others too:

- The right rings are traced, from exact distances. With no tolerance, paths stay at least 0.42 spacings inside the edge.
- The parts are found correctly, and each one that has a ring is joined into one path.
- No path passes a neck that's no wider than the spacing, with any tolerance. A neck that's a pixel wider is passed, and a straight stroke that's 2 pixels wider is one path.
- A gate takes out less than half of a ring, and less than 1.25 spacings of it.
- The slivers are exactly the bare pixels.
- Covering misses no pixel, adds only the rings that are needed, gives paths to the right dots, and starts from the same rings and gates as a fill without it.
- A tolerance drops many points, and doesn't change the rings or the gates.
- The package works in whole numbers, with at least 2,048 steps to a pixel. The tolerance is converted to those correctly, and the points are converted back without rounding.
- `fill` counts its samples correctly, and never panics or runs forever.
- A tolerance takes at most seven times as long as none, or three times if it's at most half a spacing. On a page of strokes, 0.5 takes at most twice as long, and covering at most four times. A place where gates are hard to fit doesn't make the whole fill slow.

The rules are checked by code that shares nothing with the package, on generated masks of up to 40 pixels a side and on fixed ones of up to 2,500 by 3,500. Exact distances, and which necks and strokes are wide enough, are only tested on small masks. No mask is known that leaves a ring without a gate, so the tests of that start from rings that were made by hand.

## Work on the package
[NOTES.md](NOTES.md) has the rules that a change has to keep, and the finer points. Start reading at src/filling.stet, which runs the stages of a fill in order. `stet test` runs the tests, and `--scripts` adds those on large masks, which take about five minutes.
