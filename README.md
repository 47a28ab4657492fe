# onespiral
Fills a shape with one unbroken line, for plotters, sand tables and embroidery machines. It traces rings inward from the edge, and joins them through small gates into a spiral that goes into each lobe, around each hole and back to its start. Parts that are separate, or joined only by a neck that's no wider than the spacing, get a path each. A dot that's barely wider than the spacing gets none, and is reported as a sliver, unless [covering](#covering) is on.

Add it to a Stet project with `stet add PATH/TO/THIS/FOLDER local/onespiral`, and then:

```stet
import local/onespiral { Mask }

fn main() {
  // A disc with a hole in it.
  mask = Mask.new(100, 100, (x, y) => 12.0 < F64(x - 50).hypot(F64(y - 50)) < 48.0)
  filled = onespiral.fill(mask, spacing: 4.0)
  for path in filled.paths {
    for at, point in path.points {
      Console.print("{if at == 0 { "move" } else { "draw" }} {point.x} {point.y}")
    }
  }

  Log.line("{filled.slivers.sum(sliver => sliver.pixels.size)} pixels are left uncovered")
}
```

To see a picture, build the demo with `stet build demo/main.stet -o tmp/demo`, and run `tmp/demo > tmp/flower.svg`. `tmp/demo --covering` draws the same flower covered.

## Calls
| Call | What it does |
|-|-|
| `Mask.new(width, height, (x, y) => …)` | Makes a mask by asking whether each pixel is filled. |
| `Mask.from_pixels(width, height, pixels)` | Makes one from a list of Bools, row after row. It fails if the list is the wrong size. |
| `Mask.from_text(drawing)` | Makes one from lines of text, where spaces and dots are empty. |
| `fill(mask, spacing)` | Returns a `Fill`. It fails if the spacing isn't a finite number above 0, or the work would pass `max_samples`. |
| `fill(mask, spacing, covering: true)` | Also draws the stripes and dots that would be left bare. It fails in just the same cases. |
| `fill(mask, spacing, tolerance: 0.5)` | Draws with [fewer points](#fewer-points), with covering on or off. It also fails if the tolerance isn't a finite number of 0 or more. |

| A Fill has | Which are |
|-|-|
| `paths` | The `points` to draw for each `part`. A path ends where it began, on the part's outermost ring. |
| `slivers` | Groups of filled `pixels` whose centers are more than 0.55 spacings from every path. |
| `rings` | Each ring before it was cut, with its `depth`, the `path` that draws it, and whether it `is_added` by covering. |
| `gates` | Each gate's four `corners`, and the two `rings` that it joins. |

Everything is in pixels, with (0, 0) at the mask's top left corner. The spacing may be a fraction. The outermost ring is half a spacing from the edge, and follows the steps of the pixels, so for smooth curves draw the mask large enough that the spacing is 8 or more.

**Draw thin strokes at least 2 pixels wider than the spacing.** The steps of the pixels pinch a slanting or curved stroke, so one that's barely wider than the spacing comes out in pieces, with a path for each, or gets no path at all. At a spacing of 8, a slanting stroke that's 9 wide and 440 long can get 13 paths and be nearly two thirds bare, even with covering on. At 9.5 wide it gets one path. But a pixel and a half isn't enough at every spacing: at 14, a stroke that's 15.5 wide can still break up.

A fill takes 4 samples for each pixel, and more if the spacing is under 2. The optional `max_samples` defaults to 2^28, which allows 8,191 by 8,191 pixels. A mask of 2,500 by 3,500 takes about 2 seconds at a spacing of 12, and 5 seconds and 850 MB at a spacing of 2. One that's full of pinholes can take ten times as long, and over twice the memory.

## Covering
The regular rings can leave a bare stripe down the middle of a stroke, and none fits in the dot of an i. Covering draws those places too. It's off by default.

A pixel is *missed* if it's in a part that has a path, and its center is more than half a spacing from the edge and more than two thirds of a spacing from every path. With covering on:
- A ring is added around each bare place that has a missed pixel, and joined to its part's path by a gate. It stays at least a third of a spacing from the regular rings, which don't change.
- A gate may move or narrow, to make room or because its own opening would leave a pixel missed.
- A *dot* is a group of filled pixels that touches no other, even at a corner, and fits in an upright square two spacings wide. One that would have no path gets one small added ring, if a pixel's center is more than half a spacing from its edge. It's then a part, in order from the top like the rest.
- If no pixel is missed and no dot needs a ring, the fill is the same as with covering off.

**An added ring's `depth`** is its distance from the edge where it runs beside the regular ring around it. That's 0.55 spacings deeper than that ring, so 1.05 spacings, or 2.05, and so on. It goes deeper where it turns aside from another ring or a gate, so its depth is the least that it keeps, to within the sampling. A dot's ring is half a spacing deep, like any outline.

**These stay bare,** and are reported as slivers:
- Slivers that have no missed pixel, such as those in square corners and beside gates.
- Narrow necks, strokes that are too thin for a ring, and tips that are within half a spacing of the edge.
- Specks that aren't dots. If a dot is deep enough in two separate places, only one gets a ring.
- A place where no gate fits, since its ring would cost another path. No mask is known to cause that.

Covering takes about twice the time and memory. A page of 2,500 by 3,500 that's full of strokes 34 wide, at a spacing of 12, takes about twice as long, or a little over three times if the strokes make a dense grid.

## Fewer points
On curves and slants, a path's points are less than half a pixel apart, which is far more than a machine needs. `tolerance` is a distance in pixels, within which points may be dropped. It's 0 by default, which drops none.

**Try 0.5,** or a sixteenth of the spacing if that's less. At a spacing of 8, it takes a disc 180 pixels across from 7,371 points to 262, and 0.1 takes it to 733.

- Each path keeps some of its points, in order, and starts and ends where it did. A dropped point is at most the tolerance from the straight stroke between the kept points before and after it.
- The parts, `rings` and `gates` are the same as with a tolerance of 0, so a path may no longer pass exactly through a gate's corners. The `slivers` go by the paths that are returned.
- Whatever the tolerance, paths never cross, touch, leave the shape or pass a neck that's no wider than the spacing, and with covering on they miss no more pixels. The points that this takes are kept.
- A line can come nearer to the edge by as much as the tolerance. Two lines can close up by twice the tolerance, since both may move.
- With covering off, a tolerance can leave more pixels bare. At a third of the spacing or more, that's 2% of a disc 980 across at a spacing of 2, and 6% of one 180 across at a spacing of 8. A shape with a single ring can lose far more of its cover: at a spacing of 8, a disc 16 across becomes a triangle, and is a quarter bare.
- A tolerance of more than a third of the spacing does the same as a third. That's what keeps a stroke from cutting through a narrow neck.
- The points aren't always the fewest possible, and a larger tolerance may even keep more than a smaller one.

Whatever the tolerance, a fill usually takes about as long as with none, with covering on or off. The slowest that were measured took under twice as long. Those were large masks with many holes or strokes, where hundreds of thousands of points are kept.

## What's proved
These hold for every fill that's returned, whatever the mask and the spacing, with covering on or off. They cover added rings and their gates too. All but the last two rows describe the paths before a tolerance drops any points.

That paths never cross or leave the shape is only partly proved. The table says which parts, and the whole rule is tested.

| Rule | Where the proof stops |
|-|-|
| Every ring is drawn by exactly one path, and that's the one that its `path` names. The path comes to each point of the ring once, apart from those that its gates take out. | That the right rings were traced is only tested, and so is that a gate takes out only a little of each. |
| A path is a closed line that follows its rings and goes through their gates, and goes nowhere else. A point is only left out of it where the line runs straight through that point. | |
| Two rings share a path exactly when gates join them, and rings that were found to be in different parts never do. | Finding the parts, and joining up all of each one, are only tested. |
| The regular rings have just the points that were traced, and only covering adds others. | That they're the same rings as with covering off, at the same depths, is only tested. |
| Covering a stripe never costs a path. The other rings are joined first, and those that share a path then still do at the end. Each ring that's added for a stripe is in one of their paths. | That this first joining is the same as with covering off is only tested, and so is which dots get paths. |
| No ring leaves the filled region. | That the lines through a gate don't is only tested, and so is how far from the edge they all stay. |
| The two lines through a gate never touch each other. They cross no ring, and touch only the segments that they start and end on. | That rings don't cross each other or themselves is only tested. |
| Gates never touch. All four sides of one are at least half the narrower gate's width from all four sides of any other. | A gate has no least width, so that may be a small fraction of a pixel. |
| A tolerance of 0 drops no point. With any other, each path keeps some of its points in order, including its first and last, and gains none. A dropped point is at most the tolerance from the stroke that replaces it, and at most a third of a spacing. | That many are dropped is only tested. So is turning the tolerance into whole coordinates, and that the rings and gates are the same as with a tolerance of 0. |
| A stroke that replaces points meets no empty pixel, even at its edge. It touches another stroke, of any path, only where one ends and the other starts. | That it passes no narrow neck is only tested, and so is that no pixel is missed with covering on. |

The proofs are about whole coordinates, which are at least 2,048 to a pixel, and show that the fill's points are those times one scale. That this is the right scale, and rounds nothing, is only tested. `fill` is proved to fail only for a bad spacing, a bad tolerance or too many samples. That it counts the samples correctly is only tested, and so is that it never panics or runs forever.

The code that decides whether two lines touch or keep clear is proved exact, so it neither misses a contact nor makes one up. The search for nearby lines and gates is proved to miss none.

`stet prove --list-claims` lists the claims. Those on `fill` are defined in src/proofs/fill.stet.

## What's checked on every call
- Each ring starts at a sample that's deeper than the ring. The proof that rings stay inside relies on this.
- With covering on, a gate that has to be put back where it was still fits. The proof that covering costs no path relies on this.

## What's only tested
These are tested by checks that share no code with the package. They run on generated masks of up to 40 pixels a side, and on fixed ones of up to 2,500 by 3,500 pixels, or with over 20,000 rings, or 10,000 with covering on.
- Every regular ring that's due is traced, and no other. What's due is worked out from the mask. Only a speck may be missing, which the check takes to be an area less than half a spacing across.
- Paths never cross or touch. With no tolerance, they stay at least 0.42 spacings inside the edge.
- Each part that's more than a speck is one path, and they come in order from the top.
- A gate takes out less than half of a ring, and less than 1.25 spacings of it.
- The slivers are exactly the uncovered pixels, in connected groups.
- With covering on, no pixel is missed. Each added ring goes around a pixel that the regular rings don't reach, and stays a third of a spacing from them. Just the dots that are due a path get one, and if there's nothing to cover, the fill is the same.
- With a tolerance, the parts, rings and gates don't change, the slivers are still exact, no path passes a neck that's no wider than the spacing, and covering still misses no pixel. The tolerances range from the least above 0 to the greatest that's finite.

These are tested on small masks alone:
- The distances from the edge are exact.
- Two rooms share a path if the neck between them is a pixel wider than the spacing, and don't if it's no wider, whether it's level, slanting, bent or between two corners.
- A straight stroke that's 2 pixels wider than the spacing is one path, at any angle.
- Small rings that compete for room are all joined.
- If no gate fits, the part gets another path, and still nothing crosses. No mask is known to cause that, so these tests start from rings that were made or picked by hand.
- Gates make room for an added ring, and one that no gate reaches is left out. These start from such rings too.

Scripts also check that a place where gates are hard to fit doesn't make the whole fill slow, that covering a page of strokes takes at most four times as long as not covering it, and that a tolerance of 0.5 at most doubles the time for a page of slanting strokes. On full pages, a large disc and generated shapes, they check that a tolerance takes at most seven times as long as none, or three times if it's at most half a spacing.
