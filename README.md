# onespiral
Fills a shape with one unbroken line, for plotters, sand tables and embroidery machines. It traces rings inward from the edge, and joins them through small gates into a spiral that goes into each lobe, around each hole and back to its start. Parts that are separate, or joined only by a neck narrower than the spacing, get a path each.

Add it to a Stet project with `stet add PATH/TO/THIS/FOLDER local/onespiral`, and then:

```stet
import local/onespiral { Mask }

fn main() {
  // A disc with a hole in it.
  mask = Mask.new(100, 100, (x, y) => 12.0 < F64(x - 50).hypot(F64(y - 50)) < 48.0)
  filled = onespiral.fill(mask, spacing: 4.0)
  for path in filled.paths {
    for at, point in path.points {
      Console.print("{if at == 0 { "move" } else { "draw" }} {point.x} {point.y}")
    }
  }

  Log.line("{filled.slivers.sum(sliver => sliver.pixels.size)} pixels are left uncovered")
}
```

To see a picture, build the demo with `stet build demo/main.stet -o tmp/demo`, and run `tmp/demo > tmp/flower.svg`.

## Calls
| Call | What it does |
|-|-|
| `Mask.new(width, height, (x, y) => …)` | Makes a mask by asking whether each pixel is filled. |
| `Mask.from_pixels(width, height, pixels)` | Makes one from a list of Bools, row after row. It fails if the list is the wrong size. |
| `Mask.from_text(drawing)` | Makes one from lines of text, where spaces and dots are empty. |
| `fill(mask, spacing)` | Returns a `Fill`. It fails if the spacing isn't a finite number above 0, or the work would pass `max_samples`. |

| A Fill has | Which are |
|-|-|
| `paths` | The `points` to draw for each `part`. A path ends where it began, on the part's outermost ring. |
| `slivers` | Groups of filled `pixels` whose centers are more than 0.55 spacings from every path. |
| `rings` | Each ring before it was cut, with its `depth` and the `path` that draws it. |
| `gates` | Each gate's four `corners`, and the two `rings` that it joins. |

Everything is in pixels, with (0, 0) at the mask's top left corner. The spacing may be a fraction. The outermost ring is half a spacing from the edge, and follows the steps of the pixels, so for smooth curves draw the mask large enough that the spacing is 8 or more.

A fill takes 4 samples for each pixel, and more if the spacing is under 2. The optional `max_samples` defaults to 2^28, which allows 8,191 by 8,191 pixels. A mask of 2,500 by 3,500 takes about 2 seconds at a spacing of 12, and 5 seconds and 850 MB at a spacing of 2.

## What's proved
- No two gates share any point of a ring.
- The test for whether two lines touch, which keeps gates off the rings and off each other, never misses a contact. Finding the lines to test is only tested.
- Once the rings are cut at their gates, every piece is followed exactly once, in a closed loop. The cutting, and turning the pieces into points, are only tested.

## What's checked on every call
- All the pieces of a ring end up in the same path, and no two gates lead to the same piece.

## What's only tested
These are tested on generated masks, by checks that share no code with the package:
- The paths are exactly the rings, less their gates' openings, plus the lines through the gates.
- Paths never cross or touch, and stay at least 0.42 spacings inside the edge.
- Gates keep apart by half the width of the narrower one.
- Each part is one path. NOTES.md says what would happen if a ring had no room for a gate.
- The slivers are exactly the uncovered pixels, and the distances from the edge are exact.
