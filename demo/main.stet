// Fills a flower and prints it as an SVG picture, with a color for each path and the slivers in
// pink. The stem is too thin to pass, so the leaf gets a path of its own. With --covering,
// the bare stripes are drawn too.

import markup
import onespiral { Fill, Mask, Point }

const width = 640
const height = 440
const spacing = 8.0
const colors: List<Text> = ["#23408e", "#1f7a4d", "#b4531a"]

fn is_in_flower(x: F64, y: F64) -> Bool {
  from_center = (x - 220.0).hypot(y - 220.0)
  petal_edge = 160.0 + 48.0 * (5.0 * (y - 220.0).atan2(x - 220.0)).cos()
  is_bloom = 26.0 < from_center < petal_edge
  is_stem = 400.0 < x < 540.0 and (y - 220.0).abs() < 3.0
  is_leaf = (x - 460.0).hypot(y - 200.0) < 150.0 and (x - 630.0).hypot(y - 240.0) < 150.0
  is_bloom or is_stem or is_leaf
}

fn coordinates(points: [Point]) -> Text {
  points.map(point => "{point.x.to_fixed(2)},{point.y.to_fixed(2)}").join(" ")
}

fn picture(filled: Fill) -> Html {
  var shapes = List<Html>()
  for sliver in filled.slivers {
    squares = sliver.pixels.map(pixel => "M{pixel.x} {pixel.y}h1v1h-1z").join("")
    shapes.push("<path fill='#f58fa8' d='{squares}'/>\n")
  }

  for id, path in filled.paths {
    color = colors[id % colors.size]
    shapes.push(
      "<polyline fill='none' stroke='{color}' stroke-width='2' points='{coordinates(path.points)}'/>\n"
    )
  }

  """
    <svg xmlns='http://www.w3.org/2000/svg' viewBox='0 0 {width} {height}' stroke-linejoin='round'>
    <rect width='{width}' height='{height}' fill='#fffdf7'/>
    {shapes}</svg>
    """
}

fn main() -> u8 {
  arguments = Env.args()
  if not arguments.all(argument => argument == "--covering") {
    Log.line("usage: demo [--covering]")
    return 2
  }

  mask = Mask.new(width, height, (x, y) => is_in_flower(F64(x) + 0.5, F64(y) + 0.5))
  filled = onespiral.fill(mask, spacing, covering: not arguments.is_empty())
  Console.print(picture(filled).text())
  0
}
