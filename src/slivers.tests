test "with no paths, each group of touching pixels is a sliver" {
  slivers = find(Mask.from_text(".#.#\n#..#"), [], 1.0)
  expect slivers.map(sliver => sliver.pixels.map(pixel => (pixel.x, pixel.y)))
    == [[(1, 0), (0, 1)], [(3, 0), (3, 1)]]
}

test "a line covers a band with round ends" {
  square = Mask.new(7, 7, (_, _) => true)
  slivers = find(square, [[Point { x: 1.5, y: 1.5 }, Point { x: 4.5, y: 4.5 }]], 2.0)
  bare = slivers.flat_map(sliver => sliver.pixels)
  expect Mask.new(7, 7, (x, y) => not bare.has(Pixel { x, y })) == Mask.from_text("""
    .#.....
    ###....
    .###...
    ..###..
    ...###.
    ....#..
    .......
    """)
}
