data Block { x: i8, y: i8, width: u8, height: u8 }

fn Block.bounds(self) -> Bounds {
  Bounds { left: @x, top: @y, right: Int(@x) + @width, bottom: Int(@y) + @height }
}

test "whatever overlaps is found" (blocks: List<Block>, wanted: Block) {
  var buckets = Buckets<Int>.new(50)
  for id, block in blocks { buckets.add(block.bounds(), id) }
  found = buckets.near(wanted.bounds())
  for id, block in blocks {
    if block.bounds().overlaps(wanted.bounds()) { expect found.has(id) }
  }
}

test "what's far away isn't looked at" {
  var buckets = Buckets<Int>.new(10)
  buckets.add(Bounds { left: 0, top: 0, right: 5, bottom: 5 }, 1)
  expect buckets.near(Bounds { left: 30, top: 0, right: 35, bottom: 5 }).is_empty()
}
