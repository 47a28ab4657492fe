import ./mask { Mask }

fn groups_in(drawing: Str) -> List<List<(Int, Int)>> {
  mask = Mask.from_text(drawing)
  var groups = Groups.new(mask.width, mask.height, mask.to_pixels())
  var found = List<List<(Int, Int)>>()
  while groups.first_pixel() is some(start) {
    var group = List<(Int, Int)>()
    groups.remove(start, pixel => group.push((pixel.x, pixel.y)))
    found.push(group)
  }

  found
}

test "pixels that touch at a corner are one group, and the end of a row doesn't touch the next" {
  expect groups_in(".#..#\n#.#..\n..#..") == [[(1, 0), (0, 1), (2, 1), (2, 2)], [(4, 0)]]
}

test "an empty set has no groups" { expect groups_in(each("", "..")).is_empty() }
