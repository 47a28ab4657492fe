// Takes a set of pixels apart, into groups that touch at their sides or corners.

import ./mask { Pixel }

// `is_left` says which pixels are still in the set, row after row. None is before `scanned`.
pub type Groups {
  width: Size,
  height: Size,
  is_left: List<Bool>,
  scanned: Size = 0,
  waiting: Deque<Pixel> = Deque(),
}

pub fn Groups.new(width: Size, height: Size, take is_in_set: List<Bool>) -> Groups {
  Groups { width, height, is_left: is_in_set }
}

// The first pixel that's left, in reading order.
pub fn Groups.first_pixel(edit self) -> Pixel? {
  @scanned += try @is_left[@scanned..].find(true)
  Pixel { x: @scanned % @width, y: @scanned / @width }
}

// Takes out the group that a pixel is in, and visits each of its pixels, working outward from that
// one. It doesn't list them, since a group may be the whole mask.
pub fn Groups.remove(edit self, start: Pixel, visit: fn(Pixel)) {
  @is_left[start.y * @width + start.x] = false
  @waiting.push_back(start)
  while @waiting.pop_front() is some(pixel) {
    visit(pixel)
    for y in max(pixel.y - 1, 0)..min(pixel.y + 2, @height) {
      for x in max(pixel.x - 1, 0)..min(pixel.x + 2, @width) {
        if @is_left[y * @width + x] {
          @is_left[y * @width + x] = false
          @waiting.push_back(Pixel { x, y })
        }
      }
    }
  }
}
