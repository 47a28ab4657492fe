// Finds things by where they are, without looking at those that are far away.

import ./geometry { Bounds }

pub type Buckets<T: Plain> { side: Int, squares: Map<(Int, Int), List<T>> } where side > 0

pub fn Buckets.new(side: Int) -> Buckets<T> {
  require side > 0

  Buckets { side, squares: Map() }
}

pub fn Buckets.add(edit self, bounds: Bounds, item: T) {
  for row in bounds.top.floor_div(@side)..=bounds.bottom.floor_div(@side) {
    for column in bounds.left.floor_div(@side)..=bounds.right.floor_div(@side) {
      @squares.get_or_insert((column, row), []).push(item)
    }
  }
}

// Visits every item whose bounds overlap these, perhaps more than once, and some others nearby.
pub fn Buckets.each_near(self, bounds: Bounds, visit: fn(T)) {
  _ = @any_near(bounds, item => {
    visit(item)
    false
  })
}

// Tries the items that `each_near` would visit, until one matches.
pub fn Buckets.any_near(self, bounds: Bounds, matches: fn(T) -> Bool) -> Bool {
  for row in bounds.top.floor_div(@side)..=bounds.bottom.floor_div(@side) {
    for column in bounds.left.floor_div(@side)..=bounds.right.floor_div(@side) {
      if @squares.get((column, row)) is some(items) and items.any(matches) { return true }
    }
  }

  false
}
