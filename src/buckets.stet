// Finds things by where they are, without looking at those that are far away.

import ./geometry { Bounds }

pub type Buckets<T: Plain + Equal> { side: Int, squares: Map<(Int, Int), List<T>> } where side > 0

pub fn Buckets.new(side: Int) -> Buckets<T> {
  require side > 0

  Buckets { side, squares: Map() }
}

// Whether an item is listed in every square that the bounds reach.
pub spec fn Buckets.holds(self, bounds: Bounds, item: T) -> Bool {
  every row in bounds.top.floor_div(@side)..=bounds.bottom.floor_div(@side) {
    every column in bounds.left.floor_div(@side)..=bounds.right.floor_div(@side) {
      @lists(column, row, item)
    }
  }
}

spec fn Buckets.lists(self, column: Int, row: Int, item: T) -> Bool {
  @squares.get((column, row)) is some(items) and items.has(item)
}

pub fn Buckets.add(edit self, bounds: Bounds, item: T) {
  claim @holds(bounds, item)
  claim every other: T {
    every other_bounds: Bounds {
      if (old self).holds(other_bounds, other) { @holds(other_bounds, other) }
    }
  }

  (left, right) = (bounds.left.floor_div(@side), bounds.right.floor_div(@side))
  (top, bottom) = (bounds.top.floor_div(@side), bounds.bottom.floor_div(@side))
  for row in top..bottom + 1 {
    invariant @keeps_all_of(old self)
    invariant every y in top..row {
      every x in left..=right { @lists(x, y, item) }
    }

    for column in left..right + 1 {
      invariant @keeps_all_of(old self)
      invariant every y in top..row {
        every x in left..=right { @lists(x, y, item) }
      }

      invariant every x in left..column { @lists(x, row, item) }

      @squares.get_or_insert((column, row), []).push(item)
    }
  }
}

spec fn Buckets.keeps_all_of(self, earlier: Buckets<T>) -> Bool {
  @side == earlier.side and every square, items in earlier.squares {
    @squares.get(square) is some(now)
      and items.size <= now.size
      and every at, item in items { identical(now[at], item) }
  }
}

// Returns every item whose bounds overlap these, perhaps more than once, and some others nearby.
pub fn Buckets.near(self, bounds: Bounds) -> List<T> {
  claim every item: T {
    every held: Bounds {
      if @holds(held, item) and held.shares_a_point_with(bounds) { result.has(item) }
    }
  }

  (left, right) = (bounds.left.floor_div(@side), bounds.right.floor_div(@side))
  (top, bottom) = (bounds.top.floor_div(@side), bounds.bottom.floor_div(@side))
  var found = List<T>()
  for row in top..bottom + 1 {
    for column in left..right + 1 {
      invariant every y in top..row {
        every x in left..=right { @is_among(x, y, found) }
      }

      invariant every x in left..column { @is_among(x, row, found) }

      if @squares.get((column, row)) is some(items) { found.extend(items) }
    }
  }

  // The top left corner of an overlap is in a square that was read.
  prove every item: T {
    every held: Bounds {
      if @holds(held, item) and held.shares_a_point_with(bounds) { found.has(item) }
    }
  } by {
    square_is_in_both(held.left, held.right, bounds.left, bounds.right, @side)
    square_is_in_both(held.top, held.bottom, bounds.top, bounds.bottom, @side)
  }

  found
}

spec fn Buckets.is_among(self, column: Int, row: Int, found: [T]) -> Bool {
  every item: T {
    if @lists(column, row, item) { found.has(item) }
  }
}

proof fn square_is_in_both(low: Int, high: Int, other_low: Int, other_high: Int, side: Int) {
  require side > 0, max(low, other_low) <= min(high, other_high)

  spec square = max(low, other_low).floor_div(side)

  claim low.floor_div(side) <= square <= high.floor_div(side)
  claim other_low.floor_div(side) <= square <= other_high.floor_div(side)
}
