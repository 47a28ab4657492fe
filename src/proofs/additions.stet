// Why adding rings never costs a path.

part of stripes

// The later rings are the earlier ones and then some added ones. Each earlier loop is still in one
// piece, and there's no loop without an earlier ring.
pub spec fn builds_on(later: Joined, earlier: Joined) -> Bool {
  (count, now, before) = (earlier.layout.rings.size, later.gates.gates, earlier.gates.gates)
  count <= later.layout.rings.size
    and identical(later.layout.rings[..count], earlier.layout.rings)
    and (every id in 0..later.layout.rings.size {
      any other in 0..count { loop_of(now, other) == loop_of(now, id) }
    })
    and every a in 0..count {
      every b in 0..count {
        if loop_of(before, a) == loop_of(before, b) { loop_of(now, a) == loop_of(now, b) }
      }
    }
}

spec fn only_adds(later: [Ring], earlier: [Ring], field: Field) -> Bool {
  identical(rings.regular_among(later), rings.regular_among(earlier))
    and if rings.all_keep_by_depth(earlier, field) { rings.all_keep_by_depth(later, field) }
}

proof fn appending_only_adds(later: [Ring], earlier: [Ring], field: Field) {
  require earlier.size <= later.size, identical(later[..earlier.size], earlier)
  require every ring in later[earlier.size..] {
    ring.is_added and rings.keeps_by_depth(ring.points, field)
  }

  claim only_adds(later, earlier, field)
}

proof fn no_loop_is_new(later: Joined, earlier: Joined) {
  spec (count, now, before) = (earlier.layout.rings.size, later.gates.gates, earlier.gates.gates)

  require count <= later.layout.rings.size,
    identical(later.layout.rings[..count], earlier.layout.rings)
  require gating.join_as_much(now, before)
  require every id in count..later.layout.rings.size { loop_of(now, id) < count }

  claim builds_on(later, earlier)

  prove every id in 0..later.layout.rings.size {
    any other in 0..count { loop_of(now, other) == loop_of(now, id) }
  } by {
    gating.loop_has_its_name(now, id)
  }

  prove every id in 0..count { loop_of(now, loop_of(before, id)) == loop_of(now, id) } by {
    gating.loop_stays_whole(now, before, id)
  }
}
