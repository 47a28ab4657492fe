// Adds rings where the paths would miss pixels, and joins them to the rings that are there.

import ./arrangement
import ./field { Field }
import ./fitting { frame_of }
import ./geometry { Segment }
import ./joining { Joined }
import ./missing { Target }
import ./rings { Ring }
import ./splicing

// The traced rings are joined first, just as without covering, and added rings keep clear of those
// gates. So they can't come between two rings that need to be joined. The spacing is in units.
pub fn cover(take traced: List<Ring>, target: Target, field: Field, spacing: Int) -> Joined {
  var joined = joining.join(traced, spacing)
  added = target.rings_to_add(uncut_lines(joined), field)
  if added.is_empty() and target.missed_by(path_lines(joined)).is_empty() { return joined }
  joined = with_rings(joined, added, target, spacing)

  // A gate that moved may have been all that reached some pixels. A ring reaches whatever it was
  // added for, so there are fewer each time.
  loop {
    more = target.rings_to_add(uncut_lines(joined), field)
    if more.is_empty() { return joined }
    next = with_rings(joined, more, target, spacing)
    if next.layout.rings.size == joined.layout.rings.size { return joined }
    joined = next
  }
}

fn path_lines(joined: Joined) -> List<Segment> {
  splicing.splice(joined.layout.rings, joined.gates).paths
    .flat_map(path => List.filled_by(path.size - 1, at => Segment {
      from: path[at],
      to: path[at + 1],
    }))
}

// The whole of each ring, and each gate's bridges.
fn uncut_lines(joined: Joined) -> List<Segment> {
  var lines = joined.layout.rings.flat_map(ring => ring.segments())
  for gate in joined.gates.gates { lines.extend(frame_of(gate, joined.layout.rings).bridges()) }

  lines
}

// Leaves out any added ring that can't be joined to an earlier one, since it would cost a path.
fn with_rings(joined: Joined, take added: List<Ring>, target: Target, spacing: Int) -> Joined {
  earlier = joined.layout.rings
  loop {
    layout = arrangement.arrange(earlier + added, spacing)
    var gates = joining.place_more_gates(layout, spacing, joined.gates.gates, target)
    var kept = List<Ring>()
    for at, ring in added {
      if gates.first_of_loop(earlier.size + at) < earlier.size { kept.push(ring) }
    }

    if kept.size == added.size { return Joined { layout, gates } }
    added = kept
  }
}
