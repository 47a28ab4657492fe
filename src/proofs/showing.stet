// What it means for a fill, which is in pixels, to show work that was done in whole units.

part of report

// The fill has just these rings and gates, and a path for each of these, in the same order.
pub spec fn shows(
  filled: Fill,
  layout: Arrangement,
  gates: [gating.Gate],
  spliced: Spliced,
  scale: Scale,
) -> Bool {
  filled.rings.size == layout.rings.size
    and filled.gates.size == gates.size
    and filled.paths.size == spliced.paths.size
    and (every id, ring in filled.rings {
      spliced.path_of_ring.get(id) == ring.path
        and ring.is_added == layout.rings[id].is_added
        and are_in_pixels(ring.points, layout.rings[id].points, scale)
    })
    and (every id, path in filled.paths {
      spliced.first_rings.get(id) is some(first) and layout.part_of_ring.get(first) == path.part
    })
    and every id, gate in filled.gates {
      gate.rings == (gates[id].near.ring, gates[id].far.ring)
        and every at, side in fitting.frame_of(gates[id], layout.rings).sides {
          is_in_pixels(gate.corners[at], side.from, scale)
        }
    }
}

pub spec fn shows_lines(filled: Fill, lines: [List<Spot>], scale: Scale) -> Bool {
  filled.paths.size == lines.size
    and every id, path in filled.paths { are_in_pixels(path.points, lines[id], scale) }
}

spec fn are_in_pixels(points: [Point], spots: [Spot], scale: Scale) -> Bool {
  points.size == spots.size and every at, point in points { is_in_pixels(point, spots[at], scale) }
}

spec fn is_in_pixels(point: Point, spot: Spot, scale: Scale) -> Bool {
  identical(point.x, F64(spot.x) * scale.pixels_per_unit())
    and identical(point.y, F64(spot.y) * scale.pixels_per_unit())
}
