// The fill that a caller gets, and how it's made from the finished work. It's all in pixels.

part proofs/showing

import ./arrangement { Arrangement }
import ./fitting { Frame }
import ./gates as gating
import ./geometry { Spot }
import ./job { Job }
import ./joining { Joined }
import ./point { Point }
import ./scale { Scale }
import ./slivers { Sliver }
import ./splicing { Spliced }

// A line to draw without lifting the tool. It starts on the outermost of its rings, and its last
// point is the same as its first. Parts are numbered from 0, from the top of the mask down.
pub data ToolPath { part: Size, points: List<Point> }

// A ring as it was traced, before any gate was opened in it. Its last point leads back to its
// first. `depth` is its distance from the edge, and `path` is the index of the path that draws it.
//
// A ring that `is_added` was put there by covering. It runs at its `depth` beside the regular ring
// around it, and goes deeper where it turns aside from another ring or a gate.
pub data Ring { depth: F64, path: Size, points: List<Point>, is_added: Bool = false }

// `rings` has the indexes of the two rings that a gate joins. The first is open from corner 0 on to
// corner 1, and the second from 2 on to 3. The path goes from corner 0 to 3, and from 2 to 1.
pub data Gate { rings: (Size, Size), corners: [Point; 4] }

// A machine only needs the paths. The slivers are what they miss, and the rings and gates show how
// they were made.
pub data Fill { paths: List<ToolPath>, slivers: List<Sliver>, rings: List<Ring>, gates: List<Gate> }

// The fill of a mask that has no room for a ring.
pub fn bare(job: Job) -> Fill {
  Fill { paths: [], slivers: slivers.find(job.mask, [], job.scale.spacing), rings: [], gates: [] }
}

// The lines are the spliced paths, without any points that the tolerance drops.
pub fn drawn(joined: Joined, spliced: Spliced, lines: [List<Spot>], job: Job) -> Fill {
  proved require lines.size == spliced.paths.size

  claim shows(result, joined.layout, joined.gates.gates, spliced, job.scale)
    and shows_lines(result, lines, job.scale)

  (layout, scale) = (joined.layout, job.scale)
  points = lines.map(line => scale.points_at(line))
  Fill {
    slivers: slivers.find(job.mask, points, scale.spacing),
    paths: List.filled_by(points.size, id => ToolPath {
      part: layout.part_of_ring[spliced.first_rings[id]],
      points: points[id],
    }),
    rings: List.filled_by(layout.rings.size, id => Ring {
      depth: layout.rings[id].depth_in_spacings() * scale.spacing,
      path: spliced.path_of_ring[id],
      points: scale.points_at(layout.rings[id].points),
      is_added: layout.rings[id].is_added,
    }),
    gates: joined.gates.gates.map(gate => Gate {
      rings: (gate.near.ring, gate.far.ring),
      corners: corners_of(fitting.frame_of(gate, layout.rings), scale),
    }),
  }
}

fn corners_of(frame: Frame, scale: Scale) -> [Point; 4] {
  [a, b, c, d] = frame.sides
  [scale.point_at(a.from), scale.point_at(b.from), scale.point_at(c.from), scale.point_at(d.from)]
}
