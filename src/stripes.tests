import ./field
import ./figures
import ./shapes

test "an added ring that no gate can reach is left out, and the others are still joined" {
  square = shapes.rectangle(32, 32)
  traced = rings.trace_all(field.measure(square, 2), 4.0)
  (near, far) = (Ring { ..traced[1], is_added: true }, Ring { ..traced[6], is_added: true })

  // The ring that's out of reach may be joined to another that is too.
  added = each([far, near][..], [near, far, Ring { ..traced[7], is_added: true }][..])
  scale = figures.scale_at(2.0)
  outline = joining.join([traced[0]], scale.units_per_spacing())
  joined = with_rings(outline, added, Target.new([], square, scale))
  expect joined.layout.rings == [traced[0], near]
  expect joined.gates.gates.map(gate => (gate.near.ring, gate.far.ring)) == [(1, 0)]
}
