// Why a ring stays by samples that have some depth.

part of rings

spec fn is_step_by_depth(from: Spot, to: Spot, field: Field) -> Bool {
  any sample: Sample {
    field.has_depth(sample.x, sample.y)
      and is_by(from, sample.x, sample.y)
      and is_by(to, sample.x, sample.y)
  }
}

spec fn Crossing.is_in(self, field: Field) -> Bool {
  field.has_depth(@x, @y) and @dx.abs() + @dy.abs() == 1
}

// Whether a spot is on the line between the two samples.
spec fn Crossing.has(self, spot: Spot) -> Bool {
  min(@dx, 0) * units_per_cell <= spot.x - @x * units_per_cell <= max(@dx, 0) * units_per_cell
    and min(@dy, 0) * units_per_cell <= spot.y - @y * units_per_cell <= max(@dy, 0) * units_per_cell
}

proof fn either_way_keeps_by_depth(points: [Spot], field: Field) {
  require keeps_by_depth(points, field)

  claim keeps_by_depth(points.reversed(), field)
}
