// Reads the velocity at points that the caller chooses.
part of smokering

// These aren't cases of `Problem`, since a program that matches on that would no longer build. Each
// number is the index of the first point that's at fault.
pub type PointProblem = point_not_finite(Size) | point_too_far(Size) | point_overflow(Size)

pub PointProblem is Shown {
  fn text(self) -> Text {
    match self {
      :point_not_finite(index) => "point {index} has a coordinate that isn't finite"
      :point_too_far(index) =>
        "point {index} is more than {max_extent_in_cores} cores from the origin"
      :point_overflow(index) => "the velocity at point {index} is too large for a float"
    }
  }
}

// Returns the velocity that a tracer would have at each point, though not to the bit. Unusable
// particles fail as they do for `rates`, ahead of any point.
pub fn Solver.velocities_at(self, particles: [Particle], points: [Vector]) -> List<Vector>
    fails Problem | PointProblem {
  @velocities_at_with_estimate(particles, points).0
}

// Does what `velocities_at` does, and also returns the estimated error of those velocities.
pub fn Solver.velocities_at_with_estimate(
  self,
  particles: [Particle],
  points: [Vector],
) -> (List<Vector>, Estimate) fails Problem | PointProblem {
  @check(particles)
  if parallel.find_where(points, point => not @is_usable_point(point)) is some(index) {
    if points[index].is_finite() { fail PointProblem.point_too_far(index) }
    fail PointProblem.point_not_finite(index)
  }

  (rates, error) = @rates_of(Flow { particles }, :points(points)) catch :overflow(index) {
    fail PointProblem.point_overflow(index)
  }

  // A total that nothing was added to is minus zero, which adding zero puts right.
  (rates.map(rate => rate.velocity + Vector.zero()), @accuracy.judge(error))
}

// A point may be anywhere that a particle may.
fn Solver.is_usable_point(self, position: Vector) -> Bool {
  @is_usable(Particle { position, strength: Vector.zero() })
}
