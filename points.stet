// Reads the velocity at points that the caller chooses.
part of smokering

// These aren't cases of `Problem`, since a program that matches on that would no longer build. Each
// number is the index of the first point that's at fault.
pub type PointProblem = point_not_finite(Size) | point_too_far(Size) | point_overflow(Size)

pub PointProblem is Shown {
  fn text(self) -> Text {
    match self {
      :point_not_finite(index) => "point {index} has a coordinate that isn't finite"
      :point_too_far(index) =>
        "point {index} is more than {max_extent_in_cores} cores from the origin"
      :point_overflow(index) => "the velocity at point {index} is too large for a float"
    }
  }
}

// Returns the velocity that a tracer would have at each point, though not to the bit. Unusable
// particles fail as they do for `rates`, ahead of any point.
pub fn Solver.velocities_at(self, particles: [Particle], points: [Vector]) -> List<Vector>
    fails Problem | PointProblem {
  // Each point gets a velocity, and nothing unusable gets through, even with no points.
  claim if succeeds { result.size == points.size }
  claim if succeeds {
    particles.all(each => @is_usable(each)) and points.all(point => @is_usable_point(point))
  }

  // A particle is only blamed if it's the first unusable one, and never for its own rate.
  claim if fails :not_finite(index) {
    @is_first_unusable(particles, index) and not particles[index].is_finite()
  }

  claim if fails :too_far(index) {
    @is_first_unusable(particles, index) and particles[index].is_finite()
  }

  claim never (fails :overflow(_))

  // A point is only blamed if all the particles are usable, and by its place among the points.
  claim if fails :point_not_finite(index) {
    @is_first_fault(particles, points, index) and not points[index].is_finite()
  }

  claim if fails :point_too_far(index) {
    @is_first_fault(particles, points, index) and points[index].is_finite()
  }

  claim if fails :point_overflow(index) {
    index < points.size
      and particles.all(each => @is_usable(each))
      and points.all(point => @is_usable_point(point))
  }

  @velocities_at_with_estimate(particles, points).0
}

// Does what `velocities_at` does, and also returns the estimated error of those velocities.
pub fn Solver.velocities_at_with_estimate(
  self,
  particles: [Particle],
  points: [Vector],
) -> (List<Vector>, Estimate) fails Problem | PointProblem {
  claim if succeeds { result.0.size == points.size }

  // The estimate is the last try's, and it's never over the tolerance without saying so.
  claim if succeeds {
    last passes.add_rates returned found and result.1.error == found.error
  }

  claim if succeeds {
    result.1.is_over_tolerance == (result.1.error > @accuracy.tolerance)
  }

  @check(particles)
  if parallel.find_where(points, point => not @is_usable_point(point)) is some(index) {
    if points[index].is_finite() { fail PointProblem.point_too_far(index) }
    fail PointProblem.point_not_finite(index)
  }

  var (rates, error) = @rates_of(Flow { particles }, :points(points))
  if @find_overflow(particles, :points(points), edit rates) is some(index) {
    fail PointProblem.point_overflow(index)
  }

  // A total that nothing was added to is minus zero, which adding zero puts right.
  (rates.map(rate => rate.velocity + Vector.zero()), @accuracy.judge(error))
}

spec fn Solver.is_first_fault(self, particles: [Particle], points: [Vector], index: Int) -> Bool {
  particles.all(each => @is_usable(each))
    and points.find_where(point => not @is_usable_point(point)) == index
}

// A point may be anywhere that a particle may.
fn Solver.is_usable_point(self, position: Vector) -> Bool {
  @is_usable(Particle { position, strength: Vector.zero() })
}
