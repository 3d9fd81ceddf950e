// Remeshes particles, and adds up the totals that show what that cost.
part of smokering

// `Totals { strength, impulse, sum_of_lengths }`: the sum of some particles' strengths, half the
// sum of position × strength, and the sum of the strengths' lengths.
pub type Totals = tally.Totals

// `Dropped { count, totals }`: how many points a remesh dropped, and their totals.
pub type Dropped = cutoff.Dropped

// The farthest that a particle with strength may be from zero on any axis, in spacings.
pub const max_extent_in_spacings = 1e15

// These aren't cases of `Problem`, since a program that matches on that would no longer build. A
// number in a case is the index of the first particle that's at fault.
pub type RemeshProblem =
  | bad_spacing
  | bad_viscosity
  | bad_time
  | bad_cutoff
  | too_much_diffusion
  | not_finite(Size)
  | too_far(Size)
  | overflow

pub RemeshProblem is Shown {
  fn text(self) -> Text {
    match self {
      :bad_spacing => "the spacing must be a finite number above zero"
      :bad_viscosity => "the viscosity must be a finite number, and not negative"
      :bad_time => "the time must be a finite number, and not negative"
      :bad_cutoff => "the cutoff must be from 0 to 1"
      :too_much_diffusion => "viscosity × time / spacing² is over 1/6, so remesh more often"
      :not_finite(index) => Problem.not_finite(index).text()
      :too_far(index) =>
        "particle {index} is more than {max_extent_in_spacings} spacings from the origin"
      :overflow => "a result is too large for a float"
    }
  }
}

// Returns the totals of any particles. Tracers add nothing to them.
pub fn totals_of(particles: [Particle]) -> Totals fails RemeshProblem {
  claim if succeeds {
    result.is_finite() and particles.all(each => each.is_finite())
  }

  claim if fails :not_finite(index) { particles.find_where(each => not each.is_finite()) == index }

  if particles.find_where(each => not each.is_finite()) is some(index) { fail :not_finite(index) }
  found = tally.totals_of(particles)
  if not found.is_finite() { fail :overflow }
  found
}

// Replaces the particles that have strength with new ones, at whole multiples of `spacing`, and
// lets `viscosity` act on them for `time`. Those that are weaker than `cutoff` times the strongest
// are dropped. The tracers come first, as they were, and then the new particles in rising order of
// x, then y, then z.
pub fn remesh(
  edit particles: List<Particle>,
  spacing: F64,
  viscosity: F64 = 0.0,
  time: F64 = 0.0,
  cutoff: F64 = 0.0,
) -> Dropped fails RemeshProblem {
  spec given = old particles
  spec old_tracers = given.filter(each => not has_strength(each))

  claim if fails { identical(particles, given) }

  // Every tracer is kept as it was, and no other particle is one.
  claim if succeeds {
    old_tracers.size <= particles.size and identical(particles[..old_tracers.size], old_tracers)
  }

  claim if succeeds {
    particles[old_tracers.size..].all(each => has_strength(each) and each.is_finite())
  }

  claim if succeeds { result.totals.is_finite() }

  // Nothing unusable gets through, and a particle is only blamed if it's the first unusable one.
  claim if succeeds {
    spacing.is_finite()
      and spacing > 0.0
      and 0.0 <= cutoff <= 1.0
      and viscosity.is_finite()
      and viscosity >= 0.0
      and time.is_finite()
      and time >= 0.0
  }

  claim if succeeds { given.all(each => can_remesh(each, spacing)) }
  claim if fails :not_finite(index) {
    given.find_where(each => not can_remesh(each, spacing)) == index
      and not given[index].is_finite()
  }

  claim if fails :too_far(index) {
    given.find_where(each => not can_remesh(each, spacing)) == index
      and given[index].is_finite()
      and has_strength(given[index])
  }

  if not (0.0 < spacing <= F64.max_value()) { fail :bad_spacing }
  if not (0.0 <= viscosity <= F64.max_value()) { fail :bad_viscosity }
  if not (0.0 <= time <= F64.max_value()) { fail :bad_time }
  if not (0.0 <= cutoff <= 1.0) { fail :bad_cutoff }
  share = diffusion.share_of(viscosity, time, spacing)
  if share > 1.0 / 6.0 { fail :too_much_diffusion }
  if parallel.find_where(particles, each => not can_remesh(each, spacing)) is some(index) {
    fail if particles[index].is_finite() { :too_far(index) } else { :not_finite(index) }
  }

  lattice = Lattice.of(particles, spacing)
  var planes = lattice.spread(particles)
  if share > 0.0 { planes = diffusion.diffuse(planes, share) }
  dropped = drop_weak(lattice, edit planes, cutoff)
  if not dropped.totals.is_finite() { fail :overflow }
  tracers = particles.filter(each => each.is_tracer())
  particles = without_zeros(lattice.particles_of(tracers, planes), tracers.size)
  dropped
}

spec fn has_strength(each: Particle) -> Bool {
  each.strength.x != 0.0 or each.strength.y != 0.0 or each.strength.z != 0.0
}

// In the caller's units a new particle can overflow, or its strength can round to zero, which would
// make it a tracer. The new ones are those from `first` on.
fn without_zeros(take all: List<Particle>, first: Size) -> List<Particle> fails RemeshProblem {
  require first <= all.size

  if parallel.find_where(all[first..], each => not each.is_finite()) is not none { fail :overflow }
  if parallel.find_where(all[first..], each => each.is_tracer()) is none { return all }
  all[..first] + all[first..].filter(each => not each.is_tracer())
}

fn can_remesh(each: Particle, spacing: F64) -> Bool {
  each.is_finite()
    and (each.is_tracer() or each.position.max_abs_component() / spacing <= max_extent_in_spacings)
}
