// Computes the motion of smoothed vortex particles by the fast multipole method, on all cores, with
// results that are the same bit for bit on any number of them.
//
//     solver = smokering.Solver.new(core: 0.1)
//     rates = solver.rates(particles)
//     solver.step(edit particles, 0.01)

pub module

must terminate

part overflow, points, remesh, ring, runge_kutta, tries

import math { tau }
import parallel
import vectors { Vec2, vec2 }
import ./solver/audit { Findings, RelativeError }
import ./solver/cutoff { drop_weak }
import ./solver/diffusion
import ./solver/direct
import ./solver/flow { Flow }
import ./solver/lattice { Lattice }
import ./solver/near
import ./solver/particle
import ./solver/passes
import ./solver/series { Series }
import ./solver/tally
import ./solver/targets { Targets }
import ./solver/units { Pace }

// This is `vectors.Vec3<F64>`, which `vectors.vec3(x, y, z)` makes.
pub type Vector = particle.Vector

// `Particle { position, strength }`. The strength is vorticity times volume.
pub type Particle = particle.Particle

// `Rate { velocity, stretching }`: how fast a particle's position and its strength are changing.
pub type Rate = particle.Rate

// The tolerance limits the root-mean-square error of the velocities, against direct summation, as
// a share of their root-mean-square size. Each evaluation estimates that error, and is done again
// more closely if it has to be. It isn't a proved bound, and README.md names the kinds of flow that
// can miss it.
pub table Accuracy | tolerance: F64 {
  modest           | 1e-2
  fine             | 1e-4
  finest           | 1e-6
}

// The error of the velocities that a call gave or stepped with, measured as the tolerance is. It
// comes from a sample, so it can be too low.
pub data Estimate { error: F64, is_over_tolerance: Bool }

fn Accuracy.judge(self, error: RelativeError) -> Estimate {
  Estimate { error, is_over_tolerance: error > @tolerance }
}

// The farthest that a coordinate may be from zero, in cores. Around there, one float is a core away
// from the next. Far beyond it, an expansion's terms would silently underflow.
pub const max_extent_in_cores = 1e16

// In units that make the core between a half and one, a coordinate within that limit is one that
// the near field accepts. The prover can't follow cores beyond these, so a test tries every
// exponent.
pub proof fn extent_is_in_reach(coordinate: F64, core: F64, scale: F64) {
  require 1e-12 <= core <= 1e12, 1e-13 <= scale <= 1e13, 0.5 <= core * scale <= 1.0
  require coordinate.abs() <= 1e30, coordinate.abs() / core <= max_extent_in_cores
  claim (coordinate * scale).abs() <= near.max_length
}

// A number in a case is the index of the first particle that's at fault.
pub type Problem =
  | bad_core
  | bad_ring
  | bad_time_step
  | not_finite(Size)
  | too_far(Size)
  | overflow(Size)

pub Problem is Shown {
  fn text(self) -> Text {
    match self {
      :bad_core => "the core must be a finite number above zero"
      :bad_ring =>
        "a ring needs finite numbers, an axis, and a thickness from zero up to its radius"
      :bad_time_step => "the time step must be a finite number"
      :not_finite(index) => "particle {index} has a position or a strength that isn't finite"
      :too_far(index) => "particle {index} is more than {max_extent_in_cores} cores from the origin"
      :overflow(index) => "the result for particle {index} is too large for a float"
    }
  }
}

// Holds no state of a run, so one solver can serve any number of them.
pub type Solver { pub readonly core: F64, pub readonly accuracy: Accuracy }

// `core` is the radius over which every particle is smoothed. To stand for a smooth flow, particles
// should be no more than about a core apart.
pub fn Solver.new(core: F64, accuracy: Accuracy = :modest) -> Solver fails Problem {
  if not (F64.smallest_normal() <= core <= F64.max_value()) { fail :bad_core }
  Solver { core, accuracy }
}

// Returns each particle's rate. A particle with no strength is a tracer, which reads the velocity
// at its position and moves nothing.
pub fn Solver.rates(self, particles: [Particle]) -> List<Rate> fails Problem {
  // An unusable particle is always refused, and a usable one is never blamed for being unusable.
  claim if succeeds {
    result.size == particles.size and particles.all(each => @is_usable(each))
  }

  claim if fails :not_finite(index) {
    @is_first_unusable(particles, index) and not particles[index].is_finite()
  }

  claim if fails :too_far(index) {
    @is_first_unusable(particles, index) and particles[index].is_finite()
  }

  @rates_with_estimate(particles).0
}

// Does what `rates` does, and also returns the estimated error of the velocities.
pub fn Solver.rates_with_estimate(self, particles: [Particle]) -> (List<Rate>, Estimate)
    fails Problem {
  claim if succeeds {
    result.0.size == particles.size and result.0.all(rate => rate.is_finite())
  }

  // The estimate is the last try's, and it's never over the tolerance without saying so.
  claim if succeeds {
    last passes.add_rates returned found and result.1.error == found.error
  }

  claim if succeeds {
    result.1.is_over_tolerance == (result.1.error > @accuracy.tolerance)
  }

  @check(particles)
  var (rates, error) = @rates_of(Flow { particles })
  if @find_overflow(particles, :particles, edit rates) is some(index) { fail :overflow(index) }
  (rates, @accuracy.judge(error))
}

spec fn Solver.is_first_unusable(self, particles: [Particle], index: Int) -> Bool {
  particles.find_where(each => not @is_usable(each)) == index
}

// Returns the rates of the particles at `indexes` by direct summation, to check the error on your
// own flow. Each one takes a pass over all of the particles.
pub fn Solver.direct_rates(self, particles: [Particle], indexes: [Size]) -> List<Rate>
    fails Problem {
  require indexes.all(index => index < particles.size)

  @check(particles)
  found = @sum_directly(particles, :particles, indexes)
  if found.find_where(rate => not rate.is_finite()) is some(at) { fail :overflow(indexes[at]) }
  found
}

fn Solver.sum_directly(
  self,
  particles: [Particle],
  targets: Targets,
  indexes: [Size],
) -> List<Rate> {
  own_units = Flow { particles }.own_units(@core)
  flow = Flow { particles }.in_units(own_units)
  converted = List.filled_by(flow.size(), index => flow.at(index))
  parallel.map(indexes, index => own_units.restore(match targets {
    :particles => direct.rate_of(converted, index, own_units.core)
    :points(points) => direct.rate_at(converted, points[index] * flow.length_scale, own_units.core)
  }))
}

// Moves the particles on by one step of the classical Runge-Kutta method, which takes four
// evaluations. A negative step goes back in time.
pub fn Solver.step(self, edit particles: [Particle], time_step: F64) fails Problem {
  // A flow that blows up keeps the state before that step, and never gets a NaN or an infinity.
  claim if fails { identical(particles, old particles) }
  claim if succeeds { particles.all(each => each.is_finite()) }

  _ = @step_with_estimate(edit particles, time_step)
}

// Does what `step` does, and returns the largest estimated error of its four evaluations.
pub fn Solver.step_with_estimate(self, edit particles: [Particle], time_step: F64) -> Estimate
    fails Problem {
  claim if fails { identical(particles, old particles) }
  claim if succeeds { particles.all(each => each.is_finite()) }

  // No evaluation that went into the step is rougher than it says.
  claim if succeeds {
    every Solver.rates_of(_) returned kept { kept.1 <= result.error }
  }

  claim if succeeds {
    last passes.add_rates returned found and found.error <= result.error
  }

  claim if succeeds {
    result.is_over_tolerance == (result.error > @accuracy.tolerance)
  }

  if not time_step.is_finite() { fail :bad_time_step }
  @check(particles)
  pace = Pace.new(Flow { particles }.own_units(@core), time_step)
  (mean, error) = @mean_rates(particles, pace)
  next = @moved(particles, mean, pace)
  found = parallel.filled_by(particles.size, index => next.at(index))
  @check(found)
  particles.copy_from(found)
  @accuracy.judge(error)
}

fn Solver.check(self, particles: [Particle]) fails Problem {
  claim if succeeds { particles.all(each => each.is_finite()) }

  if parallel.find_where(particles, each => not @is_usable(each)) is some(index) {
    fail if particles[index].is_finite() { :too_far(index) } else { :not_finite(index) }
  }
}

inline fn Solver.is_usable(self, each: Particle) -> Bool {
  each.is_finite() and each.position.max_abs_component() / @core <= max_extent_in_cores
}

// Returns a hash of every bit of the particles, in order, to tell whether two runs are the same.
// It's for catching accidents, and not forgeries.
pub fn fingerprint(particles: [Particle]) -> u64 {
  var hash = u64(particles.size)
  for each in particles {
    for vector in [each.position, each.strength] {
      for number in [vector.x, vector.y, vector.z] {
        // Each of these steps can be undone, so a change to any one number changes the hash.
        hash = (hash ^ number.bits()) *% 0x9e37_79b9_7f4a_7c15
        hash ^= hash >> 29
      }
    }
  }

  hash
}
