// Remeshes particles, and adds up the totals that show what that cost.
part of smokering

// `Totals { strength, impulse, sum_of_lengths }`: the sum of some particles' strengths, half the
// sum of position × strength, and the sum of the strengths' lengths.
pub type Totals = tally.Totals

// These aren't cases of `Problem`, since a program that matches on that would no longer build. A
// number in a case is the index of the first particle that's at fault.
pub type RemeshProblem = not_finite(Size) | overflow

pub RemeshProblem is Shown {
  fn text(self) -> Text {
    match self {
      :not_finite(index) => Problem.not_finite(index).text()
      :overflow => "a result is too large for a float"
    }
  }
}

// Returns the totals of any particles. Tracers add nothing to them.
pub fn totals_of(particles: [Particle]) -> Totals fails RemeshProblem {
  if particles.find_where(each => not each.is_finite()) is some(index) { fail :not_finite(index) }
  found = tally.totals_of(particles)
  if not found.is_finite() { fail :overflow }
  found
}
