// Finds which particle or point to blame when a rate comes out too large for a float.
part of smokering

// So many direct sums for each particle and point take about as long as an evaluation.
const most_rechecked = 1024

// Returns the first target whose rate is too large for a float. An expansion's error can be too
// large where the rate isn't, so if any came out so, the suspects first get their direct sums.
fn Solver.find_overflow(
  self,
  particles: [Particle],
  targets: Targets,
  edit rates: [Rate],
) -> Size? {
  claim match result {
    none => rates.all(rate => rate.is_finite())
    some(index) => index < rates.size
  }

  if rates.all(rate => rate.is_finite()) { return none }
  var suspects = List<Size>.filled_by(rates.size, index => index)
  if min(particles.size, rates.size) > most_rechecked {
    suspects.retain(index => not (rates[index] * 2.0).is_finite())
    suspects.truncate(most_rechecked)
  }

  for at, rate in @sum_directly(particles, targets, suspects) { rates[suspects[at]] = rate }
  rates.find_where(rate => not rate.is_finite())
}
