// The four stages of a step, by the classical Runge-Kutta method.
part of smokering

// Returns the weighted mean of a step's four rates, and the largest of their estimated errors.
fn Solver.mean_rates(self, particles: [Particle], pace: Pace) -> (List<Rate>, RelativeError)
    fails Problem {
  start = Flow { particles, pace }
  var (sums, first_error) = @rates_of(start)
  (second, second_error) = @rates_of(@moved(particles, sums, pace.halved()))
  (third, third_error) = @rates_of(@moved(particles, second, pace.halved()))
  last_error = @add_last_stage(start, @moved(particles, third, pace), edit sums)
  sums.parallel_each((index, edit sum) => {
    sum = (sum + (second[index] + third[index]) * 2.0) / 6.0
  })

  (sums, max(max(first_error, second_error), max(third_error, last_error)))
}

// Adds the last stage's rates to `sums`, which holds the first's, and returns their estimated
// error.
//
// That's what `rates_of(last)` gives, but it would need a fourth list of rates, and those lists are
// most of a step's memory. The mean only needs the sum of these two, and a first try is nearly
// always kept. So that try adds straight into the first stage's list.
fn Solver.add_last_stage(self, first: Flow, last: Flow, edit sums: List<Rate>) -> RelativeError {
  found = @make_try(0, last, edit sums)
  if @is_accurate_enough(found) { return found.error }

  // The rough rates can't be taken out of the sums, so both stages are worked out again.
  sums = @rates_of(first).0
  (rates, error) = @rates_of(last)
  sums.parallel_each((index, edit sum) => { sum += rates[index] })
  error
}

// How many particles a thread checks at a time.
const check_size = 1024

// Returns the particles as they'd be after the pace's time at these rates, if they're still usable.
fn Solver.moved(self, particles: [Particle], rates: [Rate], pace: Pace) -> Flow fails Problem {
  require rates.size == particles.size

  flow = Flow { particles, rates, pace }
  are_usable = parallel.filled_by(flow.size().ceil_div(check_size), chunk => {
    for index in chunk * check_size..min((chunk + 1) * check_size, flow.size()) {
      if not @is_usable(flow.at(index)) { return false }
    }

    true
  })

  // An overflow anywhere is reported ahead of a particle that's too far.
  if are_usable.has(false) {
    all = List.filled_by(flow.size(), index => flow.at(index))
    if all.find_where(each => not each.is_finite()) is some(index) { fail :overflow(index) }
    @check(all)
  }

  flow
}
