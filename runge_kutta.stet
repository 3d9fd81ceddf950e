// The four stages of a step, by the classical Runge-Kutta method.
part of smokering

// Returns the weighted mean of a step's four rates, and the largest of their estimated errors. Only
// three lists of them are alive at once, unless the last stage needs another try.
fn Solver.mean_rates(self, particles: [Particle], pace: Pace) -> (List<Rate>, RelativeError)
    fails Problem {
  var (ends, first_error) = @rates_of(Flow { particles, pace })
  (second, second_error) = @rates_of(@moved(particles, ends, pace.halved()))
  (third, third_error) = @rates_of(@moved(particles, second, pace.halved()))
  last = @moved(particles, third, pace)
  found = @add_rates(last, 0, edit ends)
  var last_error = found.error
  if not @is_accurate_enough(found) {
    // The rough rates can't be taken out of the sum, so both of its parts are worked out again.
    ends = @rates_of(Flow { particles, pace }).0
    (fourth, fourth_error) = @rates_of(last)
    ends.parallel_each((index, edit sum) => { sum += fourth[index] })
    last_error = fourth_error
  }

  ends.parallel_each((index, edit sum) => {
    sum = (sum + (second[index] + third[index]) * 2.0) / 6.0
  })

  (ends, max(max(first_error, second_error), max(third_error, last_error)))
}

// How many particles a thread checks at a time.
const check_size = 1024

// Returns the particles as they'd be after the pace's time at these rates, if they're still usable.
fn Solver.moved(self, particles: [Particle], rates: [Rate], pace: Pace) -> Flow fails Problem {
  require rates.size == particles.size

  flow = Flow { particles, rates, pace }
  are_usable = parallel.filled_by(flow.size().ceil_div(check_size), chunk => {
    for index in chunk * check_size..min((chunk + 1) * check_size, flow.size()) {
      if not @is_usable(flow.at(index)) { return false }
    }

    true
  })

  // An overflow anywhere is reported ahead of a particle that's too far.
  if are_usable.has(false) {
    all = List.filled_by(flow.size(), index => flow.at(index))
    if all.find_where(each => not each.is_finite()) is some(index) { fail :overflow(index) }
    @check(all)
  }

  flow
}
