// Evaluates a flow in up to three tries, each closer than the last, until one is accurate enough.
part of smokering

// Changing any of these changes the bits of every run, so that old runs no longer replay.
fn Accuracy.tuning(self) -> passes.Tuning {
  (order, opening, leaf_size, few_pairs) = match self {
    :modest => (6, 0.38, 64, 64)
    :fine => (10, 0.3, 160, 512)
    :finest => (12, 0.25, 256, 1024)
  }

  passes.Tuning { series: Series.new(order), opening, leaf_size, few_pairs, tolerance: @tolerance }
}

// A reading's last try. Far from some rings, the terms that matter start two or three degrees up
// their series, so a smaller opening alone can't make up for a short one.
fn Accuracy.closest_tuning(self) -> passes.Tuning {
  opening = match self {
    :modest => 0.25
    :fine => 0.175
    :finest => 0.125
  }

  passes.Tuning { ..Accuracy.finest.tuning(), opening, is_wary: true, tolerance: @tolerance }
}

// The shares of its opening that an evaluation tries in turn, until it's accurate enough. They're
// few, so that the work stays linear even for velocities that cancel to nothing. Points get the
// `closest_tuning` in place of the last.
const tries = [1.0, 0.7, 0.5]

// Returns the rates of the try that was kept, and their estimated error.
fn Solver.rates_of(self, flow: Flow, targets: Targets = :particles) -> (List<Rate>, RelativeError) {
  // However large the flow, rough rates are only kept once the tries have run out.
  claim passes.add_rates.calls.size <= 3
  claim last passes.add_rates returned found
    and (found.roughness <= @accuracy.tolerance / 2.0 or passes.add_rates.calls.size == 3)
  claim last passes.add_rates returned found and result.1 == found.error

  // Points have no second sample, so their whole estimate counts toward another try.
  claim if targets is :points(_) {
    result.1 <= @accuracy.tolerance / 2.0 or passes.add_rates.calls.size == 3
  }

  var totals = passes.blank_totals(targets.count(flow)), found = Findings {}
  for number in 0..tries.size {
    if number > 0 { totals.fill(passes.blank_total) }
    found = @add_rates(flow, number, edit totals, targets)
    if @is_accurate_enough(found) { break }
  }

  (totals, found.error)
}

// The roughness is only an estimate, so it has to be within half of the tolerance.
fn Solver.is_accurate_enough(self, found: Findings) -> Bool {
  found.roughness <= @accuracy.tolerance / 2.0
}

// Makes one try, counting from 0, and returns what its audit found.
fn Solver.add_rates(
  self,
  flow: Flow,
  number: Size,
  edit totals: [Rate],
  targets: Targets = :particles,
) -> Findings {
  if targets is :points(_) and number == tries.size - 1 {
    passes.add_rates(flow, @core, @accuracy.closest_tuning(), edit totals, targets: targets)
  } else {
    passes.add_rates(flow, @core, @tuning, edit totals, tries[number], targets)
  }
}
