// Evaluates a flow in up to three tries, each closer than the last, until one is accurate enough.
//
// Changing any number here changes the bits of some runs, so that they no longer replay.
part of smokering

// They're few, so that the work stays linear even for velocities that cancel to nothing.
const try_count = 3

type TryNumber = Int where 0 <= it < try_count

const order_6 = Series.new(6)
const order_10 = Series.new(10)
const order_12 = Series.new(12)

// A try's `series`, `opening`, `leaf_size`, `few_pairs` and `is_wary`.
type Settings = (read Series, F64, Size, Size, Bool)

// Far from some rings, the terms that matter start two or three degrees up their series, so a
// smaller opening alone can't make up for a short one. That's why points have their own last try.
table settings_of(accuracy: Accuracy, number: TryNumber, targets: Targets) -> Settings {
  :modest | 0 | _          => (order_6, 0.38, 64, 64, false)
  :modest | 1 | _          => (order_6, 0.38 * 0.7, 64, 64, false)
  :modest | 2 | :particles => (order_6, 0.38 * 0.5, 64, 64, false)
  :modest | 2 | :points(_) => (order_12, 0.25, 256, 1024, true)
  :fine   | 0 | _          => (order_10, 0.3, 160, 512, false)
  :fine   | 1 | _          => (order_10, 0.3 * 0.7, 160, 512, false)
  :fine   | 2 | :particles => (order_10, 0.3 * 0.5, 160, 512, false)
  :fine   | 2 | :points(_) => (order_12, 0.175, 256, 1024, true)
  :finest | 0 | _          => (order_12, 0.25, 256, 1024, false)
  :finest | 1 | _          => (order_12, 0.25 * 0.7, 256, 1024, false)
  :finest | 2 | :particles => (order_12, 0.25 * 0.5, 256, 1024, false)
  :finest | 2 | :points(_) => (order_12, 0.125, 256, 1024, true)
}

fn Accuracy.tuning(self, number: TryNumber, targets: Targets = :particles) -> passes.Tuning {
  (series, opening, leaf_size, few_pairs, is_wary) = settings_of(self, number, targets)
  passes.Tuning { series, opening, leaf_size, few_pairs, is_wary, tolerance: @tolerance }
}

// Returns the rates of the try that was kept, and their estimated error.
fn Solver.rates_of(self, flow: Flow, targets: Targets = :particles) -> (List<Rate>, RelativeError) {
  // However large the flow, rough rates are only kept once the tries have run out.
  claim passes.add_rates.calls.size <= 3
  claim last passes.add_rates returned found
    and (found.roughness <= @accuracy.tolerance / 2.0 or passes.add_rates.calls.size == 3)
  claim last passes.add_rates returned found and result.1 == found.error

  // Points have no second sample, so their whole estimate counts toward another try.
  claim if targets is :points(_) {
    result.1 <= @accuracy.tolerance / 2.0 or passes.add_rates.calls.size == 3
  }

  var totals = passes.blank_totals(targets.count(flow)), found = Findings {}
  for number in 0..try_count {
    if number > 0 { totals.fill(passes.blank_total) }
    found = @make_try(number, flow, edit totals, targets)
    if @is_accurate_enough(found) { break }
  }

  (totals, found.error)
}

// Adds one try's rates to the totals, and returns what its audit found.
fn Solver.make_try(
  self,
  number: TryNumber,
  flow: Flow,
  edit totals: [Rate],
  targets: Targets = :particles,
) -> Findings {
  passes.add_rates(flow, @core, @accuracy.tuning(number, targets), edit totals, targets)
}

// The roughness is only an estimate, so it has to be within half of the tolerance.
fn Solver.is_accurate_enough(self, found: Findings) -> Bool {
  found.roughness <= @accuracy.tolerance / 2.0
}
