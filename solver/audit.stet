// Estimates an evaluation's error, by summing the velocities of a sample of its targets directly.
//
// Points are picked by their `truncation`. Particles are picked by a rougher guess, their *hazard*.
// That decides their tries, so it can't change without changing the bits of some runs. So where
// their truncation says that it could have missed something, a second sample is picked by that.
// It can raise the estimate, and never brings another try.
//
// The picks depend only on the flow, and every sum is in a fixed order, so the estimate has the
// same bits on any number of threads. It never goes into a rate.
import parallel
import ./branch { Branch }
import ./delivery { Leaf }
import ./far
import ./flow { Flow }
import ./octree { Cell, Octree }
import ./plan { Interactions }
import ./sample { Sample }
import ./series { Order }
import ./truncation { Truncation }

const sample_size = 32

// A second sample may take a few milliseconds, which covers every particle of a small flow. For a
// large one it has to stay a small part of the work.
fn largest_sample(particle_count: Size) -> Size { max(256, (1 << 22) / particle_count) }

// Velocities here are 4π times the real ones, in the units of the evaluation.
pub type Audit {
  core: F64,
  order: Int,
  tolerance: F64,
  pub readonly is_of_points: Bool,
  truncation: Truncation,
  sample: Sample = Sample.new(sample_size),
  second_sample: Sample,
  // These are sums over all the targets so far.
  squared_speed: F64 = 0.0,
  total_risk: F64 = 0.0,
}

pub fn Audit.new(
  core: F64,
  order: Order,
  tolerance: F64,
  sources: Octree,
  is_of_points: Bool,
) -> Audit {
  Audit {
    core,
    order,
    tolerance,
    is_of_points,
    truncation: Truncation.new(order, core, sources.cells.size),
    second_sample: Sample.new(if is_of_points { 0 } else { largest_sample(sources.order.size) }),
  }
}

// A leaf's risks by its truncation and by its hazards, and its parts of the audit's sums.
data Guesses { risks: List<F64>, hazard_risks: List<F64>, total_risk: F64, squared_speed: F64 }

// Takes in each branch's leaves in turn. `is_far` says which of the sources are on its far lists.
pub fn Audit.add(
  edit self,
  sources: far.Sources,
  is_far: [Bool],
  part: Branch,
  lists: [Interactions],
  leaves: [Leaf],
) {
  @truncation.measure(sources, is_far)
  terms = parallel.filled_by(part.cells.size, index => {
    @truncation.terms_of(part.cells[index], lists[index].far, sources.cells)
  })

  hazards = parallel.filled_by(if @is_of_points { 0 } else { part.cells.size }, index => {
    @hazard_of(part.cells[index], lists[index].far, sources.cells)
  })

  guesses = parallel.map(leaves, leaf => {
    risks = @truncation.risks_of(leaf, part, terms)
    Guesses {
      total_risk: risks.sum(),
      risks,
      hazard_risks: if @is_of_points { [] } else { @risks_of(leaf, part, hazards) },
      squared_speed: leaf.rates.sum(rate => rate.velocity.length_squared()),
    }
  })

  // In the order of their places, so that the size of a branch changes nothing.
  order = List<Size>.filled_by(leaves.size, at => at).sorted_by(at => leaves[at].start)
  for at in order {
    @squared_speed += guesses[at].squared_speed
    @total_risk += guesses[at].total_risk
  }

  // The sums are whole by the last branch, which can then pick just as many as are wanted.
  if part.end == part.cells[0].end and not @is_of_points { @second_sample.shrink(@second_size()) }
  for at in order {
    Guesses { risks, hazard_risks, .. } = guesses[at]
    @sample.offer(leaves[at], if @is_of_points { risks } else { hazard_risks })
    @second_sample.offer(leaves[at], risks)
  }
}

// Up to the largest size, targets that could be a whole tolerance off get about 16 of the picks.
fn Audit.second_size(self) -> Size {
  tolerances = @relative(@total_risk) / @tolerance
  if tolerances <= 0.5 { return 0 }
  (16.0 * tolerances * tolerances).to_int_clamped(sample_size, @second_sample.size)
}

// The risk that a cell's far list brings to a particle is `scale * (1 + ratio^order)`. The ratio is
// its squared distance from the center plus `blur`, over what's `typical` of that sum. The blur is
// the sources' squared spread, since a wide source's error is about the same all over the cell.
data Hazard { scale: F64, blur: F64, typical: F64 }

// An expansion's error is about the speed that it gives, times (spreads / distance)^order.
fn Audit.hazard_of(self, target: Cell, far: [u32], sources: [Cell]) -> Hazard? {
  var scale = 0.0, blur = 0.0
  for index in far {
    source = sources[index]
    inverse = 1.0 / ((target.center - source.center).length_squared() + @core * @core)
    (speed, reach) = (source.weight * inverse, target.spread + source.spread)
    risk = speed * speed * (reach * reach * inverse).powi(@order)
    scale += risk
    blur += risk * source.spread * source.spread
  }

  if scale == 0.0 { return none }
  typical = target.spread * target.spread + blur / scale

  // With very weak sources, the blur can underflow.
  if typical == 0.0 { none } else { Hazard { scale, blur: blur / scale, typical } }
}

// Returns the risk of each of a leaf's particles, from its own far list and its ancestors'.
fn Audit.risks_of(self, leaf: Leaf, part: Branch, hazards: [Hazard?]) -> List<F64> {
  var risks = List.filled(leaf.particles.size, 0.0), index = leaf.index
  loop {
    decreases index

    cell = part.cells[index]
    if hazards[index] is some(hazard) {
      for k, each in leaf.particles {
        ratio = ((each.position - cell.center).length_squared() + hazard.blur) / hazard.typical
        risks[k] += hazard.scale * (1.0 + ratio.powi(@order))
      }
    }

    if index == 0 { return risks }
    index = cell.parent
  }
}

// The velocities' root-mean-square error, as a share of their size. It's never NaN, though it's
// infinite if they're all zero and direct summation's aren't.
pub type RelativeError = F64 where it >= 0.0

// `error` is the estimate, and `roughness` decides whether there's another try.
pub data Findings { error: RelativeError = 0.0, roughness: RelativeError = 0.0 }

// A sample could miss a few points that have nearly all of the error. So it's only believed down to
// this share of the error that their truncation could give.
const least_believed = 1.0 / 6.0

pub fn Audit.findings(self, flow: Flow) -> Findings {
  claim if @is_of_points { result.error <= result.roughness }

  error = @relative(@sample.squared_error(flow, @core))
  if @sample.is_complete() or error > @tolerance { return Findings { error, roughness: error } }
  if @is_of_points {
    Findings { error, roughness: max(error, least_believed * @relative(@total_risk)) }
  } else {
    Findings {
      error: max(error, @relative(@second_sample.squared_error(flow, @core))),
      roughness: error,
    }
  }
}

fn Audit.relative(self, squared_error: F64) -> RelativeError {
  if squared_error == 0.0 { 0.0 } else { (squared_error / @squared_speed).sqrt() }
}
