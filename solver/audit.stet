// Estimates an evaluation's error, by summing the velocities of a sample of its targets directly.
//
// Points are picked by their `truncation`. Particles are picked by a rougher guess, their *hazard*.
// That decides their tries, so it can't change without changing the bits of some runs.
//
// The picks depend only on the flow, and every sum is in a fixed order, so the estimate has the
// same bits on any number of threads. It never goes into a rate.
import parallel
import ./branch { Branch }
import ./delivery { Leaf }
import ./far
import ./octree { Cell }
import ./particle { Flow }
import ./plan { Interactions }
import ./sample { Sample }
import ./series { Order }
import ./truncation { Truncation }

const sample_size = 32

// Velocities here are 4π times the real ones, in the units of the evaluation.
pub type Audit {
  core: F64,
  order: Int,
  is_of_points: Bool,
  truncation: Truncation,
  sample: Sample = Sample.new(sample_size),
  // These are sums over all the targets so far.
  squared_speed: F64 = 0.0,
  total_risk: F64 = 0.0,
}

pub fn Audit.new(core: F64, order: Order, source_count: Size, is_of_points: Bool) -> Audit {
  Audit { core, order, is_of_points, truncation: Truncation.new(order, core, source_count) }
}

// Takes in a branch's leaves. `is_far` says which of the sources are on its far lists.
pub fn Audit.add(
  edit self,
  sources: far.Sources,
  is_far: [Bool],
  part: Branch,
  lists: [Interactions],
  leaves: [Leaf],
) {
  @truncation.measure(sources, is_far)
  terms = parallel.filled_by(part.cells.size, index => {
    @truncation.terms_of(part.cells[index], lists[index].far, sources.cells)
  })

  hazards = parallel.filled_by(if @is_of_points { 0 } else { part.cells.size }, index => {
    @hazard_of(part.cells[index], lists[index].far, sources.cells)
  })

  found = parallel.map(leaves, leaf => {
    risks = if @is_of_points {
      @truncation.risks_of(leaf, part, terms)
    } else {
      @risks_of(leaf, part, hazards)
    }

    (leaf.rates.sum(rate => rate.velocity.length_squared()), risks.sum(), risks)
  })

  // In the order of their places, so that the size of a branch changes nothing.
  for at in List<Size>.filled_by(leaves.size, at => at).sorted_by(at => leaves[at].start) {
    (squared_speed, total_risk, risks) = found[at]
    @squared_speed += squared_speed
    @total_risk += total_risk
    @sample.offer(leaves[at], risks)
  }
}

// The risk that a cell's far list brings to a particle is `scale * (1 + ratio^order)`. The ratio is
// its squared distance from the center plus `blur`, over what's `typical` of that sum. The blur is
// the sources' squared spread, since a wide source's error is about the same all over the cell.
data Hazard { scale: F64, blur: F64, typical: F64 }

// An expansion's error is about the speed that it gives, times (spreads / distance)^order.
fn Audit.hazard_of(self, target: Cell, far: [u32], sources: [Cell]) -> Hazard? {
  var scale = 0.0, blur = 0.0
  for index in far {
    source = sources[index]
    inverse = 1.0 / ((target.center - source.center).length_squared() + @core * @core)
    (speed, reach) = (source.weight * inverse, target.spread + source.spread)
    risk = speed * speed * (reach * reach * inverse).powi(@order)
    scale += risk
    blur += risk * source.spread * source.spread
  }

  if scale == 0.0 { return none }
  typical = target.spread * target.spread + blur / scale

  // With very weak sources, the blur can underflow.
  if typical == 0.0 { none } else { Hazard { scale, blur: blur / scale, typical } }
}

// Returns the risk of each of a leaf's particles, from its own far list and its ancestors'.
fn Audit.risks_of(self, leaf: Leaf, part: Branch, hazards: [Hazard?]) -> List<F64> {
  var risks = List.filled(leaf.particles.size, 0.0), index = leaf.index
  loop {
    decreases index

    cell = part.cells[index]
    if hazards[index] is some(hazard) {
      for k, each in leaf.particles {
        ratio = ((each.position - cell.center).length_squared() + hazard.blur) / hazard.typical
        risks[k] += hazard.scale * (1.0 + ratio.powi(@order))
      }
    }

    if index == 0 { return risks }
    index = cell.parent
  }
}

// The velocities' root-mean-square error, as a share of their size. It's never NaN, though it's
// infinite if they're all zero and direct summation's aren't.
pub type RelativeError = F64 where it >= 0.0

// `error` is the estimate, and `roughness` decides whether there's another try.
pub data Findings { error: RelativeError = 0.0, roughness: RelativeError = 0.0 }

// A sample could miss a few points that have nearly all of the error. So it's only believed down to
// this share of the error that their truncation could give.
const least_believed = 1.0 / 6.0

pub fn Audit.findings(self, flow: Flow) -> Findings {
  error = @relative(@sample.squared_error(flow, @core))
  if not @is_of_points or @sample.is_complete() { return Findings { error, roughness: error } }
  Findings { error, roughness: max(error, least_believed * @relative(@total_risk)) }
}

fn Audit.relative(self, squared_error: F64) -> RelativeError {
  if squared_error == 0.0 { 0.0 } else { (squared_error / @squared_speed).sqrt() }
}
