// Estimates an evaluation's error, by summing the velocities of a few particles directly.
//
// Nearly all of the error can be in a few particles, such as tracers at the edge of a cell that one
// strong vortex moves. So each particle's chance of being picked goes by a rough guess at its
// squared error, its *risk*, and a pick counts for as many particles as it stands for. That's
// Duffield, Lund and Thorup's priority sampling. A poor guess makes the estimate noisier, but
// doesn't bias it.
//
// The picks depend only on the flow, and every sum is in a fixed order, so the estimate has the
// same bits on any number of threads. It never goes into a rate.
import parallel
import ./branch { Branch }
import ./delivery { Leaf }
import ./near
import ./octree { Cell }
import ./particle { Flow, Vector }
import ./plan { Interactions }

const sample_size = 32

data Pick { position: Vector, velocity: Vector, risk: F64, priority: F64 }

// Velocities here are 4π times the real ones, in the units of the evaluation.
pub type Audit {
  core: F64,
  order: Int,
  // The particles with the highest priorities so far, from the highest down. The one after the
  // sample is kept just for its priority.
  picks: List<Pick> = [],
  // The sum of all the squared velocities so far.
  squared_speed: F64 = 0.0,
}

pub fn Audit.new(core: F64, order: Int) -> Audit { Audit { core, order } }

// Takes in a branch's leaves. `sources` are the cells that their lists name.
pub fn Audit.add(edit self, sources: [Cell], part: Branch, lists: [Interactions], leaves: [Leaf]) {
  hazards = parallel.filled_by(part.cells.size, index => {
    @hazard_of(part.cells[index], lists[index].far, sources)
  })

  found = parallel.map(leaves, leaf => {
    (leaf.rates.sum(rate => rate.velocity.length_squared()), @risks_of(leaf, part, hazards))
  })

  // In the order of their places, so that the size of a branch changes nothing.
  for at in List<Size>.filled_by(leaves.size, at => at).sorted_by(at => leaves[at].start) {
    (leaf, (squared_speed, risks)) = (leaves[at], found[at])
    @squared_speed += squared_speed
    for k, risk in risks {
      priority = risk / draw_for(leaf.start + k)
      if priority <= @threshold() { continue }
      pick = Pick {
        position: leaf.particles[k].position,
        velocity: leaf.rates[k].velocity,
        risk,
        priority,
      }

      @picks.insert(@picks.partition_point(other => other.priority >= priority), pick)
      @picks.truncate(sample_size + 1)
    }
  }
}

// The priority that a particle has to beat. One with no risk hears nothing through an expansion.
fn Audit.threshold(self) -> F64 {
  if @picks.size > sample_size { @picks[sample_size].priority } else { 0.0 }
}

// Returns a number above 0 and up to 1. Those of any run of places are spread evenly.
fn draw_for(place: Size) -> F64 {
  F64(((u64(place + 1) *% 0x9e37_79b9_7f4a_7c15) >> 11) + 1) / F64(1 << 53)
}

// The risk that a cell's far list brings to a particle is `scale * (1 + ratio^order)`. The ratio is
// its squared distance from the center plus `blur`, over what's `typical` of that sum. The blur is
// the sources' squared spread, since a wide source's error is about the same all over the cell.
data Hazard { scale: F64, blur: F64, typical: F64 }

// An expansion's error is about the speed that it gives, times (spreads / distance)^order.
fn Audit.hazard_of(self, target: Cell, far: [u32], sources: [Cell]) -> Hazard? {
  var scale = 0.0, blur = 0.0
  for index in far {
    source = sources[index]
    inverse = 1.0 / ((target.center - source.center).length_squared() + @core * @core)
    (speed, reach) = (source.weight * inverse, target.spread + source.spread)
    risk = speed * speed * (reach * reach * inverse).powi(@order)
    scale += risk
    blur += risk * source.spread * source.spread
  }

  if scale == 0.0 { return none }
  typical = target.spread * target.spread + blur / scale

  // With very weak sources, the blur can underflow.
  if typical == 0.0 { none } else { Hazard { scale, blur: blur / scale, typical } }
}

// Returns the risk of each of a leaf's particles, from its own far list and its ancestors'.
fn Audit.risks_of(self, leaf: Leaf, part: Branch, hazards: [Hazard?]) -> List<F64> {
  var risks = List.filled(leaf.particles.size, 0.0), index = leaf.index
  loop {
    decreases index

    cell = part.cells[index]
    if hazards[index] is some(hazard) {
      for k, each in leaf.particles {
        ratio = ((each.position - cell.center).length_squared() + hazard.blur) / hazard.typical
        risks[k] += hazard.scale * (1.0 + ratio.powi(@order))
      }
    }

    if index == 0 { return risks }
    index = cell.parent
  }
}

// How many sources a thread takes at a time. Their sums are added in order afterward.
const chunk_size = 1024

// The velocities' root-mean-square error, as a share of their size. It's never NaN, though it's
// infinite if they're all zero and direct summation's aren't.
pub type RelativeError = F64 where it >= 0.0

pub fn Audit.error(self, flow: Flow) -> RelativeError {
  sample = @picks.first_items(sample_size)
  if sample.is_empty() { return 0.0 }

  positions = sample.map(pick => pick.position)
  sums = parallel.filled_by(flow.size().ceil_div(chunk_size), chunk => {
    first = chunk * chunk_size
    sources = List.filled_by(min(chunk_size, flow.size() - first), at => flow.at(first + at))
    near.velocities(sources, positions, @core)
  })

  var squared_error = 0.0
  for at, pick in sample {
    var exact = Vector.zero()
    for each in sums { exact += each[at] }
    squared_error += (pick.velocity - exact).length_squared() * max(1.0, @threshold() / pick.risk)
  }

  if squared_error == 0.0 { 0.0 } else { (squared_error / @squared_speed).sqrt() }
}
