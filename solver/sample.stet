// Measures the error of a few targets by direct summation, and scales it up to all of them.
//
// Nearly all of the error can be in a few targets, such as tracers at the edge of a cell that one
// strong vortex moves. So each one's chance of being picked goes by a guess at its squared error,
// its *risk*, and a pick counts for as many targets as it stands for. That's Duffield, Lund and
// Thorup's priority sampling. A poor guess makes the estimate noisier, but doesn't bias it.
//
// Samples decide the tries, so a change here changes the bits of some runs.
import parallel
import ./delivery { Leaf }
import ./flow { Flow }
import ./near
import ./particle { Vector }

data Pick { position: Vector, velocity: Vector, risk: F64, priority: F64 }

pub type Sample {
  pub readonly size: Size,
  // The targets with the highest priorities so far, from the highest down. The one after the sample
  // is kept just for its priority.
  picks: List<Pick> = [],
}

pub fn Sample.new(size: Size) -> Sample { Sample { size } }

// Leaves the sample as it would be if it had always been this small.
pub fn Sample.shrink(edit self, size: Size) {
  require size <= @size

  @size = size
  @picks.truncate(size + 1)
}

// Gives each of a leaf's targets its chance.
pub fn Sample.offer(edit self, leaf: Leaf, risks: [F64]) {
  if @size == 0 { return }
  for k, risk in risks {
    priority = risk / draw_for(leaf.start + k)
    if priority <= @threshold() { continue }
    pick = Pick {
      position: leaf.particles[k].position,
      velocity: leaf.rates[k].velocity,
      risk,
      priority,
    }

    @picks.insert(@picks.partition_point(other => other.priority >= priority), pick)
    @picks.truncate(@size + 1)
  }
}

// Whether every target that has any risk was picked, so that nothing is left to chance.
pub fn Sample.is_complete(self) -> Bool { @picks.size <= @size }

// The priority that a target has to beat. One with no risk hears nothing through an expansion.
fn Sample.threshold(self) -> F64 {
  if @is_complete() { 0.0 } else { @picks[@size].priority }
}

// Returns a number above 0 and up to 1. Those of any run of places are spread evenly.
fn draw_for(place: Size) -> F64 {
  F64(((u64(place + 1) *% 0x9e37_79b9_7f4a_7c15) >> 11) + 1) / F64(1 << 53)
}

// How many sources a thread takes at a time. Their sums are added in order afterward.
const chunk_size = 1024

// Returns an estimate of the sum of all the targets' squared errors.
pub fn Sample.squared_error(self, flow: Flow, core: F64) -> F64 {
  sample = @picks.first_items(@size)
  if sample.is_empty() { return 0.0 }

  positions = sample.map(pick => pick.position)
  sums = parallel.filled_by(flow.size().ceil_div(chunk_size), chunk => {
    first = chunk * chunk_size
    sources = List.filled_by(min(chunk_size, flow.size() - first), at => flow.at(first + at))
    near.velocities(sources, positions, core)
  })

  var total = 0.0
  for at, pick in sample {
    var exact = Vector.zero()
    for each in sums { exact += each[at] }
    total += (pick.velocity - exact).length_squared() * max(1.0, @threshold() / pick.risk)
  }

  total
}
