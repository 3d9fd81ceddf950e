// Estimates the error of the particles' own velocities, from two samples.
//
// The first is picked by `hazard`, and it alone decides the tries. So it can't change without
// changing the bits of some runs. The second is picked by doubt, where the first could have missed
// something. It only raises the estimate, so it may change.
import parallel
import ./audit { Findings, Gauge, Solved, sample_size }
import ./flow { Flow }
import ./hazard
import ./octree { Octree }
import ./sample { Sample }
import ./series { Order }

pub type ParticleAudit {
  core: F64,
  order: Order,
  tolerance: F64,
  gauge: Gauge,
  first_sample: Sample,
  second_sample: Sample,
}

pub fn ParticleAudit.new(core: F64, order: Order, tolerance: F64, tree: Octree) -> ParticleAudit {
  ParticleAudit {
    core,
    order,
    tolerance,
    gauge: Gauge.new(order, core, tree),
    first_sample: Sample.new(sample_size),
    second_sample: Sample.new(largest_second_size(tree.order.size)),
  }
}

// Takes in each branch in turn.
pub fn ParticleAudit.add(edit self, solved: Solved) {
  Solved { part, lists, leaves, sources, .. } = solved
  terms = @gauge.terms_of(solved)
  profiles = parallel.filled_by(part.cells.size, index => {
    hazard.profile_of(part.cells[index], lists[index].far, sources, @order)
  })

  // One loop serves both samples, since waking the threads is much of a small flow's time.
  guesses = parallel.map(leaves, leaf => Guesses {
    hazards: hazard.of_leaf(leaf, part, profiles, @order),
    gauged: @gauge.measure(leaf, part, terms),
  })

  order = solved.leaf_order()
  for at in order {
    @gauge.add(guesses[at].gauged)
    @first_sample.offer(leaves[at], guesses[at].hazards)
  }

  // The gauge is whole by the last branch, which can then pick just as many as are wanted.
  if solved.is_last() { @second_sample.shrink(@second_size()) }
  for at in order { @second_sample.offer(leaves[at], guesses[at].gauged.doubts) }
}

data Guesses { hazards: List<F64>, gauged: audit.Gauged }

pub fn ParticleAudit.findings(self, flow: Flow) -> Findings {
  roughness = @gauge.relative(@first_sample.squared_error(flow, @core))
  if @first_sample.is_complete() or roughness > @tolerance {
    return Findings { error: roughness, roughness }
  }

  second = @gauge.relative(@second_sample.squared_error(flow, @core))
  Findings { error: max(roughness, second), roughness }
}

// A second sample may take a few milliseconds, which covers every particle of a small flow. For a
// large one it has to stay a small part of the work.
fn largest_second_size(particle_count: Size) -> Size { max(256, (1 << 22) / particle_count) }

// Up to the largest size, particles that could be a whole tolerance off get about 16 of the picks.
fn ParticleAudit.second_size(self) -> Size {
  tolerances = @gauge.possible_error() / @tolerance
  if tolerances <= 0.5 { return 0 }
  (16.0 * tolerances * tolerances).to_int_clamped(sample_size, @second_sample.size)
}
