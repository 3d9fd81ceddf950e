// Estimates the error of the velocities at some points, from one sample that's picked by doubt.
//
// All of this decides a reading's tries, and so does `truncation`. Neither can change without
// changing the bits of some readings.
import parallel
import ./audit { Findings, Gauge, Solved, sample_size }
import ./flow { Flow }
import ./octree { Octree }
import ./sample { Sample }
import ./series { Order }

pub type PointAudit { core: F64, tolerance: F64, gauge: Gauge, sample: Sample }

pub fn PointAudit.new(core: F64, order: Order, tolerance: F64, sources: Octree) -> PointAudit {
  gauge = Gauge.new(order, core, sources)
  PointAudit { core, tolerance, gauge, sample: Sample.new(sample_size) }
}

// Takes in each branch in turn.
pub fn PointAudit.add(edit self, solved: Solved) {
  terms = @gauge.terms_of(solved)
  gauged = parallel.map(solved.leaves, leaf => @gauge.measure(leaf, solved.part, terms))
  for at in solved.leaf_order() {
    @gauge.add(gauged[at])
    @sample.offer(solved.leaves[at], gauged[at].doubts)
  }
}

// A sample could miss a few points that have nearly all of the error. So it's only believed down to
// this share of the error that their doubts could give.
const least_believed = 1.0 / 6.0

pub fn PointAudit.findings(self, sources: Flow) -> Findings {
  claim result.error <= result.roughness

  error = @gauge.relative(@sample.squared_error(sources, @core))
  if @sample.is_complete() or error > @tolerance { return Findings { error, roughness: error } }
  Findings { error, roughness: max(error, least_believed * @gauge.possible_error()) }
}
