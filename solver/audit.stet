// What the two audits share. Each estimates a try's error, by summing the velocities of a `sample`
// of its targets directly: `particle_audit` for rates and steps, and `point_audit` for readings.
//
// The picks depend only on the flow, and every sum is in a fixed order, so an estimate has the same
// bits on any number of threads. It never goes into a rate. But an audit also decides whether
// there's another try, and a change to that part changes the bits of some runs.
//
// Velocities in an audit are 4π times the real ones, in the units of the evaluation.
import parallel
import ./branch { Branch }
import ./delivery { Leaf }
import ./far
import ./octree { Octree }
import ./plan { Interactions }
import ./series { Order }
import ./truncation { Terms, Truncation }

pub const sample_size = 32

// The velocities' root-mean-square error, as a share of their size. It's never NaN, though it's
// infinite if they're all zero and direct summation's aren't.
pub type RelativeError = F64 where it >= 0.0

// `error` is the estimate, and `roughness` decides whether there's another try.
pub data Findings { error: RelativeError = 0.0, roughness: RelativeError = 0.0 }

// A branch whose leaves have their rates. `is_far` says which of the sources are on its far lists.
pub data Solved {
  part: read Branch,
  lists: [Interactions],
  leaves: [Leaf],
  sources: far.Sources,
  is_far: [Bool],
}

// An audit takes the leaves in the order of their places, so that a branch's size changes nothing.
pub fn Solved.leaf_order(self) -> List<Size> {
  List<Size>.filled_by(@leaves.size, at => at).sorted_by(at => @leaves[at].start)
}

pub fn Solved.is_last(self) -> Bool { @part.end == @part.cells[0].end }

// Adds up the squared speeds of all the targets so far, which an error is measured against, and
// their doubts, which `truncation` works out.
pub type Gauge { truncation: Truncation, squared_speed: F64 = 0.0, total_doubt: F64 = 0.0 }

pub fn Gauge.new(order: Order, core: F64, sources: Octree) -> Gauge {
  Gauge { truncation: Truncation.new(order, core, sources.cells.size) }
}

// Returns what the far list of each of a branch's cells leaves out.
pub fn Gauge.terms_of(edit self, solved: Solved) -> List<Terms?> {
  Solved { part, lists, sources, is_far, .. } = solved
  @truncation.measure(sources, is_far)
  parallel.filled_by(part.cells.size, index => {
    @truncation.terms_of(part.cells[index], lists[index].far, sources.cells)
  })
}

// The doubt of each of a leaf's targets, and the leaf's parts of the two sums.
pub data Gauged { doubts: List<F64>, total_doubt: F64, squared_speed: F64 }

pub fn Gauge.measure(self, leaf: Leaf, part: Branch, terms: [Terms?]) -> Gauged {
  doubts = @truncation.doubts_of(leaf, part, terms)
  Gauged {
    total_doubt: doubts.sum(),
    doubts,
    squared_speed: leaf.rates.sum(rate => rate.velocity.length_squared()),
  }
}

pub fn Gauge.add(edit self, leaf: Gauged) {
  @squared_speed += leaf.squared_speed
  @total_doubt += leaf.total_doubt
}

// Takes a sum of all the targets' squared errors.
pub fn Gauge.relative(self, squared_error: F64) -> RelativeError {
  if squared_error == 0.0 { 0.0 } else { (squared_error / @squared_speed).sqrt() }
}

// How large the error could be, by the targets' doubts.
pub fn Gauge.possible_error(self) -> RelativeError { @relative(@total_doubt) }
