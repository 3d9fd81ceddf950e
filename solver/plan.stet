// Decides how each cell hears from the others: through their expansions, or particle by particle.
//
// A cell's lists depend only on the tree, and are in the order of their sources' places. That's
// the canonical order in which the cell's contributions are added up.
import parallel
import ./branch { Branch }
import ./octree { Cell, Octree }

// The indexes of the cells that act on one cell. A particle feels the far cells of its leaf and of
// each of that leaf's ancestors, and the near cells of its leaf.
pub data Interactions { far: List<u32> = [], near: List<u32> = [] }

// Says when two cells are far enough apart for an expansion.
pub data Criterion {
  // The largest ratio of two cells' summed spreads to their distance.
  opening: F64,
  core: F64,
  // A leaf sums a source directly if they have no more pairs than this, since that's cheaper.
  few_pairs: Size,
}

// The core counts toward the distance, because the smoothed kernel's series converges within
// sqrt(distance² + core²). So a crowd inside one core is even far from itself, and stays cheap.
// Only half of the core is counted, since velocities inside one are small beside their errors.
fn Criterion.is_far(self, target: Cell, source: Cell) -> Bool {
  reach = target.spread + source.spread
  squared = (target.center - source.center).length_squared() + @core * @core / 4.0
  reach * reach < @opening * @opening * squared and not is_nested(target, source)
}

// Between a cell and its own part, an expansion's error would make a particle act on itself.
// Between a cell and itself it doesn't, since the series is exact at no distance.
fn is_nested(a: Cell, b: Cell) -> Bool {
  a.start < b.end and b.start < a.end and a.count() != b.count()
}

// Returns the interactions of each cell of a branch. Their sources are cells of the whole tree.
pub fn build(tree: Octree, part: Branch, criterion: Criterion) -> List<Interactions> {
  var plan = List<Interactions>()

  // What each cell of the level above left to its children. The root inherits itself.
  var inherited: List<List<u32>> = [[0]], above = 0
  for level in 0..part.depth() {
    first = part.level_bounds[level]
    sorted = parallel.map(part.cells[first..part.level_bounds[level + 1]], cell => {
      sort_out(tree.cells, cell, inherited[cell.parent - above], criterion)
    })

    inherited = []
    above = first
    for lists in take sorted {
      Sorted { far, near, deferred } = take lists
      plan.push(Interactions { far, near })
      inherited.push(deferred)
    }
  }

  plan
}

data Sorted { far: List<u32> = [], near: List<u32> = [], deferred: List<u32> = [] }

spec fn holds(cells: [Cell], index: Int, spot: Int) -> Bool {
  0 <= index < cells.size and cells[index].start <= spot < cells[index].end
}

// How many of the listed cells hold the particle at one place.
spec fn times(cells: [Cell], list: [u32], spot: Int) -> Int {
  list.count(index => holds(cells, index, spot))
}

spec fn Sorted.times_listed(self, cells: [Cell], spot: Int) -> Int {
  times(cells, @far, spot) + times(cells, @near, spot) + times(cells, @deferred, spot)
}

fn sort_out(cells: [Cell], target: Cell, sources: [u32], criterion: Criterion) -> Sorted {
  proved require octree.is_shared_out(cells)

  // No particle is lost or doubled.
  claim every spot: Int {
    result.times_listed(cells, spot) == times(cells, sources, spot)
  }

  // Nor is one put where it would never be read: a leaf has no children to defer to, and only
  // leaves sum their near lists.
  claim if target.is_leaf() { result.deferred.is_empty() } else { result.near.is_empty() }

  var lists = Sorted {}
  for source in sources { place(cells, target, source, criterion, edit lists) }

  lists
}

// Puts a source in one of the target's lists, or else does that for each of its children.
fn place(cells: [Cell], target: Cell, index: u32, criterion: Criterion, edit lists: Sorted) {
  decreases cells.size - index
  proved require octree.is_shared_out(cells)
  claim every spot: Int {
    lists.times_listed(cells, spot)
      == (old lists).times_listed(cells, spot) + Int(holds(cells, index, spot))
  }

  claim terminates
  claim if target.is_leaf() {
    lists.deferred == old lists.deferred
  } else {
    lists.near == old lists.near
  }

  source = cells[index]
  match choose(target, source, criterion) {
    :far => lists.far.push(index)
    :near => lists.near.push(index)
    :defer => lists.deferred.push(index)
    :open => for child in source.first_child..source.child_end {
      spec reached = if child == source.first_child { source.start } else { cells[child - 1].end }

      invariant source.start <= reached
      invariant every spot: Int {
        lists.times_listed(cells, spot)
          == (old lists).times_listed(cells, spot) + Int(source.start <= spot < reached)
      }

      // allow(deep-input): a flow's extent and a cell's least radius keep the tree under 200 levels.
      place(cells, target, u32(child), criterion, edit lists)
    }
  }
}

type Choice = far | near | defer | open

// A source is opened only if it's clearly the larger. Neighboring targets then choose alike, and
// can share vector instructions.
const clearly_larger = 1.3

fn choose(target: Cell, source: Cell, criterion: Criterion) -> Choice {
  if target.is_leaf() and target.count() * source.count() <= criterion.few_pairs { return :near }
  if criterion.is_far(target, source) { return :far }
  if target.is_leaf() {
    return if source.is_leaf() { :near } else { :open }
  }

  if not source.is_leaf() and source.spread > clearly_larger * target.spread {
    :open
  } else {
    :defer
  }
}
