// Decides how each cell hears from the others: through their expansions, or particle by particle.
//
// A cell's lists depend only on the tree, and are in the order of their sources' places. That's
// the canonical order in which the cell's contributions are added up.
part lemmas/plan

import parallel
import ./branch { Branch }
import ./octree { Cell, Octree }
import ./targets { Targets }

// The indexes of the cells that act on one cell. A particle feels the far cells of its leaf and of
// each of that leaf's ancestors, and the near cells of its leaf.
pub data Interactions { far: List<u32> = [], near: List<u32> = [] }

// Says when two cells are far enough apart for an expansion.
pub data Criterion {
  // The largest ratio of two cells' summed spreads to their distance.
  opening: F64,
  core: F64,
  // A leaf sums a source directly if they have no more pairs than this, since that's cheaper.
  few_pairs: Size,
  targets: Targets = :particles,
  // Whether to allow for strays among the targets, and for sources whose strengths cancel.
  is_wary: Bool = false,
}

// The core counts toward the distance, because the smoothed kernel's series converges within
// sqrt(distance² + core²). So a crowd inside one core is even far from itself, and stays cheap.
// Only half of the core is counted, since velocities inside one are small beside their errors.
fn Criterion.is_far(self, target: Cell, source: Cell) -> Bool {
  // A stray can be well beyond its cell's spread, though never beyond this.
  reach =
    (if @is_wary { target.spread / octree.least_spread } else { target.spread }) + source.spread
  squared = (target.center - source.center).length_squared() + @core * @core / 4.0
  reach * reach < @opening * @opening * squared
    and not (@targets is :particles and is_nested(target, source))
}

// Between a cell and its own part, an expansion's error would make a particle act on itself.
// Between a cell and itself it doesn't, since the series is exact at no distance.
fn is_nested(a: Cell, b: Cell) -> Bool {
  a.start < b.end and b.start < a.end and a.count() != b.count()
}

// Returns the interactions of each cell of a branch. Their sources are cells of the whole `tree`,
// which needn't be the one that the branch is from.
pub fn build(tree: Octree, part: Branch, criterion: Criterion) -> List<Interactions> {
  // Every particle of the tree reaches each of the branch's leaves exactly once, near or far.
  claim result.size == part.cells.size
  claim every leaf, cell in part.cells {
    every spot in 0..tree.order.size {
      if cell.is_leaf() {
        times(tree.cells, result[leaf].near, spot) + times_far(tree.cells, part, result, leaf, spot)
          == 1
      }
    }
  }

  var plan = List<Interactions>()
  spec var all = List<Sorted>()

  // What each cell of the level above left to its children. The root inherits itself.
  var inherited: List<List<u32>> = [[0]], above = 0
  for level in 0..part.depth() {
    invariant plan.size == part.level_bounds[level] and is_plan_of(all, plan)
    invariant above == if level == 0 { 0 } else { part.level_bounds[level - 1] }
    invariant if level == 0 { inherited == [[0]] } else { is_left_by(all, above, inherited) }

    // Each cell so far has in its lists just what its parent left it.
    invariant every index in 0..all.size { keeps_its_share(tree.cells, part, all, index) }

    first = part.level_bounds[level]
    targets = part.cells[first..part.level_bounds[level + 1]]
    sorted = sort_level(tree, targets, inherited, above, criterion)
    spec next = all + sorted

    inherited = []
    above = first
    for at, lists in take sorted {
      invariant is_left_by(next[..first + at], first, inherited)

      Sorted { far, near, deferred } = take lists
      plan.push(Interactions { far, near })
      inherited.push(deferred)
    }

    spec all = next
  }

  proof leaves_hear_once(tree.cells, part, all, plan)
  plan
}

// How many cells hold the particle at one place, on the far lists of a cell and of its ancestors.
spec fn times_far(cells: [Cell], part: Branch, plan: [Interactions], index: Int, spot: Int) -> Int {
  decreases index

  if not (0 <= index < min(plan.size, part.cells.size)) { return 0 }
  parent = part.cells[index].parent
  times(cells, plan[index].far, spot)
    + if parent < index { times_far(cells, part, plan, parent, spot) } else { 0 }
}

// `inherited` has a list for each cell of the level above, which starts at the cell `above`.
fn sort_level(
  tree: Octree,
  targets: [Cell],
  inherited: [List<u32>],
  above: Int,
  criterion: Criterion,
) -> List<Sorted> {
  proved require every target in targets { 0 <= target.parent - above < inherited.size }
  claim result.size == targets.size
  claim every at, target in targets {
    result[at].sorts_out(tree.cells, target, inherited[target.parent - above])
  }

  parallel.map(
    targets,
    target => sort_out(tree, target, inherited[target.parent - above], criterion),
  )
}

data Sorted { far: List<u32> = [], near: List<u32> = [], deferred: List<u32> = [] }

spec fn holds(cells: [Cell], index: Int, spot: Int) -> Bool {
  0 <= index < cells.size and cells[index].start <= spot < cells[index].end
}

// How many of the listed cells hold the particle at one place.
spec fn times(cells: [Cell], list: [u32], spot: Int) -> Int {
  list.count(index => holds(cells, index, spot))
}

spec fn Sorted.times_listed(self, cells: [Cell], spot: Int) -> Int {
  times(cells, @far, spot) + times(cells, @near, spot) + times(cells, @deferred, spot)
}

// Whether no particle of the sources is lost or doubled, or put where it would never be read: a
// leaf has no children to defer to, and only leaves sum their near lists.
spec fn Sorted.sorts_out(self, cells: [Cell], target: Cell, sources: [u32]) -> Bool {
  (every spot: Int { @times_listed(cells, spot) == times(cells, sources, spot) })
    and if target.is_leaf() { @deferred.is_empty() } else { @near.is_empty() }
}

fn sort_out(tree: Octree, target: Cell, sources: [u32], criterion: Criterion) -> Sorted {
  claim result.sorts_out(tree.cells, target, sources)

  var lists = Sorted {}
  for source in sources { place(tree, target, source, criterion, edit lists) }

  lists
}

// Puts a source in one of the target's lists, or else does that for each of its children.
fn place(tree: Octree, target: Cell, index: u32, criterion: Criterion, edit lists: Sorted) {
  decreases tree.cells.size - index
  claim every spot: Int {
    lists.times_listed(tree.cells, spot)
      == (old lists).times_listed(tree.cells, spot) + Int(holds(tree.cells, index, spot))
  }

  claim terminates
  claim if target.is_leaf() {
    lists.deferred == old lists.deferred
  } else {
    lists.near == old lists.near
  }

  source = tree.cells[index]
  match choose(tree.cells, target, index, criterion) {
    :far => lists.far.push(index)
    :near => lists.near.push(index)
    :defer => lists.deferred.push(index)
    :open => for child in source.first_child..source.child_end {
      spec reached = if child == source.first_child {
        source.start
      } else {
        tree.cells[child - 1].end
      }

      invariant source.start <= reached
      invariant every spot: Int {
        lists.times_listed(tree.cells, spot)
          == (old lists).times_listed(tree.cells, spot) + Int(source.start <= spot < reached)
      }

      // allow(deep-input): it follows the tree, whose depth is limited as it grows.
      place(tree, target, u32(child), criterion, edit lists)
    }
  }
}

type Choice = far | near | defer | open

// A source is opened only if it's clearly the larger. Neighboring targets then choose alike, and
// can share vector instructions.
const clearly_larger = 1.3

fn choose(cells: [Cell], target: Cell, index: u32, criterion: Criterion) -> Choice {
  source = cells[index]
  if target.is_leaf() and target.count() * source.count() <= criterion.few_pairs { return :near }
  if criterion.is_far(target, source)
      and not (criterion.is_wary and is_splinter(cells, target, index)) {
    return :far
  }

  if target.is_leaf() {
    return if source.is_leaf() { :near } else { :open }
  }

  if not source.is_leaf() and source.spread > clearly_larger * target.spread {
    :open
  } else {
    :defer
  }
}

// Whether a source is part of a cell that's smaller than the leaf, and wasn't far from it. Far from
// a small flow, its parts' velocities can cancel to a millionth or less. If only some of them came
// through expansions, their errors wouldn't.
fn is_splinter(cells: [Cell], target: Cell, index: u32) -> Bool {
  target.is_leaf() and index > 0 and cells[cells[index].parent].spread < target.spread
}
