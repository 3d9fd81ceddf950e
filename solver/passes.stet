// The fast multipole method: sorts the particles, passes expansions up, across and down, and then
// adds the close neighbors.
//
// Every parallel loop here is a map, whose passes each own the cells that they return. A pass reads
// only what earlier loops finished, and nothing is ever added up across passes. That's why threads
// can't change a bit of the result, so don't replace one with a reduction or a shared sum.
import math { pi }
import parallel
import ./expansion { Multipole }
import ./far
import ./near
import ./octree { Octree }
import ./particle { Flow, Particle, Rate, Vector }
import ./plan { Interactions }
import ./rows { lanes }
import ./series { Series }

// Trades time against error.
pub data Tuning { series: Series, opening: F64, leaf_size: Size where it > 0, few_pairs: Size }

// A cell this much smaller than the core is far from itself and its like, so cutting it gains
// nothing. Stopping there also bounds the tree's depth.
const least_radius_in_cores = 0.001

// Returns the rate of each particle, in the order that they were given.
pub fn rates(particles: [Particle], core: F64, tuning: Tuning) -> List<Rate> {
  if particles.is_empty() { return [] }

  // Lengths are raised to high powers, so they're first put in units near the core's size. The
  // scale is a power of two, which rounds nothing.
  (scaled_core, exponent) = core.frexp()
  scale = F64(1.0).ldexp(-exponent)
  flow = Flow { particles, scale }
  tree = octree.build(flow, tuning.leaf_size, least_radius_in_cores * scaled_core)
  sorted = parallel.map(tree.order, index => flow.at(index))

  lists = plan.build(tree, plan.Criterion {
    opening: tuning.opening,
    core: scaled_core,
    few_pairs: tuning.few_pairs,
  })

  multipoles = upward(tuning.series, tree, sorted)
  locals = downward(tuning.series, tree, lists, multipoles, scaled_core)
  by_cell = parallel.filled_by(tree.cells.size, index => {
    cell = tree.cells[index]
    if not cell.is_leaf() { return List<Rate>() }
    var found = near.rates(sorted, tree.cells, cell, lists[index].near, scaled_core)
    expansion.add_rates(
      tuning.series,
      locals[index],
      cell.center,
      sorted[cell.start..cell.end],
      edit found,
    )
    found.map(rate => in_callers_units(rate, scale))
  })

  var out = List.filled(particles.size, Rate.zero())
  for index, found in by_cell {
    for at, rate in found { out[tree.order[tree.cells[index].start + at]] = rate }
  }

  out
}

// Returns each cell's multipole, working from the deepest level to the root.
fn upward(series: Series, tree: Octree, sorted: [Particle]) -> List<Multipole> {
  var multipoles = List.filled(tree.cells.size, Multipole())
  for level in reverse 0..tree.depth() {
    first = tree.level_bounds[level]
    found = parallel.map(tree.cells[first..tree.level_bounds[level + 1]], cell => {
      if cell.is_leaf() {
        return expansion.multipole_of(series, sorted[cell.start..cell.end], cell.center)
      }

      children = tree.cells[cell.first_child..cell.child_end]
      expansion.pass_up(series, cell, children, multipoles[cell.first_child..cell.child_end])
    })

    for at, multipole in take found { multipoles[first + at] = multipole }
  }

  multipoles
}

// Returns each cell's local, working from the root to the deepest level. A cell takes its far list
// first, and then its parent's local.
fn downward(
  series: Series,
  tree: Octree,
  lists: [Interactions],
  multipoles: [Multipole],
  core: F64,
) -> List<List<Vector>> {
  sources = far.Sources { cells: tree.cells, multipoles, core }
  var locals = List<List<Vector>>()
  for level in 0..tree.depth() {
    (level_start, level_end) = (tree.level_bounds[level], tree.level_bounds[level + 1])
    groups = parallel.filled_by((level_end - level_start).ceil_div(lanes), group => {
      first = level_start + group * lanes
      end = min(first + lanes, level_end)
      var targets = List<far.Target>()
      for index in first..end {
        targets.push(far.Target { center: tree.cells[index].center, far: lists[index].far })
      }

      far.gather(series, sources, targets)
    })

    for group in take groups { locals.append(group) }
    if level > 0 {
      pass_down(series, tree, level - 1, locals[..level_start], edit locals[level_start..])
    }
  }

  locals
}

// Adds the locals of one level's cells to those of their children, which start `below`.
fn pass_down(
  series: Series,
  tree: Octree,
  level: Size,
  above: [List<Vector>],
  edit below: [List<Vector>],
) {
  (first, end) = (tree.level_bounds[level], tree.level_bounds[level + 1])
  bounds = tree.cells[first..end].map(cell => cell.first_child - end) + [below.size]
  parallel.parts(edit below, bounds, (at, edit locals) => {
    cell = tree.cells[first + at]
    if cell.is_leaf() { return }
    children = tree.cells[cell.first_child..cell.child_end]
    expansion.pass_down(series, cell, above[first + at], children, edit locals)
  })
}

// The scale is applied a factor at a time, since its cube may be out of range when the rate isn't.
fn in_callers_units(rate: Rate, scale: F64) -> Rate {
  plain = rate * (1.0 / (4.0 * pi)) * scale * scale
  Rate { ..plain, stretching: plain.stretching * scale }
}
