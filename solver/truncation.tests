import math { pi }
import vectors { vec3 }
import ./branch
import ./direct
import ./dummy
import ./flow { Flow }
import ./particle { Particle, Rate, Vector }
import ./passes { Tuning }
import ./plan
import ./stock
import ../trials/shapes { Shape, tracers_at }

// Returns the doubt at each point, in the real velocities' units, beside its real squared error.
fn doubts_and_errors(particles: [Particle], points: [Vector], order: Order) -> List<(F64, F64)> {
  tuning = Tuning { series: Series.new(order), opening: 0.3, leaf_size: 16, few_pairs: 0 }
  (flow, traced, core) = (Flow { particles }, tracers_at(points), 0.5)
  (tree, targets) = (tuning.tree_of(flow, core), tuning.tree_of(Flow { particles: traced }, core))
  part = branch.whole(targets)
  lists = plan.build(tree, part, tuning.criterion(core, :points(points)))
  is_far = stock.needs_of(tree, lists).far
  var multipoles = List.filled(tree.cells.size, Multipole())
  stock.keep_multipoles(flow, tree, tuning.series, is_far, edit multipoles)
  sources = far.Sources { cells: tree.cells, multipoles, core }
  var truncation = Truncation.new(order, core, tree.cells.size)
  truncation.measure(sources, is_far)
  terms =
    List.filled_by(lists.size, at => truncation.terms_of(part.cells[at], lists[at].far, tree.cells))

  var rates = passes.blank_totals(points.size), found = List<(F64, F64)>()
  _ = passes.add_rates(flow, core, tuning, edit rates, targets: :points(points))
  for index, cell in part.cells {
    if not cell.is_leaf() { continue }
    own = targets.order[cell.start..cell.end]
    leaf = Leaf { index, start: cell.start, particles: own.map(at => traced[at]), rates: [] }
    for k, doubt in truncation.doubts_of(leaf, part, terms) {
      exact = direct.rate_of(particles + [traced[own[k]]], particles.size, core)
      found.push((doubt / (4.0 * pi).powi(2), (rates[own[k]] - exact).velocity.length_squared()))
    }
  }

  found
}

test "the doubts add up to between the error and twenty times it, near a flow or far from it" {
  set_time_limit(120s)
  particles = shapes.in_units(each(Shape.cloud, :sheet, :loop_of_line).particles(100, 1), 3, 0)
  away = each(8.0, 50.0, 1000.0)
  points = Shape.cloud.points(200, 2).map(point => (point + vec3(0.5, 0.0, 0.0)) * away)
  found = doubts_and_errors(particles, points, each(5, 6, 10))
  ratio = (found.sum(each => each.0) / found.sum(each => each.1)).sqrt()
  expect 1.0 <= ratio <= 20.0
}

test "two strays have nearly all of a crowd's doubt" {
  vortex = Particle { position: vec3(4.0, 0.0, 0.0), strength: vec3(0.0, 0.0, 1.0) }
  crowd = Shape.cloud.points(1000, 1).map(point => point * 0.01)
  found = doubts_and_errors([vortex], crowd + [vec3(-1.0, 0.0, 0.0), vec3(1.0, 0.0, 0.0)], 6)
  doubts = found.map(each => each.0).sorted_by(doubt => -doubt)
  expect doubts[..2].sum() > 0.999 * doubts.sum()
}

test "one particle's moments have the sizes of its strength times powers of its distance" {
  particle = Particle { position: vec3(2.0, -3.0, 6.0), strength: vec3(0.0, 3.0, 4.0) }
  cell = dummy.leaf(spread: 7.0)
  multipole = expansion.multipole_of(Series.new(max_order), [particle], cell.center)
  sizes = sizes_of(max_order, far.Sources { cells: [cell], multipoles: [multipole], core: 0.5 }, 0)
  for m in 0..=max_order { expect (sizes[m] / F64(7.0).powi(m)).is_near(5.0, 1e-12) }
}
