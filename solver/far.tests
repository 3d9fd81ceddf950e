import math { pi }
import vectors { vec3 }
import ./branch
import ./direct
import ./dummy
import ./expansion
import ./flow { Flow }
import ./octree
import ./particle { Particle, Rate }
import ./plan
import ../trials/shapes { Shape }

test "one pair's error shrinks with the order as Taylor's remainder does" {
  order = each(2..13)
  core = each(0.001, 1.0, 10.0)
  series = Series.new(order)
  (from, to) = (vec3(0.0, 0.0, 0.0), vec3(2.0, -1.0, 2.0))
  source = Particle { position: vec3(0.3, -0.2, 0.1), strength: vec3(0.6, 0.0, 0.8) }
  target = Particle { position: vec3(1.8, -0.9, 1.7), strength: vec3(0.0, 1.0, 0.0) }

  multipoles = [expansion.multipole_of(series, [source], from)]
  sources = Sources { cells: [dummy.leaf(from)], multipoles, core }
  locals = gather(series, sources, [Target { center: to, far: [0] }])
  var rates = [Rate.zero()]
  expansion.apply_local(series, locals[0], to, [target], edit rates)
  error = rates[0] - direct.rate_of([source, target], 1, core) * (4.0 * pi)

  distance = (9.0 + core * core).sqrt()
  ratio = (target.position - to - source.position).length() / distance
  left = F64(order + 1) * ratio.powi(order - 1) / (1.0 - ratio).powi(3)
  expect error.velocity.length() < left * ratio / distance.powi(2) + 1e-17
  expect error.stretching.length() < left * F64(order) / distance.powi(3) + 1e-17
}

test "a cell's local doesn't depend on the cells that share its vector" {
  series = Series.new(3)
  particles = each(Shape.all).particles(600, 1)
  tree = octree.build(Flow { particles }, 8, 0.0)
  lists =
    plan.build(tree, branch.whole(tree), plan.Criterion { opening: 0.4, core: 0.01, few_pairs: 0 })
  multipoles = tree.cells.map(cell => {
    members = tree.order[cell.start..cell.end].map(index => particles[index])
    expansion.multipole_of(series, members, cell.center)
  })

  sources = Sources { cells: tree.cells, multipoles, core: 0.01 }
  var targets = List<Target>()
  for index, cell in tree.cells {
    targets.push(Target { center: cell.center, far: lists[index].far })
  }

  for first in 0..tree.cells.size by lanes {
    end = min(first + lanes, tree.cells.size)
    together = gather(series, sources, targets[first..end])
    for cell in first..end {
      alone = gather(series, sources, targets[cell..cell + 1])
      expect alone[0] == together[cell - first]
    }
  }
}
