// Drops a lattice's weak points, and adds up what's lost with them.
import parallel
import ./lattice { Lattice, Plane }
import ./sums { length_of }
import ./tally { Tally, Totals }

pub data Dropped { count: Size, totals: Totals }

// Drops the points whose strength's length is under `cutoff` times the strongest's.
pub fn drop_weak(lattice: Lattice, edit planes: [Plane], cutoff: F64) -> Dropped {
  least = cutoff * (parallel.map(planes, plane => strongest_in(plane)).max() else 0.0)
  var losses = List.filled(planes.size, Loss {})
  parallel.each_index(planes.size, k => drop_under(lattice, least, edit planes[k], edit losses[k]))

  // The planes' sums are joined in order, by one thread.
  var all = Loss {}
  for loss in losses {
    all.count += loss.count
    all.tally.join(loss.tally)
  }

  moment_unit = lattice.length_unit + lattice.strength_unit
  Dropped { count: all.count, totals: all.tally.totals(lattice.strength_unit, moment_unit) }
}

data Loss { count: Size = 0, tally: Tally = Tally {} }

fn strongest_in(plane: Plane) -> F64 {
  var strongest = 0.0
  for point in plane.points { strongest = max(strongest, length_of(point.strength)) }
  strongest
}

fn drop_under(lattice: Lattice, least: F64, edit plane: Plane, edit loss: Loss) {
  x = plane.x
  plane.points.retain(point => {
    if length_of(point.strength) >= least { return true }
    loss.count += 1
    loss.tally.add(point.strength, lattice.particle_at(x, point).position.cross(point.strength))
    false
  })
}
