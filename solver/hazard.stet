// Guesses each particle's squared error, its *hazard*, from the sizes and distances of far cells.
//
// `truncation` guesses better. But hazards pick the sample that decides the tries of rates and
// steps, so nothing here can change without changing the bits of some runs.
import ./branch { Branch }
import ./delivery { Leaf }
import ./far
import ./octree { Cell }
import ./series { Order }

// The hazard that a cell's far list brings to a particle is `scale * (1 + ratio^order)`. The ratio
// is its squared distance from the center plus `blur`, over what's `typical` of that sum. The blur
// is the sources' squared spread, since a wide source's error is about the same all over the cell.
pub type Profile { scale: F64, blur: F64, typical: F64 }

// An expansion's error is about the speed that it gives, times (spreads / distance)^order.
pub fn profile_of(target: Cell, list: [u32], sources: far.Sources, order: Order) -> Profile? {
  far.Sources { cells, core, .. } = sources
  var scale = 0.0, blur = 0.0
  for index in list {
    source = cells[index]
    inverse = 1.0 / ((target.center - source.center).length_squared() + core * core)
    (speed, reach) = (source.weight * inverse, target.spread + source.spread)
    hazard = speed * speed * (reach * reach * inverse).powi(order)
    scale += hazard
    blur += hazard * source.spread * source.spread
  }

  if scale == 0.0 { return none }
  typical = target.spread * target.spread + blur / scale

  // With very weak sources, the blur can underflow.
  if typical == 0.0 { none } else { Profile { scale, blur: blur / scale, typical } }
}

// Returns the hazard of each of a leaf's particles, from its own far list and its ancestors'.
pub fn of_leaf(leaf: Leaf, part: Branch, profiles: [Profile?], order: Order) -> List<F64> {
  var hazards = List.filled(leaf.particles.size, 0.0), index = leaf.index
  loop {
    decreases index

    cell = part.cells[index]
    if profiles[index] is some(profile) {
      for k, each in leaf.particles {
        ratio = ((each.position - cell.center).length_squared() + profile.blur) / profile.typical
        hazards[k] += profile.scale * (1.0 + ratio.powi(order))
      }
    }

    if index == 0 { return hazards }
    index = cell.parent
  }
}
