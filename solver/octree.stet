// Sorts particles into an octree, a level at a time.
//
// Each cell is cut through the middle of its own points' bounding box, and not on a fixed grid. So
// a distant stray doesn't crowd the other points into one cell, and every cut makes progress.
import parallel
import vectors { vec3 }
import ./particle { Particle, Vector }

// A cell holds the places `start..end` of the sorted order, which lie around `center` as
// `spread_of` measures. Its children are the cells `first_child..child_end`, and share out those
// places.
pub data Cell {
  start: Size,
  end: Size,
  center: Vector,
  spread: F64,
  parent: Size,  // The root is its own parent.
  first_child: Size,
  child_end: Size,
}

pub fn Cell.is_leaf(self) -> Bool { @first_child == @child_end }

pub fn Cell.count(self) -> Int { @end - @start }

pub type Octree {
  // The root comes first, and then each level in turn.
  pub readonly cells: List<Cell>,
  // Level k is the cells `level_bounds[k]..level_bounds[k + 1]`.
  pub readonly level_bounds: List<Size>,
  // The index of the point that's at each place.
  pub readonly order: List<Size>,
} where is_shared_out(cells)

// Whether each cell's children hold just its places, with no gap and no overlap.
pub fn is_shared_out(cells: [Cell]) -> Bool {
  cells.all(cell => cell.is_leaf() or is_shared_by_children(cells, cell))
}

fn is_shared_by_children(cells: [Cell], cell: Cell) -> Bool {
  (first, end) = (cell.first_child, cell.child_end)
  first < end <= cells.size
    and cells[first].start == cell.start
    and cells[end - 1].end == cell.end
    and (every child in first..end { cells[child].start <= cells[child].end })
    and (every child in first + 1..end { cells[child - 1].end == cells[child].start })
}

pub fn Octree.depth(self) -> Int { @level_bounds.size - 1 }

data Point { position: Vector, weight: F64, index: Size }

// The points of a cell that hasn't been examined yet.
data Pending { points: List<Point>, start: Size, parent: Size }

// A cell's shape, and its children's points. A leaf has no parts.
data Division { center: Vector, spread: F64, parts: List<List<Point>> }

// Builds the tree of some finite particles. A cell is a leaf if it has at most `leaf_size` points,
// or its radius is at most `least_radius`.
pub fn build(particles: [Particle], leaf_size: Size, least_radius: F64) -> Octree {
  require particles.size > 0, leaf_size > 0

  var cells = List<Cell>(), level_bounds: List<Size> = [0]
  var order = List<Size>.filled(particles.size, 0)
  points = parallel.filled_by(particles.size, index => {
    Particle { position, strength } = particles[index]
    Point { position, weight: strength.max_abs_component(), index }
  })

  var level: List<Pending> = [Pending { points, start: 0, parent: 0 }]

  while not level.is_empty() {
    level_end = cells.size + level.size
    divisions = parallel.map(level, pending => divide(pending.points, leaf_size, least_radius))
    var next_level = List<Pending>()
    for at, division in take divisions {
      Division { center, spread, parts } = take division
      Pending { start, parent, .. } = level[at]
      if parts.is_empty() {
        for offset, point in level[at].points { order[start + offset] = point.index }
      }

      first_child = level_end + next_level.size
      var end = start
      for part in take parts {
        size = part.size
        next_level.push(Pending { points: part, start: end, parent: cells.size })
        end += size
      }

      child_end = level_end + next_level.size
      end = start + level[at].points.size
      cells.push(Cell { start, end, center, spread, parent, first_child, child_end })
    }

    level_bounds.push(cells.size)
    level = next_level
  }

  Octree { cells, level_bounds, order }
}

fn divide(points: [Point], leaf_size: Size, least_radius: F64) -> Division {
  var low = points[0].position, high = low
  for point in points {
    (low, high) = (low.min(point.position), high.max(point.position))
  }

  center = (low + high) / 2.0
  var farthest = 0.0
  for point in points {
    farthest = max(farthest, (point.position - center).length_squared())
  }

  radius = farthest.sqrt()
  spread = spread_of(points, center, radius)
  if points.size <= leaf_size or radius <= least_radius {
    return Division { center, spread, parts: [] }
  }

  longest = (high - low).max_abs_component()
  cuts = vec3(cut(low.x, high.x, longest), cut(low.y, high.y, longest), cut(low.z, high.z, longest))
  var counts = [0; 8]
  for point in points { counts[octant(point.position, cuts)] += 1 }

  var parts = List.filled(8, List<Point>())
  for k, count in counts { parts[k].reserve(count) }
  for point in points { parts[octant(point.position, cuts)].push(point) }
  parts.retain(part => not part.is_empty())
  Division { center, spread, parts }
}

// Returns the radius that an expansion's error goes by. That error grows as a high power of each
// point's distance from the center, so this is the distances' 8-norm: about two thirds of the
// radius for an even cube, and all of it for clumps at the edge. It's taken both by count, as
// matters for a target, and by strength, as matters for a source. The floor keeps a few outlying
// points well inside the range where the series converges.
fn spread_of(points: [Point], center: Vector, radius: F64) -> F64 {
  if radius == 0.0 { return 0.0 }

  var by_count = 0.0, by_weight = 0.0, total_weight = 0.0
  for point in points {
    share = (point.position - center).length_squared() / (radius * radius)
    power = (share * share) * (share * share)
    by_count += power
    by_weight += power * point.weight
    total_weight += point.weight
  }

  // With no strength at all, the second is 0 / 0.
  mean = (by_count / F64(points.size)).max_ignoring_nan(by_weight / total_weight)
  radius * max(mean.sqrt().sqrt().sqrt(), least_spread)
}

// A cell's spread is at least this share of its radius.
const least_spread = 0.6

// Returns where to cut one side of a box. A short side is cut at its end, which leaves it whole,
// so that cells stay close to cubes.
fn cut(low: F64, high: F64, longest: F64) -> F64 {
  if high - low < 0.7 * longest { return high }

  // The middle of two adjacent floats can round up to the higher, which would part nothing.
  middle = (low + high) / 2.0
  if middle < high { middle } else { low }
}

fn octant(position: Vector, cuts: Vector) -> Int {
  Int(position.x > cuts.x) + 2 * Int(position.y > cuts.y) + 4 * Int(position.z > cuts.z)
}
