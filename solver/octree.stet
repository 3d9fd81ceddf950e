// Sorts particles into an octree, a level at a time.
//
// Each cell is cut through the middle of its own points' bounding box, and not on a fixed grid. So
// a distant stray doesn't crowd the other points into one cell, and every cut makes progress.
import parallel
import vectors { vec3 }
import ./particle { Flow, Particle, Vector }
import ./rows { Row, Rows, lane, lanes, set_lane, zero_row, zero_rows }

// A cell holds the places `start..end` of the sorted order, which lie around `center` as
// `spread_of` measures. Its children are the cells `first_child..child_end`, and share out those
// places.
pub data Cell {
  start: Size,
  end: Size,
  center: Vector,
  spread: F64,
  parent: Size,  // The root is its own parent.
  first_child: Size,
  child_end: Size,
}

pub fn Cell.is_leaf(self) -> Bool { @first_child == @child_end }

pub fn Cell.count(self) -> Int { @end - @start }

pub type Octree {
  // The root comes first, and then each level in turn.
  pub readonly cells: List<Cell>,
  // Level k is the cells `level_bounds[k]..level_bounds[k + 1]`.
  pub readonly level_bounds: List<Size>,
  // The index of the point that's at each place. They rise within each leaf.
  pub readonly order: List<Size>,
} where is_shared_out(cells)

// Whether each cell's children hold just its places, with no gap and no overlap.
pub fn is_shared_out(cells: [Cell]) -> Bool {
  cells.all(cell => cell.is_leaf() or is_shared_by_children(cells, cell))
}

fn is_shared_by_children(cells: [Cell], cell: Cell) -> Bool {
  (first, end) = (cell.first_child, cell.child_end)
  first < end <= cells.size
    and cells[first].start == cell.start
    and cells[end - 1].end == cell.end
    and (every child in first..end { cells[child].start <= cells[child].end })
    and (every child in first + 1..end { cells[child - 1].end == cells[child].start })
}

pub fn Octree.depth(self) -> Int { @level_bounds.size - 1 }

// A cell's shape, and how many points are in each of its octants. A leaf has none in any.
data Division { center: Vector, spread: F64, counts: [Size; 8] = [0; 8] }

// Builds the tree of some finite particles. A cell is a leaf if it has at most `leaf_size` points,
// or its radius is at most `least_radius`.
pub fn build(flow: Flow, leaf_size: Size, least_radius: F64) -> Octree {
  require flow.size() > 0, leaf_size > 0

  var order = List<Size>.filled_by(flow.size(), index => index)
  var cells: List<Cell> = [undivided(0, flow.size(), 0)], level_bounds: List<Size> = [0], first = 0
  while first < cells.size {
    level_bounds.push(cells.size)

    // Between this level's cells are the places of earlier leaves, which are the odd parts.
    var bounds = List<Int>()
    for cell in cells[first..] { bounds.extend([cell.start, cell.end]) }
    divisions = parallel.map_parts(edit order, bounds, (part, edit indexes) => {
      if part % 2 == 1 { none } else { some(divide(flow, edit indexes, leaf_size, least_radius)) }
    })

    for found in divisions {
      Division { center, spread, counts } = found else continue
      first_child = cells.size
      var start = cells[first].start
      for count in counts {
        if count > 0 { cells.push(undivided(start, start + count, first)) }
        start += count
      }

      cells[first] = Cell { ..cells[first], center, spread, first_child, child_end: cells.size }
      first += 1
    }
  }

  Octree { cells, level_bounds, order }
}

fn undivided(start: Size, end: Size, parent: Size) -> Cell {
  Cell { start, end, center: Vector.zero(), spread: 0.0, parent, first_child: 0, child_end: 0 }
}

// Some of a cell's points, with the size of each one's strength. Spare lanes repeat the last.
data Points { position: Rows, weight: Row }

// A cell with more rows than this has them read on several threads.
const many_rows = 256

// Measures a cell. Unless it's a leaf, sorts its indexes by octant, keeping their order within
// each.
fn divide(flow: Flow, edit indexes: [Size], leaf_size: Size, least_radius: F64) -> Division {
  size = indexes.size.ceil_div(lanes)
  points = if size > many_rows {
    parallel.filled_by(size, row => read_points(flow, indexes[row * lanes..]))
  } else {
    List.filled_by(size, row => read_points(flow, indexes[row * lanes..]))
  }

  (low, high) = bounds_of(points)
  center = (low + high) / 2.0
  radius = radius_of(points, center)
  spread = spread_of(points, indexes.size, center, radius)
  if indexes.size <= leaf_size or radius <= least_radius { return Division { center, spread } }

  longest = (high - low).max_abs_component()
  cuts = vec3(cut(low.x, high.x, longest), cut(low.y, high.y, longest), cut(low.z, high.z, longest))
  octants = octants_of(points, cuts)
  Division { center, spread, counts: sort_by_octant(edit indexes, octants[..indexes.size]) }
}

inline fn read_points(flow: Flow, indexes: [Size]) -> Points {
  var points = Points { position: zero_rows, weight: zero_row }
  for k in 0..lanes {
    Particle { position, strength } = flow.at(indexes[min(k, indexes.size - 1)])
    set_lane(edit points.position, k, position)
    points.weight[k] = greater(greater(strength.x.abs(), strength.y.abs()), strength.z.abs())
  }

  points
}

// Returns the lowest and the highest corner of the points' bounding box.
simd fn bounds_of(points: [Points]) -> (Vector, Vector) {
  var lows = [[F64.infinity(); lanes]; 3], highs = [[-F64.infinity(); lanes]; 3]
  for row in points {
    for axis in 0..3 {
      for k in 0..lanes {
        lows[axis][k] = lesser(row.position[axis][k], lows[axis][k])
        highs[axis][k] = greater(row.position[axis][k], highs[axis][k])
      }
    }
  }

  var low = [F64.infinity(); 3], high = [-F64.infinity(); 3]
  for axis in 0..3 {
    for k in 0..lanes {
      (low[axis], high[axis]) =
        (lesser(lows[axis][k], low[axis]), greater(highs[axis][k], high[axis]))
    }
  }

  (vec3(low[0], low[1], low[2]), vec3(high[0], high[1], high[2]))
}

simd fn radius_of(points: [Points], center: Vector) -> F64 {
  var squares = [0.0; lanes], farthest = 0.0
  for row in points {
    for k in 0..lanes {
      squares[k] = greater((lane(row.position, k) - center).length_squared(), squares[k])
    }
  }

  for k in 0..lanes { farthest = greater(squares[k], farthest) }
  farthest.sqrt()
}

simd fn octants_of(points: [Points], cuts: Vector) -> List<u8> {
  var octants = List.filled(points.size * lanes, u8(0))
  for at, row in points {
    edit found = octants[at * lanes..][..lanes]
    for k in 0..lanes { found[k] = u8(octant(lane(row.position, k), cuts)) }
  }

  octants
}

// These take one instruction each, since they needn't look out for a NaN as `min` and `max` do.
inline fn lesser(a: F64, b: F64) -> F64 {
  if a < b { a } else { b }
}

inline fn greater(a: F64, b: F64) -> F64 {
  if a > b { a } else { b }
}

// Returns how many indexes are in each octant.
fn sort_by_octant(edit indexes: [Size], octants: [u8]) -> [Size; 8] {
  require octants.size == indexes.size

  var counts: [Size; 8] = [0; 8], next = [0; 8]
  for each in octants { counts[each] += 1 }
  for k in 1..8 { next[k] = next[k - 1] + counts[k - 1] }
  for at, index in copy indexes {
    indexes[next[octants[at]]] = index
    next[octants[at]] += 1
  }

  counts
}

// Returns the radius that an expansion's error goes by. That error grows as a high power of each
// point's distance from the center, so this is the distances' 8-norm: about two thirds of the
// radius for an even cube, and all of it for clumps at the edge. It's taken both by count, as
// matters for a target, and by strength, as matters for a source. The floor keeps a few outlying
// points well inside the range where the series converges.
simd fn spread_of(points: [Points], count: Size, center: Vector, radius: F64) -> F64 {
  if radius == 0.0 { return 0.0 }

  var by_count = 0.0, by_weight = 0.0, total_weight = 0.0
  for at, row in points {
    var powers = [0.0; lanes]
    for k in 0..lanes {
      share = (lane(row.position, k) - center).length_squared() / (radius * radius)
      powers[k] = (share * share) * (share * share)
    }

    // The points are added up one at a time, in order.
    for k in 0..min(lanes, count - at * lanes) {
      by_count += powers[k]
      by_weight += powers[k] * row.weight[k]
      total_weight += row.weight[k]
    }
  }

  // With no strength at all, the second is 0 / 0.
  mean = (by_count / F64(count)).max_ignoring_nan(by_weight / total_weight)
  radius * max(mean.sqrt().sqrt().sqrt(), least_spread)
}

// A cell's spread is at least this share of its radius.
const least_spread = 0.6

// Returns where to cut one side of a box. A short side is cut at its end, which leaves it whole,
// so that cells stay close to cubes.
fn cut(low: F64, high: F64, longest: F64) -> F64 {
  if high - low < 0.7 * longest { return high }

  // The middle of two adjacent floats can round up to the higher, which would part nothing.
  middle = (low + high) / 2.0
  if middle < high { middle } else { low }
}

inline fn octant(position: Vector, cuts: Vector) -> Int {
  Int(position.x > cuts.x) + 2 * Int(position.y > cuts.y) + 4 * Int(position.z > cuts.z)
}
