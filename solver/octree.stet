// Sorts particles into an octree.
//
// Each cell is cut through the middle of its own points' bounding box, and not on a fixed grid. So
// a distant stray doesn't crowd the other points into one cell, and every cut makes progress.
part lemmas/octree

import parallel
import vectors { vec3 }
import ./flow { Flow }
import ./particle { Particle, Vector }
import ./rows { Row, Rows, greater, lane, lanes, lesser, set_lane, zero_row, zero_rows }

// A cell holds the places `start..end` of the sorted order, which lie around `center` as
// `spread_of` measures. Its children are the cells `first_child..child_end`, and share out those
// places.
pub data Cell {
  start: Size,
  end: Size,
  center: Vector,
  spread: F64,
  weight: F64 = 0.0,  // The sum of the sizes of its strengths.
  parent: Size,       // The root is its own parent.
  first_child: Size,
  child_end: Size,
}

pub fn Cell.is_leaf(self) -> Bool { @first_child == @child_end }

pub fn Cell.count(self) -> Int { @end - @start }

pub spec fn Cell.holds(self, spot: Int) -> Bool { @start <= spot < @end }

pub type Octree {
  // The root comes first, and then each level in turn.
  pub readonly cells: List<Cell>,
  // Level k is the cells `level_bounds[k]..level_bounds[k + 1]`.
  pub readonly level_bounds: List<Size>,
  // The index of the point that's at each place. They rise within each leaf.
  pub readonly order: List<Size>,
} where has_root(cells, order.size), is_shared_out(cells), leaves_rise(cells, order)
  // The order holds each particle once, and nothing else.
  claim has_each_once(@order)

spec fn has_each_once(order: [Size]) -> Bool {
  every index: Size { order.count_of(index) == Int(index < order.size) }
}

pub spec fn has_no_repeats(order: [Size]) -> Bool {
  every a, first in order {
    every b, second in order { a == b or first != second }
  }
}

fn has_root(cells: [Cell], count: Size) -> Bool {
  count > 0
    and cells.size > 0
    and cells[0].start == 0
    and cells[0].end == count
    and cells[0].parent == 0
}

fn leaves_rise(cells: [Cell], order: [Size]) -> Bool {
  cells.all(cell => not cell.is_leaf() or rises(order, cell.start, cell.end))
}

// Whether the indexes at the places `start..end` are in order.
pub fn rises(order: [Size], start: Size, end: Size) -> Bool {
  start <= end <= order.size and every place in start + 1..end { order[place - 1] < order[place] }
}

// Whether each cell's children come after it, and hold just its places, with no gap and no overlap.
pub fn is_shared_out(cells: [Cell]) -> Bool {
  every index, cell in cells {
    cell.is_leaf() or (index < cell.first_child and is_shared_by_children(cells, cell))
  }
}

pub fn is_shared_by_children(cells: [Cell], cell: Cell) -> Bool {
  (first, end) = (cell.first_child, cell.child_end)
  first < end <= cells.size
    and cells[first].start == cell.start
    and cells[end - 1].end == cell.end
    and (every child in first..end { cells[child].start <= cells[child].end })
    and (every child in first + 1..end { cells[child - 1].end == cells[child].start })
}

pub fn Octree.depth(self) -> Int { @level_bounds.size - 1 }

// A cell is a leaf if it has at most `leaf_size` points, or its radius is at most `least_radius`.
// The points of a cell with more than `most_held` are never all in memory. That changes no result.
data Limits { leaf_size: Size, least_radius: F64, most_held: Size }

fn Limits.is_leaf(self, count: Size, radius: F64) -> Bool {
  count <= @leaf_size or radius <= @least_radius
}

// Each cut leaves a box's longest side at most 0.7 as long. So about 125 levels get from the widest
// flow that a solver accepts down to its least radius, and only a bug could run out of these.
const most_levels = 200

// How many levels there may be below a cell.
type Levels = Int where 0 <= it <= most_levels

// The room that a `decreases` leaves for the calls between a cell and its child.
const calls_in_level = 19

// A cell and all those below it, before they're numbered.
data Node { count: Size, center: Vector, spread: F64, weight: F64, children: List<Node> = [] }

spec fn node_count(nodes: [Node]) -> Int {
  claim result >= 0

  nodes.sum(node => node.size())
}

spec fn Node.size(self) -> Int {
  claim result > 0

  1 + @children.sum(child => child.size())
}

// Builds the tree of some finite particles, within some `Limits`.
pub fn build(flow: Flow, leaf_size: Size, least_radius: F64, most_held: Size = 65_536) -> Octree {
  require flow.size() > 0, leaf_size > 0, most_held > 0
  claim result.order.size == flow.size()

  (root, order) = grow_root(flow, Limits { leaf_size, least_radius, most_held })
  (cells, level_bounds) = number_cells(root)
  Octree { cells, level_bounds, order }
}

// Returns a tree's cells, a level at a time, and the bounds of the levels.
fn number_cells(take root: Node) -> (List<Cell>, List<Size>) {
  claim terminates

  var level: List<Node> = [root]
  var cells: List<Cell> = [level[0].cell(0, 0)], level_bounds: List<Size> = [0], parent = 0
  while not level.is_empty() {
    decreases node_count(level)

    level_bounds.push(cells.size)
    spec nodes = level
    for at, node in take replace(edit level, []) {
      invariant node_count(level) + at == node_count(nodes[..at])

      first_child = cells.size
      var start = cells[parent].start
      for child in node.children {
        cells.push(child.cell(start, parent))
        start += child.count
      }

      cells[parent] = Cell { ..cells[parent], first_child, child_end: cells.size }
      level.append(take node.children)
      parent += 1
    }
  }

  (cells, level_bounds)
}

// Returns the cell of all the particles, and their indexes in the tree's order.
fn grow_root(flow: Flow, limits: Limits) -> (Node, List<Size>) {
  claim result.1.size == flow.size() and has_each_once(result.1)

  var order = List<Size>.filled_by(flow.size(), index => index)
  root = grow(flow, edit order, limits, most_levels)
  (root, order)
}

fn node_of(count: Size, center: Vector, radius: F64, powers: Powers) -> Node {
  Node { count, center, spread: spread_of(powers, count, radius), weight: powers.total_weight }
}

fn Node.cell(self, start: Size, parent: Size) -> Cell {
  Cell {
    start,
    end: start + @count,
    center: @center,
    spread: @spread,
    weight: @weight,
    parent,
    first_child: 0,
    child_end: 0,
  }
}

// Some of a cell's points, with the size of each one's strength. Spare lanes repeat the last.
data Points { position: Rows = zero_rows, weight: Row = zero_row }

// A cell that's too large to hold is read in batches, this many at a time.
const batches_held = 64

// Returns the cell of some points, and sorts their indexes into the tree's order.
fn grow(flow: Flow, edit indexes: [Size], limits: Limits, levels: Levels) -> Node {
  decreases calls_in_level * levels + 1
  claim is_permutation(indexes, old indexes)

  if indexes.size <= limits.most_held {
    return grow_held(flow, read_points(flow, indexes), edit indexes, limits, levels)
  }

  var (node, sorted) = measure_in_batches(flow, indexes, limits)
  if sorted.is_empty() { return node }
  bounds = join_batches(sorted, edit indexes)
  node.children = grow_each(flow, Held {}, edit indexes, bounds, limits, levels - 1)
  node
}

// A cell's points, and where each was before the sort. With none, its children read their own.
data Held { points: [Points] = [], origins: [Size] = [] }

// Grows a child between each two bounds, on several threads. `indexes` starts at the first bound.
// The prover can't see that a recursion through `parallel.map_parts` ends, so this does the
// halving.
fn grow_each(
  flow: Flow,
  held: Held,
  edit indexes: [Size],
  bounds: [Int],
  limits: Limits,
  levels: Levels,
) -> List<Node> {
  require 2 <= bounds.size <= 9
  decreases calls_in_level * levels + 2 * bounds.size
  claim is_permutation(indexes, old indexes)

  if bounds.size > 2 {
    middle = bounds[bounds.size / 2] - bounds[0]
    grow_halves(flow, held, edit indexes[..middle], edit indexes[middle..], bounds, limits, levels)
  } else if held.points.is_empty() {
    [grow(flow, edit indexes, limits, levels)]
  } else {
    own = pick(held.points, held.origins[bounds[0]..bounds[1]])
    [grow_held(flow, own, edit indexes, limits, levels)]
  }
}

fn grow_halves(
  flow: Flow,
  held: Held,
  edit low: [Size],
  edit high: [Size],
  bounds: [Int],
  limits: Limits,
  levels: Levels,
) -> List<Node> {
  require 3 <= bounds.size <= 9
  decreases calls_in_level * levels + 2 * bounds.size - 1
  claim is_permutation(low, old low) and is_permutation(high, old high)

  half = bounds.size / 2
  var (nodes, later) = parallel.both_complete(
    () => grow_each(flow, held, edit low, bounds[..half + 1], limits, levels),
    () => grow_each(flow, held, edit high, bounds[half..], limits, levels),
  )
  nodes.append(later)
  nodes
}

// Some of a cell's indexes, sorted by octant, and how many are in each.
type Batch { indexes: List<Size>, counts: [Size; 8] }
  claim @counts.sum() == @indexes.size

// How often some batches hold an index, in the octants below k.
spec fn times_below(batches: [Batch], k: Int, index: Int) -> Int {
  batches.sum(batch => batch.below(k).count_of(index))
}

spec fn Batch.below(self, k: Int) -> [Int] {
  @indexes[..@counts[..k.clamp(0, 8)].sum().clamp(0, @indexes.size)]
}

// Returns a cell without its children, and its batches unless it's a leaf. Each of the three
// passes needs what the last one found, so the points are read three times.
fn measure_in_batches(flow: Flow, indexes: [Size], limits: Limits) -> (Node, List<Batch>) {
  claim result.1.is_empty() or every index: Size {
    result.1.sum(batch => batch.indexes.count_of(index)) == indexes.count_of(index)
  }

  batches = indexes.chunks(limits.most_held.ceil_div(batches_held)).list()
  boxes = parallel.map(batches, batch => bounds_of(read_points(flow, batch)))
  var box = boxes[0]
  for other in boxes {
    box = Bounds { low: box.low.min(other.low), high: box.high.max(other.high) }
  }

  center = box.center()
  var radius = 0.0, sorted = List<Batch>()
  measured = parallel.map(batches, batch => {
    points = read_points(flow, batch)
    var own = copy batch
    counts = sort_by_octant(edit own, octants_of(points, box.cuts())[..batch.size])
    (radius_of(points, center), Batch { indexes: own, counts })
  })

  spec made = measured
  for at, (farthest, batch) in take measured {
    invariant sorted.size == at and every k in 0..at { sorted[k].indexes == made[k].1.indexes }

    radius = max(radius, farthest)
    sorted.push(batch)
  }

  prove every index: Size {
    sorted.sum(batch => batch.indexes.count_of(index)) == indexes.count_of(index)
  } by {
    batches_hold_all(batches, sorted, index)
  }

  var powers = Powers {}
  for held in batches.chunks(batches_held) {
    for at, points in parallel.map(held, batch => read_points(flow, batch)) {
      add_powers(edit powers, points, held[at].size, center, radius)
    }
  }

  if limits.is_leaf(indexes.size, radius) { sorted = [] }
  (node_of(indexes.size, center, radius, powers), sorted)
}

// Lays out the batches' indexes by octant, and returns the bounds of the octants that have any.
fn join_batches(take batches: List<Batch>, edit indexes: [Size]) -> List<Int> {
  claim every index: Size {
    indexes.count_of(index) == (old batches).sum(batch => batch.indexes.count_of(index))
  }

  var bounds: List<Int> = [0], end = 0
  for k in 0..8 {
    for at, batch in batches {
      invariant every index: Size {
        indexes[..end].count_of(index)
          == times_below(batches[..at], k + 1, index) + times_below(batches[at..], k, index)
      }

      part = batch.indexes[batch.counts[..k].sum()..][..batch.counts[k]]
      prove batch.below(k + 1) == batch.below(k) + part
      spec done = indexes[..end]
      indexes[end..][..part.size].copy_from(part)
      prove indexes[..end + part.size] == done + part
      end += part.size
    }

    if bounds.last() != end { bounds.push(end) }
  }

  if end != indexes.size { panic("the batches hold as many indexes as their cell") }
  prove every index: Size {
    times_below(batches, 8, index) == batches.sum(batch => batch.indexes.count_of(index))
  } by {
    all_are_below_eight(batches, index)
  }

  bounds
}

// A cell with no more points than this is finished by one thread.
const few_points = 1500

// Does what `grow` does, for a cell whose points have been read.
fn grow_held(
  flow: Flow,
  take points: List<Points>,
  edit indexes: [Size],
  limits: Limits,
  levels: Levels,
) -> Node {
  decreases calls_in_level * levels
  claim is_permutation(indexes, old indexes)

  count = indexes.size
  box = bounds_of(points)
  center = box.center()
  radius = radius_of(points, center)
  var powers = Powers {}
  add_powers(edit powers, points, count, center, radius)
  var node = node_of(count, center, radius, powers)
  if limits.is_leaf(count, radius) { return node }

  // Where each point was before the sort.
  var origins = List<Size>.filled_by(count, at => at), bounds: List<Int> = [0]
  spec unsorted = origins
  counts = sort_by_octant(edit origins, octants_of(points, box.cuts())[..count])
  for size in counts {
    if size > 0 { bounds.push(bounds[bounds.size - 1] + size) }
  }

  sorted = origins.map(at => indexes[at])
  proof picks_each_once(indexes, unsorted, origins, sorted)
  indexes.copy_from(sorted)
  if counts.any(size => 4 * size > 3 * count) {
    // A chain of such cells would hold nearly the same points at every level.
    (points, origins) = ([], [])
    node.children = grow_each(flow, Held {}, edit indexes, bounds, limits, levels - 1)
  } else if count > few_points {
    node.children =
      grow_each(flow, Held { points, origins }, edit indexes, bounds, limits, levels - 1)
  } else {
    for k in 0..bounds.size - 1 {
      (start, end) = (bounds[k], bounds[k + 1])
      own = pick(points, origins[start..end])
      node.children.push(grow_held(flow, own, edit indexes[start..end], limits, levels - 1))
    }
  }

  node
}

fn read_points(flow: Flow, indexes: [Size]) -> List<Points> {
  points_of(indexes, index => {
    Particle { position, strength } = flow.at(index)
    (position, greater(greater(strength.x.abs(), strength.y.abs()), strength.z.abs()))
  })
}

fn pick(points: [Points], chosen: [Size]) -> List<Points> {
  points_of(
    chosen,
    at => (lane(points[at / lanes].position, at % lanes), points[at / lanes].weight[at % lanes]),
  )
}

inline fn points_of(indexes: [Size], point: fn(Size) -> (Vector, F64)) -> List<Points> {
  var all = List.filled(indexes.size.ceil_div(lanes), Points {})
  for row, edit points in all {
    for k in 0..lanes {
      (position, weight) = point(indexes[min(row * lanes + k, indexes.size - 1)])
      set_lane(edit points.position, k, position)
      points.weight[k] = weight
    }
  }

  all
}

// The lowest and the highest corner of a bounding box.
data Bounds { low: Vector, high: Vector }

fn Bounds.center(self) -> Vector { (@low + @high) / 2.0 }

fn Bounds.cuts(self) -> Vector {
  Bounds { low, high } = self
  longest = (high - low).max_abs_component()
  vec3(cut(low.x, high.x, longest), cut(low.y, high.y, longest), cut(low.z, high.z, longest))
}

simd fn bounds_of(points: [Points]) -> Bounds {
  var lows = [[F64.infinity(); lanes]; 3], highs = [[-F64.infinity(); lanes]; 3]
  for row in points {
    for axis in 0..3 {
      for k in 0..lanes {
        lows[axis][k] = lesser(row.position[axis][k], lows[axis][k])
        highs[axis][k] = greater(row.position[axis][k], highs[axis][k])
      }
    }
  }

  var low = [F64.infinity(); 3], high = [-F64.infinity(); 3]
  for axis in 0..3 {
    for k in 0..lanes {
      (low[axis], high[axis]) =
        (lesser(lows[axis][k], low[axis]), greater(highs[axis][k], high[axis]))
    }
  }

  Bounds { low: vec3(low[0], low[1], low[2]), high: vec3(high[0], high[1], high[2]) }
}

simd fn radius_of(points: [Points], center: Vector) -> F64 {
  var squares = [0.0; lanes], farthest = 0.0
  for row in points {
    for k in 0..lanes {
      squares[k] = greater((lane(row.position, k) - center).length_squared(), squares[k])
    }
  }

  for k in 0..lanes { farthest = greater(squares[k], farthest) }
  farthest.sqrt()
}

simd fn octants_of(points: [Points], cuts: Vector) -> List<u8> {
  var octants = List.filled(points.size * lanes, u8(0))
  for at, row in points {
    edit found = octants[at * lanes..][..lanes]
    for k in 0..lanes { found[k] = u8(octant(lane(row.position, k), cuts)) }
  }

  octants
}

// Returns how many indexes are in each octant.
fn sort_by_octant(edit indexes: [Size], octants: [u8]) -> [Size; 8] {
  require octants.size == indexes.size
  claim is_permutation(indexes, old indexes)
  claim result.sum() == indexes.size

  var counts: [Size; 8] = [0; 8], next = [0; 8]
  for at, each in octants {
    invariant counts.sum() == at
    invariant every k in 0..8 { counts[k] == octants[..at].count(other => other == k) }

    counts[each] += 1
  }

  for k in 1..8 {
    invariant next[0] == 0 and every j in 1..k { next[j] == next[j - 1] + counts[j - 1] }

    next[k] = next[k - 1] + counts[k - 1]
  }

  spec starts = next
  prove every k in 0..8 {
    every j in 0..k { starts[j] + counts[j] <= starts[k] }
  }

  // This is `indexes`, with -1 in each place that hasn't been written yet.
  spec var written = range_list(0, indexes.size).map(_ => -1)
  for at, index in copy indexes {
    invariant every k in 0..8 {
      next[k] == starts[k] + octants[..at].count(other => other == k)
    }

    invariant written.size == indexes.size and written.count_of(-1) == indexes.size - at
    invariant every spot, each in written { each == -1 or each == indexes[spot] }
    invariant every k in 0..8 {
      every spot, each in written { each == -1 or not (next[k] <= spot < starts[k] + counts[k]) }
    }

    invariant every other: Size {
      written.count_of(other) == (old indexes)[..at].count_of(other)
    }

    own = octants[at]
    place = next[own]
    prove starts[own] <= place < starts[own] + counts[own]
    indexes[place] = index
    spec written = written.with_item_at(place, index)
    next[own] = place + 1
  }

  prove written == indexes
  prove every index: Size { indexes.count_of(index) == (old indexes).count_of(index) }
  counts
}

// Returns the radius that an expansion's error goes by. That error grows as a high power of each
// point's distance from the center, so this is the distances' 8-norm: about two thirds of the
// radius for an even cube, and all of it for clumps at the edge. It's taken both by count, as
// matters for a target, and by strength, as matters for a source. The floor keeps a few outlying
// points well inside the range where the series converges.
fn spread_of(powers: Powers, count: Size, radius: F64) -> F64 {
  if radius == 0.0 { return 0.0 }

  // With no strength at all, the second is 0 / 0.
  mean = (powers.by_count / F64(count)).max_ignoring_nan(powers.by_weight / powers.total_weight)
  radius * max(mean.sqrt().sqrt().sqrt(), least_spread)
}

// Sums of the eighth powers of points' distances from a center, in units of the radius.
data Powers { by_count: F64 = 0.0, by_weight: F64 = 0.0, total_weight: F64 = 0.0 }

simd fn add_powers(edit sums: Powers, points: [Points], count: Size, center: Vector, radius: F64) {
  var (by_count, by_weight, total_weight) = (sums.by_count, sums.by_weight, sums.total_weight)
  for at, row in points {
    var powers = [0.0; lanes]
    for k in 0..lanes {
      share = (lane(row.position, k) - center).length_squared() / (radius * radius)
      powers[k] = (share * share) * (share * share)
    }

    // The points are added up one at a time, in order.
    for k in 0..min(lanes, count - at * lanes) {
      by_count += powers[k]
      by_weight += powers[k] * row.weight[k]
      total_weight += row.weight[k]
    }
  }

  sums = Powers { by_count, by_weight, total_weight }
}

// A cell's spread is at least this share of its radius.
pub const least_spread = 0.6

// Returns where to cut one side of a box. A short side is cut at its end, which leaves it whole,
// so that cells stay close to cubes.
fn cut(low: F64, high: F64, longest: F64) -> F64 {
  if high - low < 0.7 * longest { return high }

  // The middle of two adjacent floats can round up to the higher, which would part nothing.
  middle = (low + high) / 2.0
  if middle < high { middle } else { low }
}

inline fn octant(position: Vector, cuts: Vector) -> Int {
  Int(position.x > cuts.x) + 2 * Int(position.y > cuts.y) + 4 * Int(position.z > cuts.z)
}
