// Sums close neighbors directly.
//
// Each lane of a vector holds one target, which takes its sources one at a time, in the order of
// its list. With r the offset from a source of strength a to a target of strength b, and
// ρ² = r² + core²,
//   velocity = Σ (a × r) / ρ³
//   stretching = b × (Σ a / ρ³) - 3 Σ r (b · (a × r)) / ρ⁵
import ./octree { Cell }
import ./particle { Particle, Rate, Vector }
import ./roots
import ./rows { Row, Rows, lane, lanes, rows_of, zero_row, zero_rows }
import ./targets { Targets }

// Some of a leaf's particles, and their three sums so far.
data TargetRow {
  position: Rows = zero_rows,
  strength: Rows = zero_rows,
  velocity: Rows = zero_rows,
  spin: Rows = zero_rows,
  strain: Rows = zero_rows,
}

// Sources are copied side by side, up to this many at once, so that one long loop runs over them.
const run_size = 4608

// Coordinates and the core may be this large, and the core as small as its reciprocal. That keeps
// ρ² where `roots` is exact.
pub const max_length = 1e18

pub inline fn is_in_reach(position: Vector) -> Bool {
  position.x.abs() <= max_length
    and position.y.abs() <= max_length
    and position.z.abs() <= max_length
}

// What there is to sum: each cell of the tree, and the particles of those that are near.
pub data Sources {
  cells: [Cell],
  particles: [List<Particle>],
  core: F64,
  targets: Targets = :particles,
}

// Returns 4π times the rate that the `near` cells give to each of a leaf's `particles`.
pub fn rates(sources: Sources, leaf: Cell, particles: [Particle], near: [u32]) -> List<Rate> {
  require 1.0 / max_length <= sources.core <= max_length
  require particles.all(each => is_in_reach(each.position))

  // If the targets are the particles, each source is some leaf's own, and is checked there.
  require sources.targets is :particles
    or near.all(index => sources.particles[index].all(each => is_in_reach(each.position)))
  claim result.size == leaf.count()

  Sources { cells, core, .. } = sources
  var all = particles.chunks(lanes).map(row => {
    TargetRow {
      position: rows_of(row, each => each.position),
      strength: rows_of(row, each => each.strength),
    }
  })

  var run = List<Particle>()
  count = near.sum(index => cells[index].count())
  run.reserve(min(run_size, count))

  // Where the leaf's own particles start, counting from the start of the run. A point isn't in it.
  var own = if sources.targets is :particles { own_position(cells, leaf, near) } else { count }
  for index in near {
    var rest = sources.particles[index][..cells[index].count()]
    while run.size + rest.size > run_size {
      room = run_size - run.size
      run.extend(rest[..room])
      add_run(edit all, particles.size, run, own, core * core)
      run.clear()
      own -= run_size
      rest = rest[room..]
    }

    run.extend(rest)
  }

  add_run(edit all, particles.size, run, own, core * core)
  List.filled_by(leaf.count(), at => all[at / lanes].rate(at % lanes))
}

// Returns 4π times the velocity that the sources give at each position. A particle gives itself
// none, so it needn't be left out.
pub fn velocities(sources: [Particle], positions: [Vector], core: F64) -> List<Vector> {
  require 1.0 / max_length <= core <= max_length
  require sources.all(each => is_in_reach(each.position)), positions.all(each => is_in_reach(each))

  var all = positions.chunks(lanes).map(row => TargetRow { position: rows_of(row, each => each) })
  add_run(edit all, positions.size, sources, sources.size, core * core)
  List.filled_by(positions.size, at => lane(all[at / lanes].velocity, at % lanes))
}

// Returns how many sources come before the leaf's own particles. That's all of them, if the leaf
// isn't near itself.
fn own_position(cells: [Cell], leaf: Cell, near: [u32]) -> Int {
  var before = 0
  for index in near {
    cell = cells[index]
    if cell.start <= leaf.start < cell.end { return before + leaf.start - cell.start }
    before += cell.count()
  }

  before
}

fn TargetRow.rate(self, k: Size) -> Rate {
  stretching = lane(@strength, k).cross(lane(@spin, k)) - lane(@strain, k) * 3.0
  Rate { velocity: lane(@velocity, k), stretching }
}

// One source's pairs with a row of targets, on their way through `add_run`. A guess fills half of
// its row, and the other half keeps the rows aligned.
data Pairs {
  offset: Rows = zero_rows,
  squared: Row = zero_row,
  inverse: Row = zero_row,
  guess: [F32; 2 * lanes] = [0.0; 2 * lanes],
}

// A pair's work is one long chain, which a processor can't overlap with enough of the next ones. So
// sources come in groups, and each pass of a loop takes five groups through a different stage each:
// measure, guess, improve, finish and add.
const group_size = 3
const lead = 4

// Group n is at n % 8.
type Pipeline = [[Pairs; group_size]; 8]

// Adds some sources to the sums of `count` targets. Source `own + k`, if there is one, is target k.
simd fn add_run(
  edit all: [TargetRow],
  count: Size,
  sources: [Particle],
  own: Int,
  core_squared: F64,
) {
  proved require is_a_cores_square(core_squared)

  var pipeline: Pipeline = [[Pairs {}; group_size]; 8]
  for row, edit targets in all {
    first = row * lanes
    if count - first > half_row {
      var now = TargetRow {}
      copy_lanes<lanes>(targets, edit now)
      add_to_row(edit now, sources, own + first, core_squared, edit pipeline)
      copy_lanes<lanes>(now, edit targets)
    } else {
      var now = TargetRow {}
      copy_lanes<half_row>(targets, edit now)
      add_plainly<half_row>(edit now, sources, own + first, core_squared, edit pipeline[0][0])
      copy_lanes<half_row>(now, edit targets)
    }
  }
}

// A last row with no more targets than this takes narrower vectors, and the divider keeps up.
const half_row = lanes / 2

inline fn add_to_row(
  edit targets: TargetRow,
  sources: [Particle],
  own: Int,
  core_squared: F64,
  edit pipeline: Pipeline,
) {
  // Stages that are before the first group or past the last do work that nothing reads.
  groups = sources.size / group_size
  for pass in 0..(if groups == 0 { 0 } else { lead }) {
    next = sources[min(pass, groups - 1) * group_size..][..group_size]
    for j in 0..group_size {
      prepare(targets, next[j].position, core_squared, pass, j, edit pipeline)
    }
  }

  for done in 0..groups {
    first = done * group_size
    if own - group_size < first < own + lanes {
      for j in 0..group_size { leave_out(first + j - own, edit pipeline[done & 7][j]) }
    }

    next = sources[min(done + lead, groups - 1) * group_size..][..group_size]
    last = sources[first..][..group_size]
    for j in 0..group_size {
      prepare(targets, next[j].position, core_squared, done + lead, j, edit pipeline)
      add_pairs<lanes>(edit targets, last[j].strength, pipeline[done & 7][j])
    }
  }

  rest = groups * group_size
  add_plainly<lanes>(edit targets, sources[rest..], own - rest, core_squared, edit pipeline[0][0])
}

// Adds one source at a time to the first n lanes. A lane is left out by its number, which can only
// be done in memory, so just that goes through `spare`.
inline fn add_plainly<n>(
  edit targets: TargetRow,
  sources: [Particle],
  own: Int,
  core_squared: F64,
  edit spare: Pairs,
) {
  for at, source in sources {
    var pairs = Pairs {}
    measure<n>(targets, source.position, core_squared, edit pairs)
    for k in 0..n { spare.inverse[k] = 1.0 / pairs.squared[k].sqrt() }
    leave_out(at - own, edit spare)
    for k in 0..n { pairs.inverse[k] = spare.inverse[k] }
    add_pairs<n>(edit targets, source.strength, pairs)
  }
}

// Takes one source of each of four groups through a stage, where `newest` is being measured.
//
// The first source of a group gets its 1 / ρ from the divider, and the others by multiplying, which
// keeps both kinds of unit busy. The divider's two slow steps are kept apart for the same reason.
inline fn prepare(
  targets: TargetRow,
  source: Vector,
  core_squared: F64,
  newest: Int,
  j: Int,
  edit pipeline: Pipeline,
) {
  measure<lanes>(targets, source, core_squared, edit pipeline[newest & 7][j])

  edit measured = pipeline[(newest - 1) & 7][j]
  if j == 0 {
    for k in 0..lanes { measured.inverse[k] = measured.squared[k].sqrt() }
  } else {
    for k in 0..lanes { measured.guess[k] = roots.guess(measured.squared[k]) }
    edit guessed = pipeline[(newest - 2) & 7][j]
    for k in 0..lanes {
      guessed.inverse[k] = roots.improve(guessed.squared[k], guessed.guess[k])
    }
  }

  edit improved = pipeline[(newest - 3) & 7][(j + 2) % group_size]
  if j == 1 {
    for k in 0..lanes { improved.inverse[k] = 1.0 / improved.inverse[k] }
  } else {
    for k in 0..lanes {
      improved.inverse[k] = roots.finish(improved.squared[k], improved.inverse[k])
    }
  }
}

// Copying a lane at a time lets `now` stay in registers.
inline fn copy_lanes<n>(from: TargetRow, edit to: TargetRow) {
  for axis in 0..3 {
    for k in 0..n {
      to.position[axis][k] = from.position[axis][k]
      to.strength[axis][k] = from.strength[axis][k]
      to.velocity[axis][k] = from.velocity[axis][k]
      to.spin[axis][k] = from.spin[axis][k]
      to.strain[axis][k] = from.strain[axis][k]
    }
  }
}

// Whether a lane's ρ² is in the range of `roots`, if its lengths are ones that `rates` accepts.
spec fn keeps_range(
  targets: TargetRow,
  source: Vector,
  core_squared: F64,
  pairs: Pairs,
  k: Int,
) -> Bool {
  0 <= k < lanes
    and if is_in_reach(lane(targets.position, k))
        and is_in_reach(source)
        and is_a_cores_square(core_squared) {
          roots.is_in_range(pairs.squared[k])
        }
}

spec fn is_a_cores_square(x: F64) -> Bool {
  roots.least * 2.0 <= x <= 2.0 * max_length * max_length
}

inline fn measure<n>(targets: TargetRow, source: Vector, core_squared: F64, edit pairs: Pairs) {
  claim every k in 0..n { keeps_range(targets, source, core_squared, pairs, k) }

  for k in 0..n {
    invariant every done in 0..k { keeps_range(targets, source, core_squared, pairs, done) }

    x = targets.position[0][k] - source.x
    y = targets.position[1][k] - source.y
    z = targets.position[2][k] - source.z
    (pairs.offset[0][k], pairs.offset[1][k], pairs.offset[2][k]) = (x, y, z)
    pairs.squared[k] = x.mul_add(x, y.mul_add(y, z.mul_add(z, core_squared)))
  }
}

// A particle's own term would cancel, but with a small core it would first swamp `spin`.
inline fn leave_out(k: Int, edit pairs: Pairs) {
  if 0 <= k < lanes { pairs.inverse[k] = 0.0 }
}

inline fn add_pairs<n>(edit targets: TargetRow, a: Vector, pairs: Pairs) {
  for k in 0..n {
    (x, y, z) = (pairs.offset[0][k], pairs.offset[1][k], pairs.offset[2][k])
    inverse_squared = pairs.inverse[k] * pairs.inverse[k]
    weight = inverse_squared * pairs.inverse[k]
    turn_x = a.y.mul_add(z, -(a.z * y))
    turn_y = a.z.mul_add(x, -(a.x * z))
    turn_z = a.x.mul_add(y, -(a.y * x))
    b = lane(targets.strength, k)
    along = b.x.mul_add(turn_x, b.y.mul_add(turn_y, b.z * turn_z))
    add_scaled(edit targets.velocity, k, turn_x, turn_y, turn_z, weight)
    add_scaled(edit targets.spin, k, a.x, a.y, a.z, weight)
    add_scaled(edit targets.strain, k, x, y, z, along * (weight * inverse_squared))
  }
}

inline fn add_scaled(edit sums: Rows, k: Size, x: F64, y: F64, z: F64, scale: F64) {
  sums[0][k] = x.mul_add(scale, sums[0][k])
  sums[1][k] = y.mul_add(scale, sums[1][k])
  sums[2][k] = z.mul_add(scale, sums[2][k])
}
