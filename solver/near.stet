// Sums close neighbors directly.
//
// Each lane of a vector holds one target, which takes its sources one at a time, in the order of
// its list. So no sum depends on the width of the processor's vectors.
import vectors { vec3 }
import ./octree { Cell }
import ./particle { Particle, Rate, Vector }

const lanes = 8

// A Vector in each lane.
type Rows = [[F64; lanes]; 3]

// Returns 4π times the rate that the `near` cells give to each of a leaf's particles. `particles`
// is in the tree's order.
pub fn rates(
  particles: [Particle],
  cells: [Cell],
  leaf: Cell,
  near: [u32],
  core: F64,
) -> List<Rate> {
  var out = List<Rate>()
  for first in leaf.start..leaf.end by lanes {
    add_row(particles, cells, first, min(lanes, leaf.end - first), near, core, edit out)
  }

  out
}

// Pushes the rates of the `count` particles that start at place `first`.
//
// With r the offset from a source of strength a to a target of strength b, and ρ² = r² + core²,
//   velocity = Σ (a × r) / ρ³
//   stretching = b × (Σ a / ρ³) - 3 Σ r (b · (a × r)) / ρ⁵
simd fn add_row(
  particles: [Particle],
  cells: [Cell],
  first: Size,
  count: Size,
  near: [u32],
  core: F64,
  edit out: List<Rate>,
) {
  require 1 <= count <= lanes

  // Spare lanes repeat the last target, and are dropped at the end.
  var places = [0; lanes], position = [[0.0; lanes]; 3], strength = [[0.0; lanes]; 3]
  for k in 0..lanes {
    places[k] = first + min(k, count - 1)
    set_lane(edit position, k, particles[places[k]].position)
    set_lane(edit strength, k, particles[places[k]].strength)
  }

  core_squared = core * core
  var velocity = [[0.0; lanes]; 3], spin = [[0.0; lanes]; 3], strain = [[0.0; lanes]; 3]
  for cell in near {
    start = cells[cell].start
    for at, source in particles[start..cells[cell].end] {
      a = source.strength
      for k in 0..lanes {
        x = position[0][k] - source.position.x
        y = position[1][k] - source.position.y
        z = position[2][k] - source.position.z
        inverse = 1.0 / x.mul_add(x, y.mul_add(y, z.mul_add(z, core_squared))).sqrt()
        inverse_squared = inverse * inverse

        // A particle's own term would cancel, but with a small core it would first swamp `spin`.
        weight = if places[k] == start + at { 0.0 } else { inverse_squared * inverse }
        turn_x = a.y.mul_add(z, -(a.z * y))
        turn_y = a.z.mul_add(x, -(a.x * z))
        turn_z = a.x.mul_add(y, -(a.y * x))
        along =
          strength[0][k].mul_add(turn_x, strength[1][k].mul_add(turn_y, strength[2][k] * turn_z))
        add_scaled(edit velocity, k, turn_x, turn_y, turn_z, weight)
        add_scaled(edit spin, k, a.x, a.y, a.z, weight)
        add_scaled(edit strain, k, x, y, z, along * (weight * inverse_squared))
      }
    }
  }

  for k in 0..count {
    stretching = lane(strength, k).cross(lane(spin, k)) - lane(strain, k) * 3.0
    out.push(Rate { velocity: lane(velocity, k), stretching })
  }
}

inline fn lane(rows: Rows, k: Size) -> Vector { vec3(rows[0][k], rows[1][k], rows[2][k]) }

inline fn set_lane(edit rows: Rows, k: Size, value: Vector) {
  (rows[0][k], rows[1][k], rows[2][k]) = (value.x, value.y, value.z)
}

inline fn add_scaled(edit rows: Rows, k: Size, x: F64, y: F64, z: F64, scale: F64) {
  rows[0][k] = x.mul_add(scale, rows[0][k])
  rows[1][k] = y.mul_add(scale, rows[1][k])
  rows[2][k] = z.mul_add(scale, rows[2][k])
}
