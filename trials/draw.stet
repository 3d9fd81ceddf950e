// Draws flows, cores and points at random. The scripts' flows depend on the order of the draws.
import math { tau }
import random
import smokering { Particle, Ring, Vector }
import vectors { vec3 }
import ./shapes { Shape }

// Each factor of ten is as likely as any other.
pub fn between(least: F64, most: F64, edit rng: random.Rng) -> F64 {
  least * (most / least).pow(rng.float())
}

// Half of the cores are near the limit, where most of the velocity cancels.
pub fn core(edit rng: random.Rng) -> F64 {
  4.0 * F64(10.0).pow(-[0.0, 1.0, 4.0, 4.0][rng.below(4)] * rng.float())
}

pub type Kind = cloud | thin_ring | thick_ring | flat_sheet | rolled_sheet | tube | hollow_tube

// Returns about `count` particles, which span about one unit of length.
pub fn Kind.particles(self, count: Size, edit rng: random.Rng) -> List<Particle> {
  // Radii go down to 1e-8, where a tube becomes a filament, though most are much wider.
  (along, radius) = (vec3(1.0, 0.0, 0.0), 0.4 * F64(2.5e-8).pow(rng.float().powi(2)))
  ring = Ring { center: along, axis: along, radius: 0.5, circulation: 1.0, stations: max(3, count) }
  match self {
    :cloud => Shape.cloud.particles(count, rng.below(1000))
    :thin_ring => ring.particles()
    :thick_ring =>
      Ring { ..ring, stations: max(3, count / 19), layers: 2, thickness: radius }.particles()
    :flat_sheet => Shape.sheet.particles(count, rng.below(1000))
    :rolled_sheet => List.filled_by(count, _ => {
      out = rng.float() / 2.0
      around(40.0 * out, out, rng.float())
    })
    :tube => List.filled_by(
      count,
      _ => around(tau * rng.float(), radius * rng.float().sqrt(), rng.float()),
    )
    :hollow_tube => List.filled_by(count, _ => around(tau * rng.float(), radius, rng.float()))
  }
}

// Returns a particle that's beside the x axis, and points along it.
fn around(angle: F64, distance: F64, x: F64) -> Particle {
  Particle {
    position: vec3(x, distance * angle.cos(), distance * angle.sin()),
    strength: vec3(1.0, 0.0, 0.0),
  }
}

// Turns half of the flows, so that they don't line up with the octree's cuts.
pub fn slanted(particles: [Particle], edit rng: random.Rng) -> List<Particle> {
  if rng.below(2) == 0 { return copy particles }
  Axes { x, y, z } = axes(edit rng)
  particles.map(each => Particle {
    position: x * each.position.x + y * each.position.y + z * each.position.z,
    strength: x * each.strength.x + y * each.strength.y + z * each.strength.z,
  })
}

pub fn direction(edit rng: random.Rng) -> Vector {
  vec3(rng.normal(), rng.normal(), rng.normal()).normalize_or_zero()
}

// Three unit vectors that are square to each other.
pub data Axes { x: Vector, y: Vector, z: Vector }

pub fn axes(edit rng: random.Rng) -> Axes {
  x = direction(edit rng)
  y = x.unit_perpendicular() else panic("three normal draws are never all zero")
  Axes { x, y, z: x.cross(y) }
}

// Each of these returns one of `count` points, in a figure of unit size around the origin.
pub fn Axes.on_grid(self, at: Size, count: Size) -> Vector {
  side = count.isqrt() + 1
  @x * (F64(at % side) / F64(side) - 0.5) + @y * (F64(at / side) / F64(side) - 0.5)
}

pub fn Axes.on_circle(self, at: Size, count: Size) -> Vector {
  angle = tau * (F64(at) / F64(count))
  (@x * angle.cos() + @y * angle.sin()) / 2.0
}

pub fn Axes.on_line(self, at: Size, count: Size) -> Vector { @x * (F64(at) / F64(count) - 0.5) }

pub fn Axes.in_box(self, edit rng: random.Rng) -> Vector {
  @x * (rng.float() - 0.5) + @y * (rng.float() - 0.5) + @z * (rng.float() - 0.5)
}
