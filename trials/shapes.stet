// Arrangements of particles for tests, each of which is hard on the solver in its own way.
import math { tau }
import random
import vectors { vec3 }
import ../solver/particle { Particle, Vector }

pub type Shape =
  | cloud
  | lattice
  | sheet
  | loop_of_line
  | clusters
  | cascade
  | stray
  | piles
  | one_vortex
  | beads

// Returns particles that span about one unit of length, apart from a stray.
pub fn Shape.particles(self, count: Size, seed: Int) -> List<Particle> {
  var rng = random.new(seed), particles = List<Particle>()
  for index in 0..count { particles.push(@particle(index, count, seed, edit rng)) }
  particles
}

// Returns just their positions.
pub fn Shape.points(self, count: Size, seed: Int) -> List<Vector> {
  @particles(count, seed).map(each => each.position)
}

fn Shape.particle(self, index: Size, count: Size, seed: Int, edit rng: random.Rng) -> Particle {
  spot = vec3(rng.float(), rng.float(), rng.float())
  strength = vec3(rng.normal(), rng.normal(), rng.normal())
  corner = vec3(F64(index % 2), F64(index / 2 % 2), F64(index / 4 % 2))
  match self {
    :cloud => Particle { position: spot, strength }
    :lattice => {
      side = 1 + Int(F64(count).cbrt())
      node = vec3(F64(index % side), F64(index / side % side), F64(index / side / side))
      Particle { position: node / F64(side), strength: vec3(0.0, 0.0, 1.0) }
    }
    :sheet => Particle { position: vec3(spot.x, spot.y, 0.0), strength: vec3(0.0, 1.0, 0.0) }
    :loop_of_line => {
      angle = tau * F64(index) / F64(count)
      outward = vec3(angle.cos(), angle.sin(), 0.0)
      Particle { position: outward / 2.0, strength: vec3(-outward.y, outward.x, 0.0) }
    }
    :clusters => Particle { position: corner + spot * F64(0.5).powi(index % 8), strength }
    :cascade => Particle { position: spot * F64(0.5).powi(index % 40), strength }
    :stray => Particle { position: if index == 0 { spot * 1e9 } else { spot }, strength }
    :piles => Particle { position: if index % 3 == 0 { spot } else { corner }, strength }
    // Two pairs of piles in a line, so that every particle is at the very edge of its pair's cell.
    :beads => {
      along = corner.x + corner.y * (2.01 + F64(seed.floor_mod(10)) / 5.0)
      Particle { position: vec3(along / 4.0, 0.0, 0.0), strength: vec3(0.0, 0.0, 1.0) }
    }
    :one_vortex => Particle { position: spot, strength: strength * F64(Int(index == 0)) }
  }
}

// Returns a tracer off the x axis, a line of `count` tracers along it from -1, and last a vortex on
// it at `x` that points along it. Only the first tracer really moves.
pub fn on_axis(x: F64, count: Size) -> List<Particle> {
  tracers =
    [vec3(0.0, 0.5, 0.0)] + List.filled_by(count, at => vec3(F64(at) / 500.0 - 1.0, 0.0, 0.0))
  tracers_at(tracers) + [Particle { position: vec3(x, 0.0, 0.0), strength: vec3(1.0, 0.0, 0.0) }]
}

// Returns a straight filament of unit length, with a sine wave along it.
pub fn filament(count: Size, wavenumber: F64, height: F64) -> List<Particle> {
  List.filled_by(count, index => {
    along = F64(index) / F64(count)
    phase = wavenumber * along
    Particle {
      position: vec3(along, height * phase.sin(), 0.0),
      strength: vec3(1.0, height * wavenumber * phase.cos(), 0.0) / F64(count),
    }
  })
}

// Returns a straight filament at a slant. Its velocity is only rounding, so it takes every try.
pub fn slanted_filament(count: Size) -> List<Particle> {
  along = vec3(0.6, 0.48, 0.64)
  List.filled_by(count, index => {
    Particle { position: along * (F64(index) / F64(count)), strength: along / F64(count) }
  })
}

// Returns the particles with their lengths and strengths multiplied by powers of two.
pub fn in_units(particles: [Particle], length: Int, strength: Int) -> List<Particle> {
  particles.map(p => Particle {
    position: p.position.map(x => x.ldexp(length)),
    strength: p.strength.map(x => x.ldexp(strength)),
  })
}

pub fn tracers_at(points: [Vector]) -> List<Particle> {
  points.map(position => Particle { position, strength: Vector.zero() })
}

// Returns the arrangement that a script names: a `Shape`, or one of two filaments.
pub fn named(name: Str, count: Size) -> List<Particle>? {
  match name {
    "wavy" => filament(count, 60.0, 0.001)
    "slanted" => slanted_filament(count)
    else => Shape.from_name(name).map(shape => shape.particles(count, 7))
  }
}
