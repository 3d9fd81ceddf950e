// Lays out particles in a vortex ring.
part of smokering

// A ring with positive circulation travels along its axis, which may have any length but zero.
pub data Ring {
  center: Vector,
  axis: Vector,
  radius: F64,
  circulation: F64,
  // The number of particles around each filament.
  stations: Int where it >= 3,
  // Around the central filament are this many layers of them, with 6, 12, 18 and so on. They share
  // the circulation equally, and fill a tube whose radius is `thickness`.
  layers: Size = 0,
  thickness: F64 = 0.0,
}

// Returns the ring's particles, a filament at a time. Join several rings' lists with `+`.
pub fn Ring.particles(self) -> List<Particle> fails Problem {
  // `normalize` squares the length, so that's first brought near one, by a factor that's exact.
  (_, exponent) = @axis.max_abs_component().frexp()
  forward = @axis.map(part => part.ldexp(-exponent)).normalize() else fail :bad_ring
  if not (0.0 <= @thickness < @radius) { fail :bad_ring }
  right = forward.unit_perpendicular() else panic("a unit vector has a perpendicular")
  up = forward.cross(right)

  filaments = cross_section(@layers, @thickness)
  circulation_each = @circulation / F64(filaments.size)
  var particles = List<Particle>()
  for offset in filaments {
    radius = @radius + offset.x
    length_each = tau * radius / F64(@stations)
    for station in 0..@stations {
      angle = tau * F64(station) / F64(@stations)
      outward = right * angle.cos() + up * angle.sin()
      particles.push(Particle {
        position: @center + outward * radius + forward * offset.y,
        strength: forward.cross(outward) * (circulation_each * length_each),
      })
    }
  }

  if not particles.all(each => each.is_finite()) { fail :bad_ring }
  particles
}

// Returns where each filament crosses the tube: outward as x, and forward as y.
fn cross_section(layers: Size, thickness: F64) -> List<Vec2<F64>> {
  var offsets: List<Vec2<F64>> = [Vec2.zero()]
  for layer in 1..=layers {
    distance = thickness * F64(layer) / (F64(layers) + 0.5)
    for place in 0..6 * layer {
      angle = tau * F64(place) / F64(6 * layer)
      offsets.push(vec2(angle.cos(), angle.sin()) * distance)
    }
  }

  offsets
}
