// The rings that several tests use.
import vectors { vec3 }
import ../smokering { Particle, Ring }

// Returns a ring of unit radius, on the x axis and along it.
pub fn ring_at(x: F64, circulation: F64 = 1.0, stations: Int = 500) -> List<Particle> {
  along = vec3(1.0, 0.0, 0.0)
  Ring { center: along * x, axis: along, radius: 1.0, circulation, stations }.particles()
}

// These are the two in README.md's first example.
pub fn leapfrogging_pair() -> List<Particle> { ring_at(0.0) + ring_at(0.7) }

// Returns a ring on each side of the origin along each axis, all heading for it.
pub fn six_converging() -> List<Particle> {
  axes = [vec3(1.0, 0.0, 0.0), vec3(0.0, 1.0, 0.0), vec3(0.0, 0.0, 1.0)]
  axes.flat_map(axis => [axis, -axis].flat_map(out => {
    Ring { center: out * 0.2, axis: -out, radius: 1.0, circulation: 1.0, stations: 500 }.particles()
  }))
}
