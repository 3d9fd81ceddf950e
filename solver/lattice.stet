// Shares particles' strengths among the points of a lattice.
//
// Only the points that get a share exist, in sorted lists, so empty space costs nothing. One thread
// owns each plane of them, and each point adds up its shares in a fixed order: by their particles'
// cells along z, then y, then x, and then by index. So threads can't change a bit.
import parallel
import vectors { vec3 }
import ./particle { Particle, Vector }
import ./sums { VectorSum, scaled, top_exponent }

// Lengths and strengths are worked out in units that are these powers of two, which round nothing.
// In them, `spacing` is from a half to one.
pub type Lattice { spacing: F64, pub readonly length_unit: Int, pub readonly strength_unit: Int }

// `x`, `y` and `z` count spacings from zero. A plane's points are in rising order of y, then z.
pub data Plane { x: Int, points: List<Point> }
pub data Point { y: Int, z: Int, strength: Vector }

pub fn Lattice.of(particles: [Particle], spacing: F64) -> Lattice {
  var largest = 0.0
  for each in particles { largest = max(largest, each.strength.max_abs_component()) }
  (fraction, length_unit) = spacing.frexp()
  Lattice { spacing: fraction, length_unit, strength_unit: largest.frexp().1 - top_exponent }
}

// Returns a point as a particle, in the lattice's units.
pub fn Lattice.particle_at(self, x: Int, point: Point) -> Particle {
  Particle {
    position: vec3(F64(x), F64(point.y), F64(point.z)) * @spacing,
    strength: point.strength,
  }
}

// Returns the tracers, and then the planes' points as particles in the caller's units.
pub fn Lattice.particles_of(self, tracers: [Particle], planes: [Plane]) -> List<Particle> {
  claim tracers.size <= result.size and identical(result[..tracers.size], tracers)

  var bounds: List<Int> = [0]
  for plane in planes { bounds.push(bounds[bounds.size - 1] + plane.points.size) }
  blank = Particle { position: Vector.zero(), strength: Vector.zero() }
  var all = parallel.filled_by(tracers.size + bounds[planes.size], at => tracers.get(at) else blank)
  parallel.parts(edit all[tracers.size..], bounds, (k, edit part) => {
    for at, point in planes[k].points {
      Particle { position, strength } = @particle_at(planes[k].x, point)
      part[at] = Particle {
        position: scaled(position, @length_unit),
        strength: scaled(strength, @strength_unit),
      }
    }
  })

  all
}

// How many points a particle reaches on each axis.
const width = 4

// The first point that a coordinate reaches, and its offset in spacings from the nearest one.
data Reach { first: Int, offset: F64 }

fn Lattice.reach_of(self, given: F64) -> Reach {
  coordinate = given.ldexp(-@length_unit)
  nearest = (coordinate / @spacing).round_half_even()

  // This is measured from the very float that `particle_at` gives, so a particle there stays put.
  offset = (coordinate - nearest * @spacing) / @spacing
  Reach { first: Int(nearest) - if offset < 0.0 { 2 } else { 1 }, offset }
}

// The weights at distances of 1 + a, a, 1 - a and 2 - a, as cubics in a from the constant up.
// Working from a, and not from a rounded distance, keeps the weights of a very small offset.
const cubics = [
  [0.0, -0.5, 1.0, -0.5],
  [1.0, 0.0, -2.5, 1.5],
  [0.0, 0.5, 2.0, -1.5],
  [0.0, 0.0, -0.5, 0.5],
]

inline fn Reach.weight_at(self, point: Int) -> F64 {
  c = cubics[if @offset < 0.0 { @first + width - 1 - point } else { point - @first }]
  a = @offset.abs()
  c[0] + a * (c[1] + a * (c[2] + a * c[3]))
}

// A particle that has strength, and its share of that for one plane, and for one line along z.
data Source { first_x: Int, index: Size }
data PlaneShare { y: Reach, z: Reach, strength: Vector }
data LineShare { z: Reach, strength: Vector }

// Returns the planes that the particles reach, in rising order.
pub fn Lattice.spread(self, particles: [Particle]) -> List<Plane> {
  var sources = List<Source>()
  for index, each in particles {
    if not each.is_tracer() {
      sources.push(Source { first_x: @reach_of(each.position.x).first, index })
    }
  }

  parallel.sort_by_int(edit sources, source => source.first_x)
  parallel.map(windows_of(sources, width, source => source.first_x), window => {
    @spread_plane(particles, window.place, sources[window.start..window.end])
  })
}

fn Lattice.spread_plane(self, particles: [Particle], x: Int, sources: [Source]) -> Plane {
  var shares = List<PlaneShare>()
  shares.reserve(sources.size)
  for source in sources {
    Particle { position, strength } = particles[source.index]
    weight = @reach_of(position.x).weight_at(x)
    if weight == 0.0 { continue }
    shares.push(PlaneShare {
      y: @reach_of(position.y),
      z: @reach_of(position.z),
      strength: scaled(strength, -@strength_unit) * weight,
    })
  }

  shares.sort_by_int(share => share.y.first)
  var points = List<Point>(), line = List<LineShare>()
  sweep(
    shares,
    width,
    share => share.y.first,
    window => {
      line.clear()
      for share in shares[window.start..window.end] {
        weight = share.y.weight_at(window.place)
        if weight != 0.0 {
          line.push(LineShare { z: share.z, strength: share.strength * weight })
        }
      }

      spread_line(window.place, edit line, edit points)
    },
  )

  Plane { x, points }
}

fn spread_line(y: Int, edit shares: [LineShare], edit points: List<Point>) {
  shares.sort_by_int(share => share.z.first)
  sweep(
    shares,
    width,
    share => share.z.first,
    window => {
      var sum = VectorSum {}
      for share in shares[window.start..window.end] {
        sum.add(share.strength * share.z.weight_at(window.place))
      }

      strength = sum.value()
      if strength != Vector.zero() { points.push(Point { y, z: window.place, strength }) }
    },
  )
}

// A place on one axis, which is reached by the items `start..end`.
pub data Window { place: Int, start: Size, end: Size }

// Visits each place that any item reaches, in rising order. An item reaches `count` places from its
// `first`, and the items are sorted by that.
inline fn sweep<T: Any>(items: [T], count: Size, first: fn(T) -> Int, visit: fn(Window)) {
  var start = 0
  for at, item in items {
    // The places from the next item's first on are left for that.
    var stop = first(item) + count
    if at + 1 < items.size { stop = min(stop, first(items[at + 1])) }
    for place in first(item)..stop {
      while start < at and first(items[start]) + count <= place { start += 1 }
      visit(Window { place, start, end: at + 1 })
    }
  }
}

// Returns what `sweep` visits.
pub fn windows_of<T: Any>(items: [T], count: Size, first: fn(T) -> Int) -> List<Window> {
  var windows = List<Window>()
  sweep(items, count, first, window => { windows.push(window) })
  windows
}
