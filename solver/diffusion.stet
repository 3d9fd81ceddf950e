// Has every point of a lattice give a share of its strength to its six neighbors.
//
// A sorted list of points is still sorted when they all move one place, so each new plane is a
// merge of seven lists. One thread owns it, and only reads the old planes.
import parallel
import ./lattice { Plane, Point }
import ./particle { Vector }

// Returns viscosity × time / spacing², though neither of those products need fit in a float.
pub fn share_of(viscosity: F64, time: F64, spacing: F64) -> F64 {
  ((v, v_exponent), (t, t_exponent), (h, h_exponent)) =
    (viscosity.frexp(), time.frexp(), spacing.frexp())
  (v * t / (h * h)).ldexp(v_exponent + t_exponent - 2 * h_exponent)
}

// Returns the planes after each point has given `share` of its strength to each neighbor.
pub fn diffuse(planes: [Plane], share: F64) -> List<Plane> {
  parallel.map(lattice.windows_of(planes, 3, plane => plane.x - 1), window => {
    (x, near) = (window.place, planes[window.start..window.end])
    points =
      diffuse_plane(points_at(near, x - 1), points_at(near, x), points_at(near, x + 1), share)
    Plane { x, points }
  })
}

fn points_at(planes: [Plane], x: Int) -> [Point] {
  at = planes.find_where(plane => plane.x == x) else return []
  planes[at].points
}

fn diffuse_plane(before: [Point], own: [Point], after: [Point], share: F64) -> List<Point> {
  var center = Stream.of(own, 0, 0)
  var below_x = Stream.of(before, 0, 0), above_x = Stream.of(after, 0, 0)
  var below_y = Stream.of(own, 1, 0), above_y = Stream.of(own, -1, 0)
  var below_z = Stream.of(own, 0, 1), above_z = Stream.of(own, 0, -1)
  var points = List<Point>()

  // Each pass takes at least one point from a stream.
  for _ in 0..before.size + 5 * own.size + after.size {
    place = min(
      min(min(below_x.next, above_x.next), min(below_y.next, above_y.next)),
      min(min(below_z.next, above_z.next), center.next),
    )
    if place == no_place { break }

    // Opposite neighbors are added first, so a flow and its mirror image get the same strengths.
    given = (below_x.take_at(place) + above_x.take_at(place))
      + (below_y.take_at(place) + above_y.take_at(place))
      + (below_z.take_at(place) + above_z.take_at(place))
    strength = center.take_at(place) * (1.0 - 6.0 * share) + given * share
    if strength != Vector.zero() { points.push(Point { y: place.0, z: place.1, strength }) }
  }

  points
}

// This comes after every point's y and z.
const no_place = (Int.max_value(), 0)

// The points of a plane that are left, moved along y and z. `next` is where the first one lands.
type Stream { points: [Point], y: Int, z: Int, next: (Int, Int) }

inline fn Stream.of(points: [Point], y: Int, z: Int) -> Stream {
  next = if points.first() is some(point) { (point.y + y, point.z + z) } else { no_place }
  Stream { points, y, z, next }
}

// Returns the strength that lands at a place, and moves past it.
inline fn Stream.take_at(edit self, place: (Int, Int)) -> Vector {
  if @next != place { return Vector.zero() }
  strength = @points[0].strength
  self = Stream.of(@points[1..], @y, @z)
  strength
}
