// Remeshing as README.md describes it, with a Map of points. It shares no arithmetic with the real
// thing, and takes no care over units or rounding.
import smokering { Particle, Vector }
import vectors { vec3 }

type Points = Map<(Int, Int, Int), Vector>

// Returns the new particles, and the dropped ones.
pub fn remeshed(
  particles: [Particle],
  spacing: F64,
  share: F64,
  cutoff: F64,
) -> (List<Particle>, List<Particle>) {
  points = diffused(shared_out(particles, spacing), share)
  strongest = points.values().map(strength => strength.length()).max() else 0.0
  var kept = particles.filter(each => each.strength == Vector.zero()), dropped = List<Particle>()
  for (x, y, z) in points.keys().sorted() {
    strength = points[(x, y, z)]
    if strength == Vector.zero() { continue }
    each = Particle { position: vec3(F64(x), F64(y), F64(z)) * spacing, strength }
    if strength.length() < cutoff * strongest { dropped.push(each) } else { kept.push(each) }
  }

  (kept, dropped)
}

fn shared_out(particles: [Particle], spacing: F64) -> Points {
  var points = Points()
  for each in particles {
    for (x, x_weight) in nearest_four(each.position.x / spacing) {
      for (y, y_weight) in nearest_four(each.position.y / spacing) {
        for (z, z_weight) in nearest_four(each.position.z / spacing) {
          share = each.strength * (x_weight * y_weight * z_weight)
          points.get_or_insert((x, y, z), Vector.zero()) += share
        }
      }
    }
  }

  points
}

fn diffused(before: Points, share: F64) -> Points {
  var after = copy before
  for (x, y, z), strength in before {
    for d in [-1, 1] {
      for neighbor in [(x + d, y, z), (x, y + d, z), (x, y, z + d)] {
        after[(x, y, z)] -= strength * share
        after.get_or_insert(neighbor, Vector.zero()) += strength * share
      }
    }
  }

  after
}

fn nearest_four(place: F64) -> List<(Int, F64)> {
  List.filled_by(4, k => {
    point = Int(place.floor()) - 1 + k
    (point, weight((place - F64(point)).abs()))
  })
}

fn weight(d: F64) -> F64 {
  if d < 1.0 {
    1.0 - 5.0 * d * d / 2.0 + 3.0 * d * d * d / 2.0
  } else {
    (2.0 - d) * (2.0 - d) * (1.0 - d) / 2.0
  }
}
