// Draws the collision demo as a film strip, with its vorticity as smoke, since a remesh leaves no
// filaments to draw.
import markup
import smokering { Particle, Vector }
import vectors { Vec2, vec2 }

pub data Frame { time: Int, particles: List<Particle> }

const frame_width = 220
const pixels_per_unit = 50.0

// `spacing` is the size of a puff of smoke, and should be the lattice's.
pub fn draw(frames: [Frame], spacing: F64) -> Html {
  var panels = List<Html>()
  for number, frame in frames {
    // The camera follows the rings.
    middle = middle_x(frame.particles, spacing)
    above = puffs(frame.particles, spacing, at => vec2(at.x - middle, at.y))
    ahead = puffs(frame.particles, spacing, at => vec2(at.z, at.y))
    x = frame_width * number + frame_width / 2 + 20
    panels.push("""
      <g transform="translate({x} 190)" fill="#ffa24d">{above}</g>
      <g transform="translate({x} 510)" fill="#5cc8ff">{ahead}</g>
      <text x="{x}" y="680" text-anchor="middle">t = {frame.time}</text>
      """)
  }

  width = frame_width * frames.size + 40
  """
    <svg xmlns="http://www.w3.org/2000/svg" width="{width}" height="700" font-family="sans-serif" font-size="16" fill="#c9d1e0">
    <rect width="{width}" height="700" fill="#10141f"/>
    <text x="20" y="34">Two rings meet, from above</text>
    <text x="20" y="354">The same, from ahead</text>
    {panels}
    </svg>
    """
}

// Returns the multiple of the spacing that's nearest to the middle of the vorticity.
fn middle_x(particles: [Particle], spacing: F64) -> F64 {
  moment = particles.sum(each => each.position.x * each.strength.length())
  (moment / particles.sum(each => each.strength.length()) / spacing).round() * spacing
}

// Returns a square for each line of sight, which is as bright as the strengths along it.
fn puffs(particles: [Particle], spacing: F64, view: fn(Vector) -> Vec2<F64>) -> List<Html> {
  var sums = Map<(Int, Int), F64>()
  for each in particles {
    spot = view(each.position) / spacing
    sums.get_or_insert((Int(spot.x.round()), Int(spot.y.round())), 0.0) += each.strength.length()
  }

  (brightest, size) = (sums.values().max() else 0.0, spacing * pixels_per_unit)
  var squares = List<Html>()
  for (column, row), sum in sums {
    if sum < 0.02 * brightest { continue }
    (x, y) = ((F64(column) - 0.5) * size, (-F64(row) - 0.5) * size)
    opacity = (sum / brightest).to_fixed(2)
    squares.push("""
      <rect x="{x}" y="{y}" width="{size}" height="{size}" fill-opacity="{opacity}"/>
      """)
  }

  squares
}
