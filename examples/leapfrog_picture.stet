// Draws the leapfrog demo's two runs as a film strip, with each filament as a closed line.
import markup
import smokering { Particle }

// In each run, the first half of the particles is one ring.
pub data Frame { time: F64, particles: List<Particle>, twin: List<Particle> }

const frame_width = 190
const pixels_per_unit = 80.0

pub fn mean_x(particles: [Particle]) -> F64 {
  particles.sum(each => each.position.x) / F64(particles.size)
}

// `stations` is the number of particles in each filament.
pub fn draw(frames: [Frame], stations: Size) -> Html {
  require stations > 0

  var panels = List<Html>()
  for number, frame in frames {
    x = frame_width * number + frame_width / 2 + 20
    panels.push("""
      <g transform="translate({x} 190)">{rings(frame.particles, stations)}</g>
      <g transform="translate({x} 510)">{rings(frame.twin, stations)}</g>
      <text x="{x}" y="680" text-anchor="middle">t = {frame.time.to_fixed(0)}</text>
      """)
  }

  width = frame_width * frames.size + 40
  """
    <svg xmlns="http://www.w3.org/2000/svg" width="{width}" height="700" font-family="sans-serif" font-size="16" fill="#c9d1e0">
    <rect width="{width}" height="700" fill="#10141f"/>
    <text x="20" y="34">Two smoke rings leapfrog to the right</text>
    <text x="20" y="354">The same, with one last bit changed</text>
    {panels}
    </svg>
    """
}

// The camera follows the rings, and looks at them from the side and a little ahead.
fn rings(particles: [Particle], stations: Size) -> List<Html> {
  middle = mean_x(particles)
  var lines = List<Html>()
  for first in 0..particles.size by stations {
    var points = ""
    for each in particles[first..first + stations] {
      across = (0.94 * (each.position.x - middle) + 0.34 * each.position.y) * pixels_per_unit
      points.add("{across.to_fixed(1)},{(each.position.z * pixels_per_unit).to_fixed(1)} ")
    }

    color = if first < particles.size / 2 { "#ffa24d" } else { "#5cc8ff" }
    lines.push("""
      <polygon points="{points}" fill="none" stroke="{color}" stroke-opacity="0.6"/>
      """)
  }

  lines
}
