// Two smoke rings leapfrog. A twin run starts with one coordinate off by its last bit, and ends as
// a different flow, while each of the two repeats exactly. Draws them both as an SVG.
import io
import markup
import smokering { Particle, Ring, Solver }
import vectors { vec3 }
import ./leapfrog_picture as picture

const usage = "usage: leapfrog OUT.svg [FRAMES], where FRAMES is at least 1"
const time_step = 0.05
const steps_per_frame = 80
const station_count = 160

fn main() -> u8 {
  args = Env.args()
  frames = if args.size == 2 { args[1].to_int() } else { 7 }
  if 1 <= args.size <= 2 and frames is some(count) and count >= 1 {
    io.save("{args[0]}", run(count).text())
    return 0
  }

  Log.line(usage)
  2
}

fn two_rings(stations: Int) -> List<Particle> {
  behind = Ring {
    center: vec3(0.0, 0.0, 0.0),
    axis: vec3(1.0, 0.0, 0.0),
    radius: 1.0,
    circulation: 1.0,
    stations,
    layers: 1,
    thickness: 0.1,
  }

  behind.particles() + Ring { ..behind, center: vec3(0.7, 0.0, 0.0) }.particles()
}

fn run(frame_count: Size) -> Html {
  solver = Solver.new(core: 0.15)
  var particles = two_rings(station_count), twin = two_rings(station_count)

  // This particle lies on a cut of the octree, so its last bit picks its cell. The runs part at
  // once by about the solver's error, and the flow does the rest. Most other bits take far longer
  // to show.
  twin[0].position.z = twin[0].position.z.nextafter(1.0)

  Console.print("time  ahead   twin's gap  fingerprint of {particles.size} particles")
  var frames = List<picture.Frame>()
  for number in 0..frame_count {
    if number > 0 {
      for _ in 0..steps_per_frame {
        solver.step(edit particles, time_step)
        solver.step(edit twin, time_step)
      }
    }

    frame = picture.Frame { time: F64(number * steps_per_frame) * time_step, particles, twin }
    report(frame)
    frames.push(frame)
  }

  picture.draw(frames, station_count)
}

fn report(frame: picture.Frame) {
  half = frame.particles.size / 2
  is_first_ahead = picture.mean_x(frame.particles[..half]) > picture.mean_x(frame.particles[half..])
  var gap = 0.0
  for index, each in frame.particles {
    gap = max(gap, (each.position - frame.twin[index].position).max_abs_component())
  }

  time = frame.time.to_fixed(0).pad_start(4)
  ahead = if is_first_ahead { "orange" } else { "blue  " }
  gap_text = "1e{gap.log10().round()}".pad_end(10)
  Console.print("{time}  {ahead}  {gap_text}  {smokering.fingerprint(frame.particles).hex(16)}")
}
