import ./dummy
import ../trials/shapes { Shape }

fn moments(series: Series, multipole: Multipole) -> List<Vector> {
  List.filled_by(series.moment_count(), term => moment(multipole, term))
}

fn expect_close(actual: [Vector], expected: [Vector]) {
  for term, value in expected { expect (actual[term] - value).length() < 1e-12 }
}

test "a multipole that's passed up is the one that the particles give there" (seed: u8) {
  series = Series.new(6)
  particles = Shape.cloud.particles(10, seed)
  (child, parent) = (vec3(0.5, 0.5, 0.5), vec3(0.1, 0.9, 0.7))
  moved = pass_up(
    series,
    dummy.leaf(parent),
    [dummy.leaf(child)],
    [multipole_of(series, particles, child)],
  )
  expect_close(moments(series, moved), moments(series, multipole_of(series, particles, parent)))
}

test "a local that's passed down gives the same rates" (seed: u8) {
  series = Series.new(6)
  particles = Shape.cloud.particles(10, seed)
  local = Shape.cloud.particles(series.size(), 256 + Int(seed)).map(particle => particle.strength)
  (child, parent) = (vec3(0.5, 0.5, 0.5), vec3(0.1, 0.9, 0.7))
  var moved = [Local()]
  pass_down(series, dummy.leaf(parent), local, [dummy.leaf(child)], edit moved)

  var before = List.filled(10, Rate.zero()), after = List.filled(10, Rate.zero())
  apply_local(series, local, parent, particles, edit before)
  apply_local(series, moved[0], child, particles, edit after)
  expect_close(after.map(rate => rate.velocity), before.map(rate => rate.velocity))
  expect_close(after.map(rate => rate.stretching), before.map(rate => rate.stretching))
}

test "the potential (0, 0, xy) strains the fluid along x" {
  series = Series.new(2)
  var local = List.filled(series.size(), Vector.zero()), rates = [Rate.zero()]
  local[5] = vec3(0.0, 0.0, 1.0)
  particle = Particle { position: vec3(2.0, 3.0, 4.0), strength: vec3(5.0, 6.0, 7.0) }
  apply_local(series, local, Vector.zero(), [particle], edit rates)
  expect rates[0] == Rate { velocity: vec3(2.0, -3.0, 0.0), stretching: vec3(5.0, -6.0, 0.0) }
}
