import ./shapes { Shape }

fn expect_close(actual: [Vector], expected: [Vector]) {
  for term, value in expected { expect (actual[term] - value).length() < 1e-12 }
}

test "a multipole that's passed up is the one that the particles give there" (seed: u8) {
  series = Series.new(6)
  particles = Shape.cloud.particles(10, seed)
  (child, parent) = (vec3(0.5, 0.5, 0.5), vec3(0.1, 0.9, 0.7))
  var moved = empty(series)
  pass_up(series, multipole_of(series, particles, child), child - parent, edit moved)
  expect_close(moved, multipole_of(series, particles, parent))
}

test "a local that's passed down gives the same rates" (seed: u8) {
  series = Series.new(6)
  particles = Shape.cloud.particles(10, seed)
  local = Shape.cloud.particles(series.size(), 256 + Int(seed)).map(particle => particle.strength)
  (child, parent) = (vec3(0.5, 0.5, 0.5), vec3(0.1, 0.9, 0.7))
  var moved = empty(series)
  pass_down(series, local, child - parent, edit moved)

  var before = List.filled(10, Rate.zero()), after = List.filled(10, Rate.zero())
  add_rates(series, local, parent, particles, edit before)
  add_rates(series, moved, child, particles, edit after)
  expect_close(after.map(rate => rate.velocity), before.map(rate => rate.velocity))
  expect_close(after.map(rate => rate.stretching), before.map(rate => rate.stretching))
}

test "the potential (0, 0, xy) strains the fluid along x" {
  series = Series.new(2)
  var local = empty(series), rates = [Rate.zero()]
  local[5] = vec3(0.0, 0.0, 1.0)
  particle = Particle { position: vec3(2.0, 3.0, 4.0), strength: vec3(5.0, 6.0, 7.0) }
  add_rates(series, local, Vector.zero(), [particle], edit rates)
  expect rates[0] == Rate { velocity: vec3(2.0, -3.0, 0.0), stretching: vec3(5.0, -6.0, 0.0) }
}
