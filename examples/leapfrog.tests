test "the rear ring passes through the other, and the pair keeps its impulse" {
  set_time_limit(120s)
  solver = Solver.new(core: 0.15)
  var particles = two_rings(stations: 48)
  before = impulse(particles)
  for _ in 0..30 { solver.step(edit particles, 0.1) }
  half = particles.size / 2
  expect picture.mean_x(particles[..half]) > picture.mean_x(particles[half..])
  expect impulse(particles).is_near(before, 0.002 * before)
}

fn impulse(particles: [Particle]) -> F64 {
  particles.sum(each => each.position.cross(each.strength).x) / 2.0
}

test "the picture has a line for each filament of both runs" {
  frame = picture.Frame { time: 0.0, particles: two_rings(10), twin: two_rings(10) }
  expect picture.draw([frame, frame], 10).text().count("<polygon") == 2 * 2 * 14
}
