import math { pi }

test "the rings start with an impulse of 5.916, and a sum of lengths of 4π" {
  totals = smokering.totals_of(two_rings())
  expect totals.impulse.x.is_near(5.916, 5e-4) and totals.sum_of_lengths.is_near(4.0 * pi, 1e-12)
}

test "the picture shows each frame from above and from ahead, without its faintest smoke" {
  strong = Particle { position: vec3(7.0, 0.2, 0.5), strength: vec3(0.0, 0.0, 1.0) }
  faint = Particle { position: vec3(7.0, -1.0, 0.0), strength: vec3(0.0, 0.0, 0.01) }
  frames = [0, 2].map(time => picture.Frame { time, particles: [strong, faint] })
  svg = picture.draw(frames, 0.1).text()
  expect svg.count("fill-opacity") == 4 and svg.contains("t = 2")
  expect svg.count(`x="-2.5" y="-12.5"`) == 2 and svg.count(`x="22.5" y="-12.5"`) == 2
}
