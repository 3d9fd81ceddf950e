import vectors { vec3 }
import ./particle { Vector }

const first = Particle { position: vec3(0.1, -0.4, 0.3), strength: vec3(0.5, 1.0, -2.0) }
const second = Particle { position: vec3(0.7, 0.2, -0.1), strength: vec3(-1.5, 0.3, 0.8) }

test "fluid turns counterclockwise around a vortex, at the kernel's speed" {
  vortex = Particle { position: Vector.zero(), strength: vec3(0.0, 0.0, 4.0 * pi) }
  tracer = Particle { position: vec3(3.0, 0.0, 0.0), strength: Vector.zero() }
  velocity = rate_of([vortex, tracer], 1, 4.0).velocity
  expect (velocity - vec3(0.0, 3.0 / 125.0, 0.0)).length() < 1e-16
}

test "a lone particle stays as it is" { expect rate_of([first], 0, 0.1) == Rate.zero() }

test "stretching is the gradient of the velocity along the strength" {
  axis = each(vec3(1.0, 0.0, 0.0), vec3(0.0, 1.0, 0.0), vec3(0.0, 0.0, 1.0))
  ahead = rate_of([first, Particle { ..second, position: second.position + axis * 1e-5 }], 1, 0.5)
  behind = rate_of([first, Particle { ..second, position: second.position - axis * 1e-5 }], 1, 0.5)
  slope = second.strength.dot(ahead.velocity - behind.velocity) / 2e-5
  expect rate_of([first, second], 1, 0.5).stretching.dot(axis).is_near(slope, 1e-9)
}

test "what one particle gains in strength, the other loses" {
  pair = [first, second]
  expect (rate_of(pair, 0, 0.5).stretching + rate_of(pair, 1, 0.5).stretching).length() < 1e-15
}
