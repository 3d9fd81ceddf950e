// A step in other units of strength and length, and what it's refused for.
import smokering { Particle, Solver, Vector }
import vectors { vec3 }
import ./rings
import ./runs { after_steps }
import ./shapes { Shape, in_units }

test "two rings end in the same place, in tiny and in huge units of strength" {
  set_time_limit(300s)
  start = rings.leapfrogging_pair()
  solver = Solver.new(0.15, :fine)
  usual = after_steps(solver, start, 20, 0.05)
  expect (usual[0].position - vec3(0.41805, 0.83332, 0.0)).length() < 1e-5
  expect (usual[0].strength.length() - 0.010472).abs() < 1e-6

  for power in [-900, -540, 516, 900] {
    found = after_steps(solver, in_units(start, 0, power), 20, F64(0.05).ldexp(-power))
    for index, each in in_units(found, 0, -power) {
      expect (each.position - usual[index].position).length() <= 1e-9
      expect (each.strength - usual[index].strength).length()
        <= 1e-9 * usual[index].strength.length()
    }
  }
}

// Expects a step to end as usual when the strengths and the time step are multiplied by about
// these powers of two. That leaves one unit of length in which it's the same flow.
fn expect_same_step(start: [Particle], strength: Int, time: Int) {
  length = (strength + time).floor_div(3)
  var usual = copy start, found = in_units(start, length, strength)
  estimate = Solver.new(0.1).step_with_estimate(edit usual, F64(1.0).ldexp(-16))
  solver = Solver.new(F64(0.1).ldexp(length))
  told = solver.step_with_estimate(edit found, F64(1.0).ldexp(3 * length - strength - 16))
  expect (told.error - estimate.error).abs() <= 1e-9
  for index, each in in_units(found, -length, -strength) {
    expect (each.position - usual[index].position).length() <= 1e-12
    expect (each.strength - usual[index].strength).length() <= 1e-12
  }
}

test "a step ends the same in any units in which its particles and time step fit" (
  shape: Shape,
  count: u8,
  strength: u16,
  time: u16,
) {
  start = shape.particles(count % 100, count)
  expect_same_step(start, Int(strength) % 2041 - 1020, Int(time) % 2096 - 1056)
}

test "a step ends the same in units at the very ends of a float's range" {
  strength = each(-1020, -700, -201, 0, 201, 700, 1021)
  expect_same_step(Shape.cloud.particles(100, 1), strength, each(-1056, -1000, 0, 1000, 1039))
}

test "a step whose stages take more than one try ends the same in tiny and in huge units" {
  expect_same_step(shapes.on_axis(-3.0, 300), each(-900, 900), each(-900, 900))
}

test "a step needs no rate to fit a float, though rates that I ask for do" {
  start = in_units(Shape.cloud.particles(20, 1), each(-1000, 0), 1000)
  solver = Solver.new(start[0].position.x)
  expect solver.rates(start) fails :overflow(0)
  expect after_steps(solver, start, 1, 0.0) == start
}

test "a lone vortex stays put, however strong it is and however long the step" {
  start = [Particle { position: vec3(1e-300, 0.0, 0.0), strength: vec3(0.0, 0.0, 1e308) }]
  expect after_steps(Solver.new(each(1e-300, 1.0)), start, 1, each(5e-324, 1.0, -1e308)) == start
}

test "a step is refused for its time step first, and then for the first unusable particle" {
  (distant, unknown) = (vec3(2e16, 0.0, 0.0), vec3(F64.nan(), 0.0, 0.0))
  (tracers, time_step, message) = each(
    ([distant, unknown], F64.nan(), "the time step must be a finite number"),
    ([distant, unknown], 0.1, "particle 1 is more than 10000000000000000 cores from the origin"),
    ([unknown, distant], 0.1, "particle 1 has a position or a strength that isn't finite"),
  )
  vortex = Particle { position: Vector.zero(), strength: vec3(0.0, 0.0, 1.0) }
  var particles = [vortex] + shapes.tracers_at(tracers)
  expect Solver.new(1.0).step(edit particles, time_step) fails problem and "{problem}" == message
}
