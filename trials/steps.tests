// A step in other units of strength and length.
import smokering { Particle, Ring, Solver, Vector }
import vectors { vec3 }
import ./shapes { in_units }

fn after(solver: Solver, start: [Particle], time_step: F64, steps: Int) -> List<Particle> {
  var particles = copy start
  for _ in 0..steps { solver.step(edit particles, time_step) }
  particles
}

test "two rings end in the same place, in tiny and in huge units of strength" {
  set_time_limit(300s)
  along = vec3(1.0, 0.0, 0.0)
  ring = Ring { center: Vector.zero(), axis: along, radius: 1.0, circulation: 1.0, stations: 500 }
  start = ring.particles() + Ring { ..ring, center: along * 0.7 }.particles()
  solver = Solver.new(0.15, :fine)
  usual = after(solver, start, 0.05, 20)
  expect (usual[0].position - vec3(0.41805, 0.83332, 0.0)).length() < 1e-5
  expect (usual[0].strength.length() - 0.010472).abs() < 1e-6

  for power in [-900, -540, 516, 900] {
    found = after(solver, in_units(start, 0, power), F64(0.05).ldexp(-power), 20)
    for index, each in in_units(found, 0, -power) {
      expect (each.position - usual[index].position).length() <= 1e-9
      expect (each.strength - usual[index].strength).length()
        <= 1e-9 * usual[index].strength.length()
    }
  }
}
