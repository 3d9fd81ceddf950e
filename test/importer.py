#!/usr/bin/env python3
"""A program that adds the package can prove its own claim about a step, and name every problem."""
import subprocess

from support import new_importer

MAIN = """import lab/smokering { Particle, PointProblem, Problem, Rate, Solver }

fn advance(edit particles: [Particle]) {
  claim if fails { identical(particles, old particles) }

  Solver.new(0.1).step(edit particles, 0.01)
}

// A new case of Problem would stop this from building.
fn is_in_settings(problem: Problem) -> Bool {
  match problem {
    :bad_core | :bad_ring | :bad_time_step => true
    :not_finite(_) | :too_far(_) | :overflow(_) => false
  }
}

fn blames_a_point(solver: Solver, particles: [Particle]) -> Bool {
  _ = solver.velocities_at(particles, particles.map(each => each.position)) catch problem {
    return match problem { Problem(_) => false; PointProblem(_) => true }
  }

  false
}

// A particle's methods come with its type, so a program may use them too.
fn euler_step(each: Particle, rate: Rate) -> Particle {
  if each.is_finite() and not each.is_tracer() { each.moved(rate, 0.01) } else { each }
}

fn main() {
  var particles = List<Particle>().map(each => euler_step(each, Rate.zero()))
  advance(edit particles) catch problem { Log.line("{is_in_settings(problem)}") }
  Log.line("{blames_a_point(Solver.new(0.1), particles)}")
}
"""

app = new_importer()
(app / "src/main.stet").write_text(MAIN)
subprocess.run(["stet", "prove"], cwd=app, check=True)
