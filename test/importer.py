#!/usr/bin/env python3
"""A program that adds the package can prove its own claim about a step, and name every problem."""
import os
import pathlib
import subprocess
import tempfile

MAIN = """import lab/smokering { Particle, PointProblem, Problem, Rate, Solver }

fn advance(edit particles: [Particle]) {
  claim if fails { identical(particles, old particles) }

  Solver.new(0.1).step(edit particles, 0.01)
}

// A new case of Problem would stop this from building.
fn is_in_settings(problem: Problem) -> Bool {
  match problem {
    :bad_core | :bad_ring | :bad_time_step => true
    :not_finite(_) | :too_far(_) | :overflow(_) => false
  }
}

fn blames_a_point(solver: Solver, particles: [Particle]) -> Bool {
  _ = solver.velocities_at(particles, particles.map(each => each.position)) catch problem {
    return match problem { Problem(_) => false; PointProblem(_) => true }
  }

  false
}

// A particle's methods come with its type, so a program may use them too.
fn euler_step(each: Particle, rate: Rate) -> Particle {
  if each.is_finite() and not each.is_tracer() { each.moved(rate, 0.01) } else { each }
}

fn main() {
  var particles = List<Particle>().map(each => euler_step(each, Rate.zero()))
  advance(edit particles) catch problem { Log.line("{is_in_settings(problem)}") }
  Log.line("{blames_a_point(Solver.new(0.1), particles)}")
}
"""

with tempfile.TemporaryDirectory() as folder:
    app = pathlib.Path(folder, "app")
    subprocess.run(["stet", "new", "app", "tool", "empty"], cwd=folder, check=True)
    subprocess.run(["stet", "add", os.getcwd(), "lab/smokering"], cwd=app, check=True)
    (app / "src/main.stet").write_text(MAIN)
    (app / "src/main.tests").unlink(missing_ok=True)
    subprocess.run(["stet", "prove"], cwd=app, check=True)
