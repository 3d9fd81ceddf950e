import ./direct
import ./shapes { Shape }

test "with nothing far, the passes are direct summation" (shape: Shape, count: u8, leaf: u8) {
  particles = shape.particles(count, leaf)
  tuning = Tuning { series: Series.new(2), opening: 0.0, leaf_size: 1 + leaf % 16, few_pairs: 0 }
  expect_agreement(particles, tuning, 1e-12)
}

// The error is far below any one pair's share, so a pair that's missed or doubled would show.
test "through many levels of expansions, each particle gets every other's influence" {
  set_time_limit(120s)
  tuning = Tuning { series: Series.new(8), opening: 0.15, leaf_size: 2, few_pairs: 0 }
  expect_agreement(each(Shape.all).particles(100, 1), tuning, 1e-5)
}

fn expect_agreement(particles: [Particle], tuning: Tuning, tolerance: F64) {
  core = 0.05
  found = rates(particles, core, tuning)
  expect found.size == particles.size
  for index, rate in found {
    target = particles[index]
    var speeds = 0.0, slopes = 0.0
    for source in particles {
      squared = (target.position - source.position).length_squared() + core * core
      speeds += source.strength.length() / (4.0 * pi * squared)
      slopes += source.strength.length() / (4.0 * pi * squared * squared.sqrt())
    }

    error = rate - direct.rate_of(particles, index, core)
    expect error.velocity.length() <= tolerance * speeds
    expect error.stretching.length() <= 10.0 * tolerance * slopes * target.strength.length()
  }
}
