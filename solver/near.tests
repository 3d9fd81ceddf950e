import math { pi }
import ./direct
import ./dummy
import ./plain
import ../trials/shapes { Shape }

// Cuts the particles into three cells, and returns the rates that those give to the second.
fn middle_rates(particles: [Particle], start: Size, end: Size, core: F64) -> List<Rate> {
  cells = [
    dummy.leaf(end: start),
    dummy.leaf(start: start, end: end),
    dummy.leaf(start: end, end: particles.size),
  ]
  copies = cells.map(cell => copy particles[cell.start..cell.end])
  rates(Sources { cells, particles: copies, core }, cells[1], copies[1], [0, 1, 2])
}

test "a leaf of any size agrees with direct summation, to rounding" {
  particles = each(Shape.cloud, :piles).particles(30, 1)
  end = each(4..22)
  core = each(1e-9, 0.1, 10.0)
  found = middle_rates(particles, 3, end, core)
  expect found.size == end - 3
  for at, rate in found {
    exact = direct.rate_of(particles, 3 + at, core) * (4.0 * pi)
    expect (rate.velocity - exact.velocity).length() <= 1e-13 * exact.velocity.length()
    expect (rate.stretching - exact.stretching).length() <= 1e-13 * exact.stretching.length()
  }
}

test "a list that takes several runs gives the same bits, wherever the leaf is in it" {
  particles = Shape.cloud.particles(2 * run_size + 10, 1)
  start = each(0, run_size - 5, run_size, 2 * run_size - 4)
  count = each(11, 14)  // One ends in a half row, and one doesn't.
  found = middle_rates(particles, start, start + count, 1e-3)
  expect plain.is_same(
    found,
    List.filled_by(count, at => plain.near_rate(particles, start + at, 1e-3)),
  )
}
