// Remeshing, as a user of the package sees it.
import smokering {
  Dropped, Particle, RemeshProblem, Totals, Vector, fingerprint, remesh, totals_of,
}
import vectors { vec3 }
import ./plain_remesh
import ./shapes { Shape, in_units }

const zero = Vector.zero()

fn on_x_axis(x: F64, strength: Vector) -> Particle {
  Particle { position: vec3(x, 0.0, 0.0), strength }
}

fn along_z(x: F64, strength: F64) -> Particle { on_x_axis(x, vec3(0.0, 0.0, strength)) }

const nothing_dropped = Dropped {
  count: 0,
  totals: Totals { strength: zero, impulse: zero, sum_of_lengths: 0.0 },
}

fn with_cutoff(
  start: [Particle],
  cutoff: F64,
  spacing: F64 = 1.0,
  viscosity: F64 = 0.0,
  time: F64 = 0.0,
) -> (List<Particle>, Dropped) fails RemeshProblem {
  var particles = copy start
  dropped = remesh(edit particles, spacing, viscosity, time, cutoff)
  (particles, dropped)
}

// Returns the new particles of a remesh with no cutoff, which has to drop nothing.
fn remeshed(
  start: [Particle],
  spacing: F64 = 1.0,
  viscosity: F64 = 0.0,
  time: F64 = 0.0,
) -> List<Particle> fails RemeshProblem {
  var particles = copy start
  dropped = remesh(edit particles, spacing, viscosity, time)
  expect dropped == nothing_dropped
  particles
}

test "a particle between two points becomes four" {
  start = [along_z(0.5, 16.0)]
  found = remeshed(start)
  expect found == [along_z(-1.0, -1.0), along_z(0.0, 9.0), along_z(1.0, 9.0), along_z(2.0, -1.0)]
  expect totals_of(found) == Totals { ..totals_of(start), sum_of_lengths: 20.0 }
}

test "a cutoff drops the weak two, and keeps a tie" {
  (kept, dropped) = with_cutoff([along_z(0.5, 16.0)], each(0.2, 1.0))
  expect kept == [along_z(0.0, 9.0), along_z(1.0, 9.0)]
  totals = Totals {
    strength: vec3(0.0, 0.0, -2.0),
    impulse: vec3(0.0, 0.5, 0.0),
    sum_of_lengths: 2.0,
  }

  expect dropped == Dropped { count: 2, totals }
}

test "the cutoff goes by lengths, and a point that's a last bit under it is dropped" {
  (strong, tied) = (on_x_axis(0.0, vec3(0.0, 12.0, -16.0)), on_x_axis(1.0, vec3(3.0, 4.0, 0.0)))
  under = along_z(2.0, F64(5.0).nextafter(0.0))
  (kept, dropped) = with_cutoff([strong, tied, under], 0.25)
  expect kept == [strong, tied] and dropped == Dropped { count: 1, totals: totals_of([under]) }
}

test "strengths whose parts are in another order are tied" (seed: u8) {
  Vector { x, y, z } = Shape.cloud.particles(1, seed)[0].strength
  start = [
    on_x_axis(0.0, vec3(x, y, z)),
    on_x_axis(1.0, vec3(-z, x, y)),
    on_x_axis(2.0, vec3(y, z, x)),
  ]
  expect with_cutoff(start, 1.0) == (start, nothing_dropped)
}

test "the cutoff goes by the strongest point after viscosity has acted" {
  expect with_cutoff([along_z(0.0, 8.0)], 0.5, 1.0, 0.125, 1.0).0.size == 7
}

const off_lattice = Particle { position: vec3(0.25, 0.25, 0.25), strength: vec3(8.0, 0.0, 0.0) }

test "a particle that's off the lattice on every axis becomes 64, or 160" {
  expect remeshed([off_lattice]).size == 64
  expect remeshed([off_lattice], viscosity: 0.1, time: 1.0).size == 160
}

const on_lattice = Particle { position: vec3(-1.0, 0.5, 0.0), strength: vec3(8.0, 0.0, 0.0) }

test "viscosity gives a share to each of six neighbors" {
  found = remeshed([on_lattice], 0.5, 0.125, 0.25)
  expect found.map(each => each.position) == [
    vec3(-1.5, 0.5, 0.0),
    vec3(-1.0, 0.0, 0.0),
    vec3(-1.0, 0.5, -0.5),
    vec3(-1.0, 0.5, 0.0),
    vec3(-1.0, 0.5, 0.5),
    vec3(-1.0, 1.0, 0.0),
    vec3(-0.5, 0.5, 0.0),
  ]
  expect found.map(each => each.strength)
    == [1.0, 1.0, 1.0, 2.0, 1.0, 1.0, 1.0].map(x => vec3(x, 0.0, 0.0))
  expect refusal([on_lattice], 0.5, 0.125, 0.5) == :too_much_diffusion
  expect RemeshProblem.too_much_diffusion.text().ends_with("remesh more often")
}

test "a share of just 1/6 is accepted, and leaves a lone point nothing" {
  expect remeshed([along_z(0.0, 6.0)], 1.0, 1.0 / 6.0, 1.0).map(each => each.strength.z) == [1.0; 6]
  expect refusal([], 1.0, F64(1.0 / 6.0).nextafter(1.0), 1.0) == :too_much_diffusion
}

test "viscosity with no time does nothing, and nor does time with no viscosity" {
  (viscosity, time) = each((1e308, 0.0), (0.0, 1e308))
  expect remeshed([off_lattice], 1e-10, viscosity, time) == remeshed([off_lattice], 1e-10)
}

const mixed = [
  on_x_axis(0.3, zero),
  on_x_axis(2.0, vec3(0.0, 1.0, 0.0)),
  on_x_axis(-7.1, zero),
  on_x_axis(2.0, vec3(0.0, -1.0, 0.0)),
  on_x_axis(-1.0, vec3(1.0, 0.0, 0.0)),
]

test "tracers come first, and strengths that cancel vanish" {
  expect fingerprint(remeshed(mixed)) == fingerprint([mixed[0], mixed[2], mixed[4]])
  expect remeshed([]).is_empty()
}

test "no cutoff drops a tracer, or counts a point that vanished" {
  expect with_cutoff(mixed, 1.0) == ([mixed[0], mixed[2], mixed[4]], nothing_dropped)
  expect with_cutoff(mixed[..4], 1.0) == ([mixed[0], mixed[2]], nothing_dropped)
}

test "a tracer keeps even the signs of its zeros" {
  tracer = Particle { position: vec3(-0.0, 1e-320, 1e308), strength: vec3(-0.0, 0.0, -0.0) }
  expect fingerprint(remeshed([off_lattice, tracer], 1e-3)[..1]) == fingerprint([tracer])
}

// Returns the problem of a remesh that has to be refused, and to change nothing.
fn refusal(
  start: [Particle],
  spacing: F64 = 1.0,
  viscosity: F64 = 0.0,
  time: F64 = 0.0,
  cutoff: F64 = 0.0,
) -> RemeshProblem? {
  var particles = copy start
  _ = remesh(edit particles, spacing, viscosity, time, cutoff) catch problem {
    expect fingerprint(particles) == fingerprint(start)
    return problem
  }

  none
}

test "unusable settings are refused" {
  expect refusal(mixed, each(0.0, -1.0, F64.nan(), F64.infinity())) == :bad_spacing
  bad = each(-1.0, -1e-320, F64.nan(), F64.infinity())
  expect refusal(mixed, viscosity: bad) == :bad_viscosity
  expect refusal(mixed, time: bad) == :bad_time
  expect refusal(mixed, cutoff: bad) == :bad_cutoff
  expect refusal(mixed, cutoff: each(1.5, F64(1.0).nextafter(2.0))) == :bad_cutoff
}

test "a particle that's too far out is refused, and a tracer isn't" {
  expect refusal(mixed[..4] + [on_x_axis(2e15, mixed[4].strength)]) == :too_far(4)
  expect remeshed([on_x_axis(2e15, zero)] + mixed[1..])
    == [on_x_axis(2e15, zero), mixed[2], mixed[4]]
}

test "a strength that's too large for a float is refused" {
  expect refusal(List.filled(2, on_x_axis(0.0, vec3(1e308, 0.0, 0.0)))) == :overflow
}

test "a remesh with several faults is refused for the first, and changes nothing" {
  strong = on_x_axis(0.0, vec3(1e308, 0.0, 0.0))
  start = [strong, strong, on_x_axis(2e15, vec3(1.0, 0.0, 0.0))]
  (count, [spacing, viscosity, time, cutoff], message) = each(
    (3, [0.0, -1.0, -1.0, 2.0], "the spacing must be a finite number above zero"),
    (3, [1.0, -1.0, -1.0, 2.0], "the viscosity must be a finite number, and not negative"),
    (3, [1.0, 1.0, -1.0, 2.0], "the time must be a finite number, and not negative"),
    (3, [1.0, 1.0, 1.0, 2.0], "the cutoff must be from 0 to 1"),
    (3, [1.0, 1.0, 1.0, 0.0], "viscosity × time / spacing² is over 1/6, so remesh more often"),
    (3, [1.0, 1.0, 0.0, 0.0], "particle 2 is more than 1000000000000000 spacings from the origin"),
    (2, [1.0, 1.0, 0.0, 0.0], "a result is too large for a float"),
  )
  expect refusal(start[..count], spacing, viscosity, time, cutoff) is some(problem)
    and problem.text() == message
}

test "the first unusable particle is named, whatever is wrong with it" {
  (far, bad) = (along_z(-2e15, 1.0), on_x_axis(F64.nan(), zero))
  expect refusal(mixed + [far, bad]) == :too_far(5)
  expect refusal(mixed + [bad, far]) == :not_finite(5)
  expect refusal([along_z(2e15, F64.infinity())]) == :not_finite(0)
}

test "a particle may be right at the limit, on any axis" {
  axis = each(vec3(1.0, 0.0, 0.0), vec3(0.0, 1.0, 0.0), vec3(0.0, 0.0, 1.0)) * each(1.0, -1.0)
  at_limit = Particle { ..off_lattice, position: axis * 0.25e15 }
  expect remeshed([at_limit], 0.25) == [at_limit]
  beyond = Particle { ..at_limit, position: axis * F64(0.25e15).nextafter(1e15) }
  expect refusal([beyond], 0.25) == :too_far(0)
}

test "only a result can overflow, and not a sum on the way to it" {
  (up, down) = (along_z(0.0, 1.5e308), along_z(0.0, -1.5e308))
  expect remeshed([up, up, down]) == [up]
  expect remeshed([up, up], 1.0, 0.125, 1.0)[3] == along_z(0.0, 0.75e308)
  expect refusal([along_z(1.5e308, 1.0)], 1e308) == :overflow
}

test "a report that's too large for a float is refused, and a length that is isn't" {
  strongest = on_x_axis(0.0, vec3(1.5e308, 1.5e308, 1.5e308))
  expect with_cutoff([strongest], 1.0) == ([strongest], nothing_dropped)
  expect refusal([strongest, along_z(4.0, 1e308)], cutoff: 1.0) == :overflow
  expect refusal([strongest, along_z(1.0, 1e308), along_z(-1.0, -1e308)], cutoff: 1.0) == :overflow
}

test "a share that's too small for a float doesn't become a tracer" {
  least = F64(0.0).nextafter(1.0)
  expect remeshed([along_z(0.5, 2.0 * least)]) == [along_z(0.0, least), along_z(1.0, least)]
}

test "a particle that's far weaker than another still gets its points" {
  start = [along_z(0.0, 1e250), along_z(9.0, 1e-250)]
  expect remeshed(start) == start
}

test "remeshing twice gives the same as remeshing once" (shape: Shape, seed: u8) {
  spacing = 0.01 + F64(seed) / 700.0
  once = remeshed(shape.particles(5, seed), spacing)
  expect fingerprint(remeshed(once, spacing)) == fingerprint(once)
}

// A particle whose shares are all exact, so that every way of working them out gives the same.
data Coarse { position: [i8; 3], strength: [i8; 3] }

fn Coarse.particle(self) -> Particle {
  (p, s) = (@position.map(x => F64(x % 24) / 8.0), @strength.map(x => F64(x % 2)))
  Particle { position: vec3(p[0], p[1], p[2]), strength: vec3(s[0], s[1], s[2]) }
}

test "where nothing rounds, a remesh gives just what the plain version does" (all: List<Coarse>) {
  particles = all.map(each => each.particle())
  (share, cutoff) = each((0.0, 0.0), (0.125, 0.0), (0.125, 0.03))
  (kept, dropped) = with_cutoff(particles, cutoff, 0.5, share, 0.25)
  (expected, lost) = plain_remesh.remeshed(particles, 0.5, share, cutoff)
  expect kept == expected and dropped.count == lost.size
  totals = totals_of(lost)
  expect dropped.totals.strength == totals.strength and dropped.totals.impulse == totals.impulse
  expect dropped.totals.sum_of_lengths.is_near(totals.sum_of_lengths, 1e-15 * totals.sum_of_lengths)
}

test "a cloud gets the plain version's points, and its strengths to within rounding" (seed: u8) {
  (particles, spacing) = (Shape.cloud.particles(seed % 20, seed), 0.01 + F64(seed) / 300.0)
  share = F64(seed % 3) * 0.07
  found = remeshed(particles, spacing, share * spacing, spacing)
  (expected, _) = plain_remesh.remeshed(particles, spacing, share, 0.0)
  expect found.map(each => each.position) == expected.map(each => each.position)
  for index, each in found {
    expect (each.strength - expected[index].strength).length() < 1e-12
  }
}

// Expects a remesh to keep or report all of the strength and impulse, to within a few roundings.
fn expect_balance(start: [Particle], spacing: F64) {
  (share, cutoff) = each((0.0, 0.0), (0.15, 0.0), (0.15, 0.1))
  (kept, dropped) = with_cutoff(start, cutoff, spacing, share * spacing, spacing)
  (before, after, lost) = (totals_of(start), totals_of(kept), dropped.totals)
  moments = start.sum(each => (each.position.length() + spacing) * each.strength.length())
  expect (after.strength + lost.strength - before.strength).length()
    <= 2e-15 * before.sum_of_lengths
  expect (after.impulse + lost.impulse - before.impulse).length() <= 2e-15 * moments
}

test "nothing is lost, for any arrangement and spacing" (shape: Shape, seed: u8, power: u8) {
  expect_balance(shape.particles(seed % 20, seed), 100.0 * F64(0.93).powi(power))
}

test "nothing is lost from a large pile" {
  pile = List.filled(50_000, Particle {
    position: vec3(0.13, 0.27, -0.31),
    strength: vec3(0.1, 0.2, 0.3),
  })

  expect_balance(pile, 0.1)
}

test "nothing is lost near the limit, where floats are a tenth of a spacing apart" (seed: u8) {
  cloud = Shape.cloud.particles(3, seed)
  expect_balance(cloud.map(each => Particle { ..each, position: each.position - 0.99e14 }), 0.1)
}

fn totals_in_units(totals: Totals, length: Int, strength: Int) -> Totals {
  Totals {
    strength: totals.strength.map(x => x.ldexp(strength)),
    impulse: totals.impulse.map(x => x.ldexp(length + strength)),
    sum_of_lengths: totals.sum_of_lengths.ldexp(strength),
  }
}

test "a tiny flow keeps and drops the same points" {
  (start, cutoff, spacing, viscosity, time) =
    each(([along_z(0.5, 16.0)], 0.2, 1.0, 0.0, 0.0), ([on_lattice], 0.0, 0.5, 0.125, 0.25))
  (usual, lost) = with_cutoff(start, cutoff, spacing, viscosity, time)
  unit = F64(1.0).ldexp(-300)
  (kept, dropped) =
    with_cutoff(in_units(start, -300, -600), cutoff, spacing * unit, viscosity * unit, time * unit)
  expect kept == in_units(usual, -300, -600)
  expect totals_of(kept) == totals_in_units(totals_of(usual), -300, -600)
  expect dropped == Dropped { ..lost, totals: totals_in_units(lost.totals, -300, -600) }
}

test "a remesh is the same in any units, unless its report is too large for a float" {
  start = Shape.cloud.particles(2, 1)
  (usual, lost) = with_cutoff(start, 0.01, 0.3, 0.02, 0.7)
  for length in -960..=960 by 240 {
    for strength in -1000..=1000 by 250 {
      (scaled, unit) = (in_units(start, length, strength), F64(1.0).ldexp(length))
      (spacing, viscosity, time) = (0.3 * unit, 0.02 * unit, 0.7 * unit)
      totals = totals_in_units(lost.totals, length, strength)
      if totals.impulse.is_finite() {
        expect with_cutoff(scaled, 0.01, spacing, viscosity, time)
          == (in_units(usual, length, strength), Dropped { ..lost, totals })
      } else {
        expect refusal(scaled, spacing, viscosity, time, 0.01) == :overflow
      }
    }
  }
}

test "particles on the lattice stay as they are, with the smallest spacing that there is" {
  start = [along_z(-3.0, 1.0), along_z(5.0, 2.0)]
  expect remeshed(in_units(start, -1074, 0), F64(1.0).ldexp(-1074)) == in_units(start, -1074, 0)
}

test "any floats give finite particles with the same tracers, or a problem" (
  start: List<Particle>,
  spacing: F64,
  viscosity: F64,
) {
  (time, cutoff) = each((0.0, 0.0), (1e-3, 0.0), (1e-3, 0.5))
  if refusal(start, spacing, viscosity, time, cutoff) is not none { return }
  (found, _) = with_cutoff(start, cutoff, spacing, viscosity, time)
  tracers = start.filter(each => each.strength == zero)
  expect fingerprint(found[..tracers.size]) == fingerprint(tracers)
  expect found[tracers.size..].all(each => each.is_finite() and each.strength != zero)
}

test "viscosity spreads a blob as the heat equation does" {
  // Its mean squared distance from the center grows by 6 × viscosity × time.
  var particles: List<Particle> = [along_z(0.0, 1.0)]
  for _ in 0..8 { _ = remesh(edit particles, 0.1, 0.0025, 0.25) }
  spread = particles.sum(each => each.position.length_squared() * each.strength.z)
  expect spread.is_near(6.0 * 0.0025 * 2.0, 1e-15)
}
