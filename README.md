# smokering
A Stet package that moves smoothed vortex particles by the fast multipole method, on all cores.
Positions and strengths come out the same bit for bit on any number of threads, so a chaotic flow
can be replayed exactly.

Add it to your project with `stet add PATH/TO/THIS/FOLDER lab/smokering`, and then:

```stet
import lab/smokering { Ring, Solver }
import vectors { vec3 }

fn main() {
  behind = Ring {
    center: vec3(0.0, 0.0, 0.0),
    axis: vec3(1.0, 0.0, 0.0),
    radius: 1.0,
    circulation: 1.0,
    stations: 500,
  }

  var particles = behind.particles() + Ring { ..behind, center: vec3(0.7, 0.0, 0.0) }.particles()
  solver = Solver.new(core: 0.15, accuracy: :fine)
  for number in 1..=100 {
    estimate = solver.step_with_estimate(edit particles, 0.05)
    if estimate.is_over_tolerance {
      Log.line("step {number} is over the tolerance, with an error of about {estimate.error}")
    }
  }

  // This prints 839f19b75b80fe6d, whatever STET_CORES, the number of threads, is set to.
  Console.print(smokering.fingerprint(particles).hex(16))
}
```

| Call | What it does |
|-|-|
| `Particle { position, strength }` | A particle. Its strength is vorticity times volume, and one with none is a tracer. |
| `Ring { … }.particles()` | Lays out a ring, which `layers` and `thickness` make thick. |
| `Solver.new(core, accuracy)` | Chooses the smoothing radius, and `:modest` (the default), `:fine` or `:finest`. |
| `solver.rates(particles)` | Returns each particle's `velocity` and `stretching`. |
| `solver.step(edit particles, time_step)` | Takes one fourth-order Runge-Kutta step, of four evaluations. |
| `solver.rates_with_estimate(particles)` | Returns the same rates, and an `Estimate { error, is_over_tolerance }` of their velocities. |
| `solver.step_with_estimate(edit particles, time_step)` | Takes the same step, and returns the largest of its four evaluations' estimates. |
| `solver.velocities_at(particles, points)` | Returns the velocity at each of any points, in their order. |
| `solver.velocities_at_with_estimate(particles, points)` | Returns the same velocities, and their `Estimate`. |
| `solver.direct_rates(particles, indexes)` | Sums some particles' rates directly, to measure the error on your own flow. |
| `remesh(edit particles, spacing, viscosity, time, cutoff)` | Moves the strengths onto a lattice, and returns what was `Dropped { count, totals }`. The last three are zero by default. |
| `totals_of(particles)` | Returns their `Totals { strength, impulse, sum_of_lengths }`. The impulse is half the sum of position × strength. |
| `fingerprint(particles)` | Hashes every bit of a state, to compare runs. |

Unusable numbers fail with a `Problem` that says what's wrong, or a `RemeshProblem` from `remesh`
and `totals_of`. A point that's at fault fails with a `PointProblem`.

## Remeshing
When rings collide, their particles are pulled apart and the run turns to nonsense, though no step
is over the tolerance. The impulse shows it, since that should stay the same. So remesh every few
steps, with some viscosity, and watch the impulse. Steps never remesh by themselves.

```stet
import lab/smokering { Ring, Solver, remesh, totals_of }
import vectors { vec3 }

fn main() {
  left = Ring {
    center: vec3(0.0, 1.35, 0.0),
    axis: vec3(11.0, -4.0, 0.0),
    radius: 1.0,
    circulation: 1.0,
    stations: 160,
    layers: 1,
    thickness: 0.1,
  }

  right = Ring { ..left, center: vec3(0.0, -1.35, 0.0), axis: vec3(11.0, 4.0, 0.0) }
  var particles = left.particles() + right.particles()
  start = totals_of(particles).impulse
  solver = Solver.new(core: 0.15)
  for number in 1..=20 {
    estimate = solver.step_with_estimate(edit particles, 0.05)
    if estimate.is_over_tolerance { Log.line("step {number} is over the tolerance") }
    if number % 5 != 0 { continue }

    // The time is that of the five steps since the last remesh.
    dropped = remesh(edit particles, spacing: 0.1, viscosity: 0.0025, time: 0.25, cutoff: 1e-4)
    impulse = totals_of(particles).impulse
    Console.print("impulse {impulse.x.to_fixed(3)}, with {dropped.count} points dropped")
    if (impulse - start).length() > 0.015 * start.length() { Log.line("the impulse has drifted") }
  }

  // This prints d56f0755130fc9c9, on any number of threads.
  Console.print(smokering.fingerprint(particles).hex(16))
}
```

The lattice's points lie at whole multiples of the spacing. A remesh does three things:
1. Each particle shares its strength among the nearest 4 × 4 × 4 points, by Monaghan's M4' weights.
2. Each point gives the share viscosity × time / spacing² of its strength to each of its six
   neighbours. A share over 1/6 is refused, so then remesh more often.
3. Points with no strength vanish, and those that are weaker than the cutoff times the strongest are
   dropped. The total strength and impulse before equal those after plus those dropped, to within
   rounding.

Tracers take no part. They come first, as they were, and then the points in rising order of x, then
y, then z, so a particle's index doesn't last. A particle with strength has to be within 1e15
spacings of zero on each axis. A remesh that fails changes nothing.

**One particle can become 160,** or 64 with no viscosity. That happens to particles that are many
spacings apart, so too small a spacing can fill your memory, and the cutoff comes too late to help.
A million scattered particles take 9 GB to remesh, and a million along a thin filament take 2 GB.

**Choose a spacing** of about two thirds of the core, and no more than the core. Your particles
should start no more than about a spacing apart. Half the spacing gives up to eight times the
particles, and allows a quarter of the time between remeshes.

**Choose a cutoff** by starting at 1e-4, and adding up `dropped.totals.impulse` over the run. Lower
it if that's more than you can afford to lose. With none, every remesh adds a skin of faint
particles. It goes by the strongest point of all, so a much weaker ring can be dropped whole.

Here is the run above at time 12, with one setting changed at a time. It starts with 2,240
particles, and an impulse of 5.916. Too coarse a lattice can keep the impulse well, so also check
that your answer holds on a finer one.

| Setting | Particles | Impulse | Impulse dropped | Sum of lengths |
|-|-|-|-|-|
| As above | 34,913 | 5.878 | -0.004 | 11.63 |
| Cutoff 1e-5 | 46,013 | 5.875 | 0.000 | 11.63 |
| Cutoff 1e-3 | 25,205 | 5.906 | -0.031 | 11.67 |
| Cutoff 1e-2 | 14,526 | 5.278 | 0.629 | 10.45 |
| Spacing 0.15 | 14,294 | 5.891 | 0.001 | 11.98 |
| Spacing 0.2 | 7,854 | 5.921 | -0.006 | 12.68 |
| No viscosity | 32,216 | 6.879 | -0.015 | 21.79 |

On four cores, a million particles that are a spacing apart take about a fifth as long to remesh as
to evaluate at `:modest` if they fill a volume, and 0.6 to 0.9 times as long in a sheet. Along a
thin filament, where they reach 32 million points, they take three times as long.

## Reading velocities, and measuring a circulation
`velocities_at` gives each point the velocity that a tracer would have there, though not to the bit,
and changes nothing in your run. Use it for a grid to plot, or round a loop. The circulation is the
sum of each velocity's dot product with its piece of the loop.

```stet
import lab/smokering { Particle, Ring, Solver, Vector }
import vectors { vec3 }

// Cuts each side of a loop into 200 pieces, and reads the velocity at their middles.
fn circulation(solver: Solver, particles: [Particle], corners: [Vector]) -> F64 {
  var middles = List<Vector>(), pieces = List<Vector>(), total = 0.0
  for side, corner in corners {
    piece = (corners[(side + 1) % corners.size] - corner) / 200.0
    for k in 0..200 {
      middles.push(corner + piece * (F64(k) + 0.5))
      pieces.push(piece)
    }
  }

  (velocities, estimate) = solver.velocities_at_with_estimate(particles, middles)
  if estimate.is_over_tolerance { Log.line("the velocities are over the tolerance") }
  for at, velocity in velocities { total += velocity.dot(pieces[at]) }
  total
}

fn main() {
  ring = Ring {
    center: vec3(0.0, 0.0, 0.0),
    axis: vec3(1.0, 0.0, 0.0),
    radius: 1.0,
    circulation: 1.0,
    stations: 500,
  }

  // The loop goes through the ring and back round the outside. This prints 0.98, since smoothing
  // spreads a little of the vorticity beyond it.
  corners = [vec3(-3.0, 0.0, 0.0), vec3(7.0, 0.0, 0.0), vec3(7.0, 0.0, 5.0), vec3(-3.0, 0.0, 5.0)]
  Console.print(circulation(Solver.new(core: 0.15), ring.particles(), corners).to_fixed(2))
}
```

**After a collision, the strengths are only a rough guide to the vorticity,** so measure with
velocities. Take the colliding rings at time 12. That same loop, in their mirror plane, gives a
circulation of 0.93. The strengths that cross the plane there, over the spacing, show only 0.64.

A point may be anywhere that a particle may, and may repeat. With no particles, every velocity is
zero. Unusable particles fail with a `Problem`, as they do for `rates`, even with no points. After
that, a `PointProblem` names the first point that isn't finite or is over 1e16 cores from zero on an
axis, or else the first whose velocity is too large for a float.

If any velocity comes out too large, the points are summed again directly, so that the right one is
named. That has a limit when there are over 1,024 points and over 1,024 particles. Then only the
first 1,024 points that came out over half the largest float are summed again, so the wrong one can
be named. `rates` names a particle by the same rule.

Read all of your points in one call, since each call sorts the particles. At `:modest` on four
cores, a million particles take about a sixth of an evaluation's time to read at a thousand points,
and about one evaluation's at a million.

## Demos
    stet build examples/leapfrog.stet -o tmp/leapfrog && tmp/leapfrog tmp/rings.svg
    stet build examples/bench.stet -o tmp/bench && tmp/bench 1000000
    stet build examples/loads.stet -o tmp/loads && tmp/loads thick modest
    stet build examples/collision.stet -o tmp/collision && tmp/collision tmp/collision.svg

The first takes a few seconds to draw two leapfrogging rings of 2,240 particles in all, above a twin
run that starts one bit away and ends as a different flow. The second times one evaluation, and the
third one of the jobs that the package is tuned for. The fourth takes up to a minute to carry the
run above to time 12. It prints the count, impulse and fingerprint as it goes, and draws the rings
before, during and after they meet.

## Accuracy and speed
The error is the root-mean-square difference from direct summation, over the root-mean-square
velocity. The times are for one evaluation of a million random particles on four cores of a 2.1 GHz
Xeon with AVX-512, shared with other work. When it was quieter they were about a third less. The
memory includes 92 MB for the particles and their rates.

| Accuracy | Tolerance | Error on that cloud | Time | Memory |
|-|-|-|-|-|
| `:modest` | 1e-2 | 5e-4 | 2.9 s | 150 MB |
| `:fine` | 1e-4 | 1e-6 | 14 s | 225 MB |
| `:finest` | 1e-6 | 9e-9 | 45 s | 210 MB |

At `:modest`, one core takes 11 s, ten million particles take 37 s and 1.2 GB on four, and one step
of two thick rings of a million particles takes 12 s and 250 MB.

**Clouds, rings, sheets and tubes are within the tolerance of their own velocity,** at any count,
with cores up to four times the flow's size, and so are remeshed rings. That's tested, and isn't a
proved bound. A single particle can be further off. The same goes for the velocities at your points,
however you lay them out. Those are measured against their own size, and not the particles'.

**These kinds of flow are exceptions,** since they have almost no velocity to measure against:
- A straight or nearly straight filament. That includes a straight tube whose radius is under about
  1e-8 of its length.
- Tracers on a vortex's axis.
- Strengths that point outward from a center, on a sphere or through a ball.
- A lattice of strengths that alternate like a checkerboard.
- Opposed rings or tubes whose strengths nearly cancel well inside one core. A finer accuracy helps.
  Colliding rings with an ordinary core aren't an exception.
- Points that are all where the flow is almost still, such as right at a stagnation point or near
  the axis of a hollow tube. Outside a flow that nearly cancels, such as a Taylor-Green box, that
  can begin a few sizes away. Far from one ring or a pair, it only begins where their velocity is
  lost in rounding, which can be at about 100,000 radii. The estimate may not see rounding.

They're within the tolerance of a tenth of their *top speed*, which is what a particle would have
if every strength were square to its offset, and nothing cancelled.

Each evaluation estimates its error, by summing 32 particles or points directly. If that's over half
the tolerance, it tries again with closer expansions, at most twice. Clouds and rings seldom need
to. Tracers beside a lone vortex, or a wavy filament, often do. For rates and steps, all three tries
can take up to about twelve times as long as one.

It doesn't rely on that sample alone. It also works out how large the error could be at every
particle or point, from the terms that the expansions leave out.
- If that comes to over three tolerances, a reading tries again. Its third try is far closer than
  the others, and much slower. Points that are all well away from some rings are the likeliest to
  need it. A million of them in a box, beside rings of a million particles, took 6 s at `:modest`
  and 69 s at `:finest`.
- If it comes to over half a tolerance, rates and steps sum a second sample, and report the larger
  estimate. That sample grows with the doubt, to every particle of a flow of up to 2,048, or to 256
  of a large one. It brings no further try, so that your runs keep their bits.

So a try can be kept even if it's over the tolerance, because it's the third or because only the
second sample saw that. Each `_with_estimate` call tells you at no extra cost, so watch a run as the
example at the top does. Its `error` is the estimate for the try that was kept. It's never NaN, and
is zero for no particles or no points. It's infinite if every velocity came out as zero, and direct
summation's didn't.

**The estimate can be too low,** since it comes from a sample, which can pass over a few particles
or points that have most of the error. Nor does it see all rounding. Read two rings of 500 stations
and radius 1 that meet head on, at (600000, 800000, 0). `:finest` is over its tolerance there, but
the estimate is zero, so nothing is reported.

**Stretching has no tolerance of its own.** Where there's little of it, its error can be much
larger. For two thin rings a diameter apart, it's 20% at `:modest` and 2e-5 at `:fine`.

To be sure of either error, measure your own flow with `direct_rates`.

## The method
A source of strength a gives a point at offset r the velocity a × r / (4π (r² + core²)^(3/2)), which
is Rosenhead and Moore's kernel. Strengths change by stretching, in the transposed form. A step has no
viscosity, so a flow that has broken into turbulence soon blows up unless you remesh it.

In solver/, `octree` sorts the particles, `plan` gives each cell its far and near lists, and
`passes` runs Cartesian Taylor expansions up, across and down, a level at a time. One thread owns
each cell and adds up its lists in order. Nothing is summed across threads or across vector lanes.
To save memory, a large tree is evaluated one `branch` at a time, and `stock` keeps the sources that
it needs. `units` scales the flow. `audit` estimates the error from a `sample`, and `truncation`
says where it could be large. solver/plain.tests has one try of the same method with no threads or
vectors, so read that first. solver/lemmas/ has the proofs' working, and trials/ the tests' flows.

Points go through the same passes. They're sorted into an octree of their own, whose cells hear from
the particles' cells, and the audit samples just the points.

A remesh goes through `lattice`, `diffusion` and `cutoff`, in which one thread owns each plane of
points. `tally` adds up totals. trials/plain_remesh.tests has the plain version.

## What's proved, and what isn't
**Proved.** These are about calls that don't panic, and take it that a parallel loop gives a plain
loop's result. None says that a velocity is right, or that its bits repeat. Those are only tested.

*Every pair counts once.* These parts of a try are proved, for any flow, and for your points too:
- Sorting into a tree loses no particle and repeats none (`Octree`).
- Cutting a tree into branches loses no leaf and repeats none (`Branch`, `branch.cuts_of`).
- The lists of what acts on a leaf, near or far, hold every particle exactly once (`plan.build`).
- Each particle or point is given exactly one rate, the one that its leaf holds for it
  (`Job.add_branches`).

What joins those parts is only tested: making the lists from the right tree, working out the rates
from the lists, and discarding a try that was too rough.

*Unusable input is refused.*
- `rates`, `velocities_at` and `remesh` refuse any particle that isn't finite or is too far out.
  When they or `totals_of` call a particle unusable, they name the first that is.
- `velocities_at` does the same for points, and only blames a point if all the particles are usable.
- `remesh` refuses a spacing, viscosity, time or cutoff that's out of range.

It's only tested that good input is accepted, and that each particle or point is judged rightly. So
are the limit of 1/6, and when an overflow is reported and which particle or point it names. That
includes the rule that a particle whose own rate is too large doesn't stop `velocities_at`.

*Nothing goes missing.*
- A step or a remesh that fails leaves the particles as they were.
- A remesh that succeeds puts every tracer first, with the same bits and in the same order, and
  makes no new tracer. That it keeps the total strength and impulse is only tested.
- `velocities_at` returns as many velocities as there are points. That they're in the points' order
  is only tested.

*You're told of an estimate that's over the tolerance.*
- An evaluation makes at most three tries. A reading only stops sooner if its estimate is within
  half the tolerance. Rates and steps only stop sooner if the audit's `roughness` is, and it's only
  tested that this is their first sample's estimate. For the last of a step's four evaluations, the
  whole rule is only tested.
- `rates_with_estimate` and `velocities_at_with_estimate` return their last try's estimate. A step's
  is at least that of each of its evaluations, and it's only tested that it's no more than the
  largest.
- `is_over_tolerance` is true just when the estimated `error` is over the tolerance.

Nothing is proved about how close an estimate is to the real error, which can be much larger.

*Inside the solver.*
- Every loop and recursion ends, though that doesn't say how soon. `stet build` uses no proofs, so
  it still warns of some loops.
- The fast square root for close neighbours starts from a guess that's good to 22 bits, if the
  coordinates and the core are within that code's limits. For cores from 1e-12 to 1e12, any
  coordinate that's accepted is within them, once the core is scaled to between a half and one. That
  scaling is only tested, at every exponent.

**Checked on every call.** Only a bug could fail the first four, which panic.
- The root holds all the particles, each cell's children come after it and share out exactly its
  particles, and each leaf's indexes rise. The proofs about pairs rely on these.
- The tree has at most 200 levels below its root, which is how growing it is known to end. The
  deepest flow that's accepted has about 125.
- The scaled core and each scaled coordinate are within the near field's limits.
- No estimate is NaN or negative.
- No rate that's returned, and no state that a step leaves, holds a NaN or an infinity. Nor do
  remeshed particles, reports, totals or the velocities at points.

**Only tested**
- The same bits of rates, states and estimates come out on one to four threads (and on all CPUs,
  where there are more), with and without AVX-512. That's on up to 200,000 particles, enough to take
  branches and batches, and with one, two or three tries. On 3,000, unoptimized scalar code gives
  the same rates. Other kinds of processor haven't been tried.
- The fast code gives the plain version's bits. That includes the near field's own square roots and
  reciprocals, which are tried on the numbers that are hardest to round.
- Velocities are within the tolerance of their own size on ten arrangements, such as clouds, sheets,
  a ring, piles and a distant stray. That's at each accuracy, on samples from 1,500 particles with
  cores from 1e-4 to 4 times the flow's size, and from 70,000 with two cores. So is stretching, on
  those that stretch.
- So are velocities on 2,856 drawn clouds, rings, sheets and tubes, of 2 to 200,000 particles, with
  cores up to four times their size. None is reported as over the tolerance.
- So are velocities on samples from a wavy filament of 4,000 or 140,000, and on every particle of
  5,000 flows of tracers beside a few vortices. The estimate of the error is within a factor of two
  on the ten arrangements.
- Of 30,000 drawn pairs of close opposed rings with tracers, at `:modest`, each that's over 1.5
  tolerances is reported, and none that's under 0.7.
- Each kind of exception keeps to the looser bound above.
- Rates are right in any units of length and strength, and overflow only if they're too large for a
  float. A step ends the same in any units in which its particles and its time step fit a float.
- A thin ring moves at the speed that theory gives, and steps converge at fourth order.
- In each try at each accuracy, none of the ten arrangements takes much more work than an even
  cloud, on 130,000 to 520,000 particles. In a first try, the work for each particle is under three
  times what it is with an eighth as many. So it is in all three tries of a straight filament of
  200,000. Time and memory grow about in line with the count on a cloud of up to a million, at
  `:modest`.
- A remesh gives the plain version's points and report: exactly where nothing rounds, apart from the
  sum of lengths, and its strengths to within rounding on small clouds. Its total strength and
  impulse balance on the ten arrangements, on piles, near the limit of 1e15 spacings, and on a
  million particles.
- An overflow names the same point or tracer as direct summation does, up to the limit above.
- Remeshing and totals are right in any units, and overflow only if a result is too large for a
  float.
- Remeshed particles, reports and totals have the same bits on one to four threads, with and without
  AVX-512, on a million particles in a cloud, in two distant halves, in a sheet and in a pile.
- A remesh's time and memory grow about in line with the count for a cloud, a pile, a filament and a
  scatter. On one thread, a cloud of a million takes less time to remesh than to evaluate. The times
  on four cores were measured by hand.
- Velocities are within the tolerance on 312 drawn rings and pairs of rings, after one to three
  remeshes.
- The colliding rings keep their impulse to within 1.5% after every remesh up to time 12, and no
  step is over the tolerance. The loop above then shows a circulation of 0.93.
- The velocities at points have the plain version's bits, and are right in any units. They and their
  estimates have the same bits on one to four threads, with and without AVX-512, on up to 140,000
  points. Reading a grid after each of 20 steps leaves a run's fingerprint as it was.
- They're within the tolerance on 3,570 drawn clouds, rings, sheets and tubes, at up to 200,000
  points in grids, circles, lines and boxes, or on the particles. Those are up to a thousand times
  the flow's size away.
- So they are over every point of 8,216 drawn layouts, most of them around one ring or a pair. Those
  are grids, circles, lines, boxes, spheres, clumps, nested scales and crowds with strays, of up to
  300,000 points, and up to thousands of radii away. None is reported as over the tolerance.
- A reading's time and memory grow about in line with the counts, for five pairs of arrangements of
  up to a million particles and a million points, at `:modest`. One of those takes all three tries.
