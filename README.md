# smokering
This Stet package simulates smoke rings, and other flows that are made of vortices. It holds a flow
as smoothed vortex particles, and moves them by the fast multipole method, on all cores.

When two rings leapfrog, a difference in the last bit grows into a different flow. So the package
gives the same positions and strengths, bit for bit, on any number of threads, and you can replay a
run exactly.

## Running rings forward
Add the package to your project with `stet add PATH/TO/THIS/FOLDER lab/smokering`. This program lays
out two rings, and takes 100 steps as they leapfrog.

```stet
import lab/smokering { Ring, Solver }
import vectors { vec3 }

fn main() {
  behind = Ring {
    center: vec3(0.0, 0.0, 0.0),
    axis: vec3(1.0, 0.0, 0.0),
    radius: 1.0,
    circulation: 1.0,
    stations: 500,
  }

  var particles = behind.particles() + Ring { ..behind, center: vec3(0.7, 0.0, 0.0) }.particles()
  solver = Solver.new(core: 0.15, accuracy: :fine)
  for number in 1..=100 {
    estimate = solver.step_with_estimate(edit particles, 0.05)
    if estimate.is_over_tolerance {
      Log.line("step {number} is over the tolerance, with an error of about {estimate.error}")
    }
  }

  // This prints 839f19b75b80fe6d, whatever STET_CORES, the number of threads, is set to.
  Console.print(smokering.fingerprint(particles).hex(16))
}
```

The *core* is the radius over which every particle is smoothed. All the particles share it for the
whole run, and they should be no more than about a core apart. The flow has no walls. A time step
may be zero, or negative to go back in time.

**A run can blow up while every step succeeds and is within the tolerance.** Its impulse should stay
the same, so watch `totals_of(particles).impulse`, and see [Remeshing](#remeshing). Otherwise the
first sign is usually a step that's refused, some time after the run stopped making sense, because a
particle is over 1e16 cores from zero on an axis. Floats can't resolve a core there.

## Replaying a run
The particles are the whole state of a run. Start from the same particles in the same order, with
the same core, accuracy and time steps, and you get the same bits. The same particles in another
order needn't give them. A float's text has all of its bits, so a run can be saved as text. This
program stops the run above halfway, and carries on from its text with a new solver.

```stet
import lab/smokering { Particle, Ring, Solver }
import vectors { vec3 }

type BadLine { line: Text }

fn to_text(particles: [Particle]) -> Text {
  var text = ""
  for each in particles {
    (p, s) = (each.position, each.strength)
    text.add("{p.x} {p.y} {p.z} {s.x} {s.y} {s.z}\n")
  }

  text
}

fn from_text(text: Str) -> List<Particle> {
  text.lines().map(line => {
    [x, y, z, a, b, c] = line.words().filter_map(word => word.to_float()) else fail BadLine { line }
    Particle { position: vec3(x, y, z), strength: vec3(a, b, c) }
  })
}

fn take_50_steps(edit particles: [Particle]) {
  solver = Solver.new(core: 0.15, accuracy: :fine)
  for _ in 0..50 { solver.step(edit particles, 0.05) }
}

fn main() {
  behind = Ring {
    center: vec3(0.0, 0.0, 0.0),
    axis: vec3(1.0, 0.0, 0.0),
    radius: 1.0,
    circulation: 1.0,
    stations: 500,
  }

  var particles = behind.particles() + Ring { ..behind, center: vec3(0.7, 0.0, 0.0) }.particles()
  take_50_steps(edit particles)
  saved = to_text(particles)

  // This prints 839f19b75b80fe6d, as the unbroken run does.
  var resumed = from_text(saved)
  take_50_steps(edit resumed)
  Console.print(smokering.fingerprint(resumed).hex(16))
}
```

## The calls
| Call | What it does |
|-|-|
| `Particle { position, strength }` | Makes a particle. Its strength is vorticity times volume, and one with none is a tracer. |
| `Ring { … }.particles()` | Lays out a ring, which `layers` and `thickness` make thick. |
| `Solver.new(core, accuracy)` | Chooses the smoothing radius, and `:modest` (the default), `:fine` or `:finest`. |
| `solver.rates(particles)` | Returns each particle's `velocity` and `stretching`. |
| `solver.step(edit particles, time_step)` | Takes one fourth-order Runge-Kutta step, of four evaluations. |
| `solver.rates_with_estimate(particles)` | Returns the same rates, and an `Estimate { error, is_over_tolerance }` of their velocities. |
| `solver.step_with_estimate(edit particles, time_step)` | Takes the same step, and returns the largest of its four evaluations' estimates. |
| `solver.velocities_at(particles, points)` | Returns the velocity at each of any points, in their order. |
| `solver.velocities_at_with_estimate(particles, points)` | Returns the same velocities, and their `Estimate`. |
| `solver.direct_rates(particles, indexes)` | Sums some particles' rates directly, to measure the error on your own flow. |
| `remesh(edit particles, spacing, viscosity, time, cutoff)` | Moves the strengths onto a lattice, and returns what was `Dropped { count, totals }`. The last three are zero by default. |
| `totals_of(particles)` | Returns their `Totals { strength, impulse, sum_of_lengths }`. The impulse is half the sum of position × strength. |
| `fingerprint(particles)` | Hashes every bit of a state, to compare runs. |

Unusable numbers fail with a `Problem` that says what's wrong, or a `RemeshProblem` from `remesh`
and `totals_of`. A point that's at fault fails with a `PointProblem`.

## Remeshing
When rings collide, their particles are pulled apart and the run turns to nonsense, though no step
is over the tolerance. The impulse shows it, since that should stay the same. So remesh every few
steps, with some viscosity, and watch the impulse. Steps never remesh by themselves.

```stet
import lab/smokering { Ring, Solver, remesh, totals_of }
import vectors { vec3 }

fn main() {
  left = Ring {
    center: vec3(0.0, 1.35, 0.0),
    axis: vec3(11.0, -4.0, 0.0),
    radius: 1.0,
    circulation: 1.0,
    stations: 160,
    layers: 1,
    thickness: 0.1,
  }

  right = Ring { ..left, center: vec3(0.0, -1.35, 0.0), axis: vec3(11.0, 4.0, 0.0) }
  var particles = left.particles() + right.particles()
  start = totals_of(particles).impulse
  solver = Solver.new(core: 0.15)
  for number in 1..=20 {
    estimate = solver.step_with_estimate(edit particles, 0.05)
    if estimate.is_over_tolerance { Log.line("step {number} is over the tolerance") }
    if number % 5 != 0 { continue }

    // The time is that of the five steps since the last remesh.
    dropped = remesh(edit particles, spacing: 0.1, viscosity: 0.0025, time: 0.25, cutoff: 1e-4)
    impulse = totals_of(particles).impulse
    Console.print("impulse {impulse.x.to_fixed(3)}, with {dropped.count} points dropped")
    if (impulse - start).length() > 0.015 * start.length() { Log.line("the impulse has drifted") }
  }

  // This prints d56f0755130fc9c9, on any number of threads.
  Console.print(smokering.fingerprint(particles).hex(16))
}
```

The lattice's points lie at whole multiples of the spacing. A remesh does three things:
1. Each particle shares its strength among the nearest 4 × 4 × 4 points, by Monaghan's M4' weights.
2. Each point gives the share viscosity × time / spacing² of its strength to each of its six
   neighbours. A share over 1/6 is refused, so then remesh more often.
3. Points with no strength vanish, and those that are weaker than the cutoff times the strongest are
   dropped. The total strength and impulse before equal those after plus those dropped, to within
   rounding.

Tracers take no part. They come first, as they were, and then the points in rising order of x, then
y, then z, so a particle's index doesn't last. A particle with strength has to be within 1e15
spacings of zero on each axis. A remesh that fails changes nothing.

**One particle can become 160,** or 64 with no viscosity. That happens to particles that are many
spacings apart, and nothing limits how many a remesh makes. So too small a spacing, such as one in
the wrong units, isn't refused. It can fill your memory and lose the run, and the cutoff comes too
late to help. A million scattered particles take 9 GB to remesh, and a million along a thin filament
take 2 GB.

**Choose a spacing** of about two thirds of the core, and no more than the core. Your particles
should start no more than about a spacing apart. Half the spacing gives up to eight times the
particles, and allows a quarter of the time between remeshes.

**Choose a cutoff** by starting at 1e-4, and adding up `dropped.totals.impulse` over the run. Lower
it if that's more than you can afford to lose. With none, every remesh adds a skin of faint
particles. It goes by the strongest point of all, so a much weaker ring can be dropped whole. At
1e-4, a ring of circulation 1e-5 vanishes beside one of 1. That loss is reported, but it's too small
to show in the run's impulse.

Here is the run above at time 12, with one setting changed at a time. It starts with 2,240
particles, and an impulse of 5.916. Too coarse a lattice can keep the impulse well, so also check
that your answer holds on a finer one.

| Setting | Particles | Impulse | Impulse dropped | Sum of lengths |
|-|-|-|-|-|
| As above | 34,913 | 5.878 | -0.004 | 11.63 |
| Cutoff 1e-5 | 46,013 | 5.875 | 0.000 | 11.63 |
| Cutoff 1e-3 | 25,205 | 5.906 | -0.031 | 11.67 |
| Cutoff 1e-2 | 14,526 | 5.278 | 0.629 | 10.45 |
| Spacing 0.15 | 14,294 | 5.891 | 0.001 | 11.98 |
| Spacing 0.2 | 7,854 | 5.921 | -0.006 | 12.68 |
| No viscosity | 32,216 | 6.879 | -0.015 | 21.79 |

On four cores, a million particles that are a spacing apart take about a fifth as long to remesh as
to evaluate at `:modest` if they fill a volume, and 0.6 to 0.9 times as long in a sheet. Along a
thin filament, where they reach 32 million points, they take three times as long.

## Reading velocities, and measuring a circulation
`velocities_at` gives each point the velocity that a tracer would have there, though not to the bit,
and changes nothing in your run. Use it for a grid to plot, or round a loop. The circulation is the
sum of each velocity's dot product with its piece of the loop.

```stet
import lab/smokering { Particle, Ring, Solver, Vector }
import vectors { vec3 }

// Cuts each side of a loop into 200 pieces, and reads the velocity at their middles.
fn circulation(solver: Solver, particles: [Particle], corners: [Vector]) -> F64 {
  var middles = List<Vector>(), pieces = List<Vector>(), total = 0.0
  for side, corner in corners {
    piece = (corners[(side + 1) % corners.size] - corner) / 200.0
    for k in 0..200 {
      middles.push(corner + piece * (F64(k) + 0.5))
      pieces.push(piece)
    }
  }

  (velocities, estimate) = solver.velocities_at_with_estimate(particles, middles)
  if estimate.is_over_tolerance { Log.line("the velocities are over the tolerance") }
  for at, velocity in velocities { total += velocity.dot(pieces[at]) }
  total
}

fn main() {
  ring = Ring {
    center: vec3(0.0, 0.0, 0.0),
    axis: vec3(1.0, 0.0, 0.0),
    radius: 1.0,
    circulation: 1.0,
    stations: 500,
  }

  // The loop goes through the ring and back round the outside. This prints 0.98, since smoothing
  // spreads a little of the vorticity beyond it.
  corners = [vec3(-3.0, 0.0, 0.0), vec3(7.0, 0.0, 0.0), vec3(7.0, 0.0, 5.0), vec3(-3.0, 0.0, 5.0)]
  Console.print(circulation(Solver.new(core: 0.15), ring.particles(), corners).to_fixed(2))
}
```

**After a collision, the strengths are only a rough guide to the vorticity,** so measure with
velocities. Take the colliding rings at time 12. That same loop, in their mirror plane, gives a
circulation of 0.93. The strengths that cross the plane there, over the spacing, show only 0.64.

A point may be anywhere that a particle may, and may repeat. With no particles, every velocity is
zero. Unusable particles fail with a `Problem`, as they do for `rates`, even with no points. After
that, a `PointProblem` names the first point that isn't finite or is over 1e16 cores from zero on an
axis, or else the first whose velocity is too large for a float. A particle whose own rate would be
too large doesn't stop a reading.

If any velocity comes out too large, the points are summed again directly, so that the right one is
named. That has a limit when there are over 1,024 points and over 1,024 particles. Then only the
first 1,024 points that came out over half the largest float are summed again, so the wrong one can
be named. `rates` names a particle by the same rule.

Read all of your points in one call, since each call sorts the particles. At `:modest` on four
cores, a million particles take about a sixth of an evaluation's time to read at a thousand points,
and about one evaluation's at a million. The whole list is part of the input, so a point needn't get
the same bits in another list.

## Demos
    stet build examples/leapfrog.stet -o tmp/leapfrog && tmp/leapfrog tmp/rings.svg
    stet build examples/bench.stet -o tmp/bench && tmp/bench 1000000
    stet build examples/loads.stet -o tmp/loads && tmp/loads thick modest
    stet build examples/collision.stet -o tmp/collision && tmp/collision tmp/collision.svg

The first takes a few seconds to draw two leapfrogging rings of 2,240 particles in all, above a twin
run that starts one bit away and ends as a different flow. It never remeshes, so if you ask for 40
frames, it blows up, fails and saves no picture. The second times one evaluation, and the third
times one of the jobs that the package is tuned for. The fourth takes up to a minute to carry the
colliding rings to time 12. It prints the count, impulse and fingerprint as it goes, and draws the
rings before, during and after they meet.

## Accuracy and speed
An *evaluation* works out every particle's rate once. Its error is the root-mean-square difference
of the velocities from direct summation, over their root-mean-square size, and the tolerance limits
that. The times are for one evaluation of a million random particles on four cores of a 2.1 GHz Xeon
with AVX-512, shared with other work. When it was quieter they were about a third less. The memory
includes 92 MB for the particles and their rates.

| Accuracy | Tolerance | Error on that cloud | Time | Memory |
|-|-|-|-|-|
| `:modest` | 1e-2 | 5e-4 | 2.9 s | 150 MB |
| `:fine` | 1e-4 | 1e-6 | 14 s | 225 MB |
| `:finest` | 1e-6 | 9e-9 | 45 s | 210 MB |

At `:modest`, one core takes 11 s, ten million particles take 37 s and 1.2 GB on four, and one step
of two thick rings of a million particles takes 12 s and 250 MB.

**Clouds, rings, sheets and tubes are within the tolerance of their own velocity,** at any count,
with cores up to four times the flow's size, and so are remeshed rings. That's tested, and isn't a
proved bound. A single particle can be further off. The same goes for the velocities at your points,
however you lay them out. Those are measured against their own size, and not the particles'.

**These kinds of flow are exceptions,** since they have almost no velocity to measure against:
- A straight or nearly straight filament. That includes a straight tube whose radius is under about
  1e-8 of its length.
- Tracers on a vortex's axis.
- Strengths that point outward from a center, on a sphere or through a ball.
- A lattice of strengths that alternate like a checkerboard.
- Opposed rings or tubes whose strengths nearly cancel well inside one core. A finer accuracy helps.
  Colliding rings with an ordinary core aren't an exception.
- Points that are all where the flow is almost still, such as right at a stagnation point or near
  the axis of a hollow tube. Outside a flow that nearly cancels, such as a Taylor-Green box, that
  can begin a few sizes away. Far from one ring or a pair, it only begins where their velocity is
  lost in rounding, which can be at about 100,000 radii. The estimate may not see rounding.

They're within the tolerance of a tenth of their *top speed*, which is what a particle would have
if every strength were square to its offset, and nothing cancelled. That can be many times their
real velocity, so such velocities can be all error, and that isn't always reported.

Each evaluation estimates its error, by summing 32 particles or points directly. If that's over half
the tolerance, it tries again with closer expansions, at most twice. Clouds and rings seldom need
to. Tracers beside a lone vortex, or a wavy filament, often do. For rates and steps, all three tries
can take up to about twelve times as long as one.

It doesn't rely on that sample alone. It also works out how large the error could be at every
particle or point, from the terms that the expansions leave out.
- If that comes to over three tolerances, a reading tries again. Its third try is far closer than
  the others, and much slower. Points that are all well away from some rings are the likeliest to
  need it. A million of them in a box, beside rings of a million particles, took 6 s at `:modest`
  and 69 s at `:finest`.
- If it comes to over half a tolerance, rates and steps sum a second sample, and report the larger
  estimate. That sample grows with the doubt, to every particle of a flow of up to 2,048, or to 256
  of a large one. It brings no further try, so that your runs keep their bits.

So a try can be kept even if it's over the tolerance, because it's the third or because only the
second sample saw that. Each `_with_estimate` call tells you at no extra cost, so watch a run as the
example at the top does. Its `error` is the estimate for the try that was kept. It's never NaN, and
is zero for no particles or no points. It's infinite if every velocity came out as zero, and direct
summation's didn't.

**The estimate can be too low,** since it comes from a sample, which can pass over a few particles
or points that have most of the error. Nor does it see all rounding. Read two rings of 500 stations
and radius 1 that meet head on, at (600000, 800000, 0). `:finest` is over its tolerance there, but
the estimate is zero, so nothing is reported.

**Stretching has no tolerance of its own.** Where there's little of it, its error can be much
larger. For two thin rings a diameter apart, it's 20% at `:modest` and 2e-5 at `:fine`.

To be sure of either error, measure your own flow with `direct_rates`.

## What's proved, and what's only tested
Two things that you rely on most are **only tested**: that a run repeats its bits, and that its
velocities are within the tolerance. The proofs cover the bookkeeping around them, for any input.

**Proved.** These are about calls that don't panic, and assume that a parallel loop gives a plain
loop's result.
- **A step or a remesh that fails leaves your particles as they were.**
- **Unusable input is refused.** `rates`, `velocities_at` and `remesh` refuse any particle that
  isn't finite or is too far out. When they or `totals_of` call a particle unusable, they name the
  first that is. `velocities_at` does the same for points, and only blames a point if all the
  particles are usable. `remesh` refuses a spacing, viscosity, time or cutoff that's out of range.
  It's only tested that good input is accepted, and that each particle or point is judged rightly.
  So are the limit of 1/6, when an overflow is reported, and which particle or point it names.
- **No pair is missed or counted twice, within each part of a try.** Sorting the particles into a
  tree, and cutting that into branches, lose nothing and repeat nothing. The lists of what acts on a
  particle or a point, near or far, hold every particle exactly once. Each is then given exactly one
  rate, the one that was worked out for it. What joins those parts is only tested: making the lists
  from the right tree, working out the rates from them, and discarding a try that was too rough.
- **A remesh keeps your tracers.** They come first, with the same bits and in the same order, and no
  new one is made. That it keeps the total strength and impulse is only tested.
- **A reading gives as many velocities as there are points.** Their order is only tested.
- **You're told of an estimate that's over the tolerance.** `is_over_tolerance` is true just when
  `error` is over it. Rates and readings return their last try's estimate. A step's is at least that
  of each of its evaluations, and it's only tested that it's no more than the largest. Nothing is
  proved about how close an estimate is to the real error, which can be much larger.
- **An evaluation makes at most three tries.** A reading only stops sooner if its estimate is within
  half the tolerance. Rates and steps only stop sooner if their own measure of the try is, and it's
  only tested that this is their first sample's estimate. For the last of a step's four evaluations,
  the whole rule is only tested.
- **Every loop and recursion ends,** though that doesn't say how soon. `stet build` uses no proofs,
  so it still warns of some loops.
- **The fast square root for close neighbours starts from a guess that's good to 22 bits,** for
  accepted coordinates and a core from 1e-12 to 1e12. That relies on the core being scaled to
  between a half and one, which is only tested.

**Checked on every call.** No rate, velocity, state, report or total that you're given holds a NaN
or an infinity. The solver also checks that no estimate is NaN or negative, that its scaled lengths
are in range, and that its tree is well formed and at most 200 levels below its root. The proofs
about pairs and loops rely on those checks of the tree. Only a bug could fail one of the solver's
own checks, and then the call panics.

**Only tested**
- **The bits repeat.** Rates, steps, readings, estimates, remeshes and totals have the same bits on
  one to four threads (and on all CPUs, where there are more), with and without AVX-512. That's on
  up to 200,000 particles, or a million for a remesh. Other kinds of processor haven't been tried.
  Rates, steps and readings also match a plain version with no threads or vectors. A run that's
  resumed from text, or read after every step, keeps its bits.
- **Velocities are within the tolerance,** at each accuracy, on thousands of drawn clouds, rings,
  sheets and tubes of up to 200,000 particles, and on remeshed rings. So they are at thousands of
  drawn layouts of points, near those flows and far away. None of those is reported as over. Large
  flows are compared at a sample. Each kind of exception keeps to the looser bound.
- **The estimate is useful.** It's within a factor of two of the error on ten kinds of arrangement.
  Among drawn pairs of close opposed rings at `:modest`, each that's over 1.5 tolerances is
  reported, and none that's under 0.7.
- **The physics is right in known cases.** A thin ring moves at the speed that theory gives, and
  steps converge at fourth order. The colliding rings keep their impulse to within 1.5% up to time
  12, with no step over the tolerance, and then show a circulation of 0.93.
- **A remesh loses nothing that it doesn't report,** to within rounding, and agrees with a plain
  version.
- **The units don't matter.** Rates, readings, remeshes and totals only overflow if a result is too
  large for a float. An overflow names the same point or tracer as direct summation does, up to the
  limit above. A step ends the same in any units in which its particles and its time step fit a
  float.
- **Time and memory grow about in line with the count,** for rates and readings at `:modest` and for
  remeshes, on a few arrangements of up to a million particles. In each try at each accuracy, none
  of the ten arrangements takes much more work than an even cloud. The times on four cores were
  measured by hand.

## The method, and where things are
A source of strength a gives a point at offset r the velocity a × r / (4π (r² + core²)^(3/2)), which
is Rosenhead and Moore's kernel. In a step, strengths change only by stretching, in the transposed
form. A step has no viscosity, so a flow that has broken into turbulence soon blows up unless you
remesh it.

The public calls are in smokering.stet, points.stet, remesh.stet and ring.stet. Beside them,
tries.stet lists what each try uses, runge_kutta.stet has a step's stages, and overflow.stet finds
what to blame for an overflow.

solver/ makes one try. solver/plain.tests does the same with no threads or vectors, so read that
first.
- `octree` sorts the particles, `plan` gives each cell its far and near lists, and `passes` runs
  Cartesian Taylor expansions up, across and down, a level at a time. One thread owns each cell and
  adds up its lists in order. Nothing is summed across threads or across vector lanes.
- To save memory, a large tree is evaluated one `branch` at a time, and `stock` keeps the sources
  that it needs. `flow` reads the particles in the `units` of the evaluation and of the step.
- The `targets` are the particles themselves, or points. Points go through the same passes, in an
  octree of their own, whose cells hear from the particles' cells.
- `particle_audit` and `point_audit` estimate the error from a `sample`, which `hazard` or
  `truncation` picks. Each says which of its parts decide the tries, and so must never change.

A remesh goes through `lattice`, `diffusion` and `cutoff`, in which one thread owns each plane of
points. `tally` adds up totals. trials/plain_remesh.tests has the plain version.

solver/lemmas/ has the proofs' working. trials/ has more tests, their flows, and the programs that
the scripts in test/ run. To check a change, run `stet prove --thorough` and then
`stet test --thorough --scripts`.
