# smokering
A Stet package that moves smoothed vortex particles by the fast multipole method, on all cores.
Positions and strengths come out the same bit for bit on any number of threads, so a chaotic flow
can be replayed exactly.

Add it to your project with `stet add PATH/TO/THIS/FOLDER lab/smokering`, and then:

```stet
import lab/smokering { Ring, Solver }
import vectors { vec3 }

fn main() {
  behind = Ring {
    center: vec3(0.0, 0.0, 0.0),
    axis: vec3(1.0, 0.0, 0.0),
    radius: 1.0,
    circulation: 1.0,
    stations: 500,
  }

  var particles = behind.particles() + Ring { ..behind, center: vec3(0.7, 0.0, 0.0) }.particles()
  solver = Solver.new(core: 0.15, accuracy: :fine)
  for _ in 0..100 { solver.step(edit particles, 0.05) }

  // This prints the same line whatever STET_CORES, the number of threads, is set to.
  Console.print(smokering.fingerprint(particles).hex(16))
}
```

| Call | What it does |
|-|-|
| `Particle { position, strength }` | A particle. Its strength is vorticity times volume, and one with none is a tracer. |
| `Ring { … }.particles()` | Lays out a ring, which `layers` and `thickness` make thick. |
| `Solver.new(core, accuracy)` | Chooses the smoothing radius, and `:modest` (the default), `:fine` or `:finest`. |
| `solver.rates(particles)` | Returns each particle's `velocity` and `stretching`. |
| `solver.step(edit particles, time_step)` | Takes one fourth-order Runge-Kutta step, of four evaluations. |
| `solver.direct_rates(particles, indexes)` | Sums some particles' rates directly, to measure the error on your own flow. |
| `fingerprint(particles)` | Hashes every bit of a state, to compare runs. |

Unusable numbers fail with a `Problem` that says what's wrong.

## Demos
    stet build examples/leapfrog.stet -o tmp/leapfrog && tmp/leapfrog tmp/rings.svg
    stet build examples/bench.stet -o tmp/bench && tmp/bench 1000000
    stet build examples/loads.stet -o tmp/loads && tmp/loads thick modest

The first takes a few seconds to draw two leapfrogging rings of 2,240 particles in all, above a twin
run that starts one bit away and ends as a different flow. The second times one evaluation, and the
third one of the jobs that the package is tuned for.

## Accuracy and speed
The error is the root-mean-square difference from direct summation, over the root-mean-square
velocity. The times are for one evaluation of a million random particles on four cores of a 2.1 GHz
Xeon with AVX-512, shared with other work. When it was quieter they were about a third less. The
memory includes 92 MB for the particles and their rates.

| Accuracy | Tolerance | Error on that cloud | Time | Memory |
|-|-|-|-|-|
| `:modest` | 1e-2 | 5e-4 | 2.9 s | 150 MB |
| `:fine` | 1e-4 | 1e-6 | 14 s | 225 MB |
| `:finest` | 1e-6 | 9e-9 | 45 s | 210 MB |

At `:modest`, one core takes 11 s, ten million particles take 37 s and 1.2 GB on four, and one step
of two thick rings of a million particles takes 12 s and 250 MB.

The tolerance is tested, and isn't a proved bound. A single particle can be further off.

**If velocities cancel.** A particle's *gross speed* is the sum of the speeds that the others give
it, one by one. The error doesn't shrink when those cancel. So the tolerance is a share of the
velocity or of half the gross speed, whichever is larger, each as a root mean square. Rounding adds
up to 1e-14 of the gross speed that there would be if each strength were square to its offset.

Many flows that cancel far more than half are still within the tolerance of their velocity, as
random clouds are. Nearly straight filaments are the worst that we know. One with a wave five cores
long keeps 7% of its gross speed, and at `:modest` its error is 2.6e-2 of its velocity. Use `:fine`
for such a flow, and measure your own with `direct_rates`.

## The method
A source of strength a gives a point at offset r the velocity a × r / (4π (r² + core²)^(3/2)), which
is Rosenhead and Moore's kernel. Strengths change by stretching, in the transposed form. There's no
viscosity or remeshing, so a flow that has broken into turbulence soon blows up.

In solver/, `octree` sorts the particles, `plan` gives each cell its far and near lists, and
`passes` runs Cartesian Taylor expansions up, across and down, a level at a time. One thread owns
each cell and adds up its lists in order. Nothing is summed across threads or across vector lanes.
To save memory, a large tree is evaluated one `branch` at a time, and `stock` keeps the sources that
it needs. solver/plain.tests has the same method with no threads or vectors, so read that first.

## What's proved, and what isn't
**Proved**
- When a cell sorts the sources that it inherits into far, near and left to its children, no
  particle is lost or doubled, or put in a list that such a cell never reads.
- A step that fails leaves the particles as they were.

**Checked on every call**
- Each cell's children share out exactly its particles, which the first proof relies on.
- No rate that's returned, and no state that a step leaves, holds a NaN or an infinity.

**Only tested**
- The same bits come out on one to four threads (and on all CPUs, where there are more), with and
  without AVX-512, and in unoptimized scalar code. Other kinds of processor haven't been tried.
- The fast code gives the plain version's bits. That includes the near field's own square roots and
  reciprocals, which are tried on the numbers that are hardest to round.
- Across the whole tree and its branches, every pair is counted exactly once.
- Velocities are within the tolerance on ten arrangements, such as clouds, sheets, a ring, piles and
  a distant stray, with cores from 1e-4 to 4 times the flow's size. So is stretching, on four.
- A thin ring moves at the speed that theory gives, and steps converge at fourth order.
- Work grows about in line with the particle count on those arrangements. So do time and memory on
  a cloud of up to a million.
