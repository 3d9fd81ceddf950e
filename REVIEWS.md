# Reviews
Bugs 1 to 6 below were dealt with by the ticket "Wrong velocities around rings, and steps that
depend on my units". The flows of bug 4 keep their bits, and are now reported. The known gaps stay,
as limits that README.md or NOTES.md states, though the vortex with tracers on its axis is now
reported too.

## 2027-01-07, at 1d56b01
I tried the package from a program that imports it, against a direct sum of my own:
- Velocities at points, at each accuracy: 40,000 drawn flows and layouts, and about 120,000 grids,
  circles, lines and spheres with round sizes around one or two rings.
- Steps in other units, and overflows among many points.
- 3,000 remeshes, with ties and out to 9e14 spacings, for balance, tracers and remeshing twice.
- Bits on 1, 3, 7 and 64 threads, and with several calls at once on one solver.
- Time for 49 pairs of arrangements, such as piles and nested scales, on up to 500,000 of each.

The last three showed nothing wrong.

### Bugs, worst first
Each ring below has axis (1, 0, 0), radius 1 and 500 stations, and circulation 1 unless it says
otherwise. The core is 0.15. Errors are measured as README.md does, and `direct_rates` with a tracer
at each point gives the same figures as my own sum.

**1. Velocities at points around rings miss the tolerance, by up to 173 times, often unreported.**
They should be within it, by NOTES.md's rule 3 and README.md's "Accuracy and speed".

| | Rings' centers | Points, for i from 0 | Accuracy | Error | Estimate | Reported as over |
|-|-|-|-|-|-|-|
| a | Origin | 1,681, at (5 + 1.25 (i % 41), -25 + 1.25 (i / 41), 0) | `:modest` | 1.28e-2 | 4.7e-3 | No |
| b | Origin, and (0.7, 0, 0) | 1,681, at (i % 41 - 20, 15, i / 41 - 20) | `:fine` | 1.64e-4 | 4.2e-5 | No |
| c | Head on | 1,681, at (50, 10 (i % 41) - 200, 10 (i / 41) - 200) | `:modest` | 6.0e-2 | 4.7e-3 | No |
| d | Head on | 800, at (1000 cos t, 500 + 1000 sin t, 0), with t = 2πi / 800 | `:modest` | 1.73 | 7.2e-3 | No |
| e | Head on | 100, at (8 cos t, 50 + 8 sin t, 0), with t = 2πi / 100 | `:modest` | 1.49e-2 | 1.5e-2 | Yes |

"Head on" is a ring at (-1, 0, 0), and then one at (1, 0, 0) with circulation -1. `i / 41` rounds
down.
- In d, point 601 should get (1.13e-12, -2.40e-11, 0), and does if it's read alone. In the list it
  gets (1.62e-10, 1.46e-10, 1.1e-12), which is nine times too fast and points another way.
- In c, point 835 should get (2.12e-8, 6.36e-8, 0), and gets (0.96e-8, 10.3e-8, 1.4e-8).
- None is one of README.md's exceptions. The points aren't at a stagnation point, are far short of
  100,000 radii, and aren't lost in rounding, since `:finest` is within its tolerance on all five.
  Case a is even 1.6 times over the looser bound that the exceptions get.
- It's rare for one ring or a leapfrogging pair: 5 of about 20,000 grids and circles. For the
  head-on pair it was 119 of about 10,000.

**2. In very small units of strength, a step silently leaves out stretching.** Take rings at the
origin and (0.7, 0, 0), and 20 steps of 0.05 at `:fine`. Particle 0 ends at (0.4180, 0.8333, 0), and
its strength's length falls from 0.012566 to 0.010472. Now multiply every strength by 2^-540, and
the time step by 2^540. That's the same flow, so it should end at the same place, by NOTES.md's
"Lengths and strengths may be in any units". It ends at (0.4287, 0.8433, 0), with that length
unchanged. No step fails or is over the tolerance. Few users will have such units, and at 2^-500 the
run is right.

**3. An overflow can name a point whose velocity is zero.** Take the ticket's case 5: a particle at
the origin with strength (0, 0, 1e308), and core 0.001. Read it at `:modest` at the 200 points
(5e-6 i, 0, 0). It should name point 1, the first whose velocity is too large, as it does with just
the first two points. It says "the velocity at point 0 is too large for a float". Point 0 is on the
particle, and alone it gets zero.

### Known gaps, for the owner to decide
README.md names each of these, and each could hurt a user.
- **The estimate can be zero when the velocities are over the tolerance.** README.md's vortex with
  tracers on its axis is 1.9e-6 off at `:finest`, as it says. Read as points, the same places are
  1.2e-2 off at `:modest`, and the estimate is zero there too. Is a sample enough of a warning?
- **Points in almost still flow can get velocities that are all error.** Points that were all on a
  tube's axis, or at or near the stagnation point of head-on rings, were up to many times their own
  velocity off, and not always reported. They did keep the looser bound. So did one point at
  (600000, 800000, 0) from the head-on rings, which was 1e-4 off at `:finest` with an estimate of
  zero. This is NOTES.md's open question.
- **The advised cutoff can drop a whole ring.** Beside a ring of circulation 1, one of 1e-5 vanishes
  in one remesh with a cutoff of 1e-4, and one of 1e-4 is left as a single particle. The loss is
  reported, but it's too small to show in the impulse that README.md says to watch.

## 2027-01-07, a second review, at d1c89bc
I looked where the first review didn't, from a program that imports the package:
- The particles' own velocities, against direct summation: 2,170 regular flows, such as jets, tubes
  and Taylor-Green lattices, and 248,000 draws of rings, alone, in groups and with tracers.
- 6,000 layouts of up to 69,000 points that crowd round one spot, read as points and as tracers.
- Steps in large units, and the leapfrog demo run on until it blows up.
- One ring for 2,000 steps and a leapfrogging pair for 800, against steps by direct summation.
  Stretching's error did no harm there.
- A remesh's time limit, on a million particles in slanted, curved and shuffled sheets.
- Time for a dense clump in a halo of up to 50 octaves, rings with odd axes, the same run inside
  tasks, and the demos' arguments.

The last three showed nothing wrong.

### Bugs, worst first
These go on from the first review's three, which still stand. Each ring has axis (1, 0, 0), radius 1
and circulation 1 unless it says otherwise. `i / 21` rounds down.

**4. `rates` and `step` miss the tolerance too, by up to 11 times, and sometimes unreported.** Bug 1
is only about points. These rings and this tube should be within 1e-2 at `:modest`, by NOTES.md's
rule 3. Each core is under four times the flow's size, and none is one of README.md's exceptions.

| | Particles, in order | Core | Error | Estimate | Reported as over |
|-|-|-|-|-|-|
| a | Rings of 50 stations at the origin and, with circulation -1, at (0.05, 0, 0). Then 441 tracers at (15 cos t, 22.5 + 15 sin t, 0), with t = 2πi / 441 | 5 | 7.7e-2 | 3.7e-3 | No |
| b | Rings of 100 stations at the origin and, with circulation -1, at (0.1, 0, 0). Then 441 tracers at (1.5 (i % 21) - 7.5, 1.5 (i / 21) - 15, 7.5) | 6 | 3.0e-2 | 2.8e-3 | No |
| c | Six rings of 500 stations, at 0.2 and -0.2 along x, y and z, each with its axis toward the origin | 8 | 3.1e-2 | 3.3e-2 | Yes |
| d | A tube along u = (2, 3, 6) / 7, with 30 stations at ((i + 0.5) / 30 - 0.5) u. Each has 100 particles of strength u, evenly round it at radius 0.001. Then one of -100 u at each station | 1 | 1.1e-1 | 9.1e-2 | Yes |

- In a, particle 125 should get (3.20e-8, 1.5e-10, 0), and gets (-3.20e-6, -1.19e-6, 0). That's a
  hundred times too fast, and backward. A step of 0.05 moves it that way, and reports nothing.
- `:fine` is within its tolerance on all four, so it isn't rounding.
- It took velocities that mostly cancel, and I never saw it with one ring or a leapfrogging pair.
  Close head-on rings with tracers and a wide core missed 15 times in about 150,000 draws.

**5. One point among many can be a third off, with an estimate 700 times too low.** This is bug 1's
promise again, but on a layout that its cases don't cover, so a cure should be tried on both. Take a
ring at (1.7, 0, 0), with axis (0, 0, 1), radius 0.02 and 50 stations, and core 0.15. Read it at
`:modest` at the 41³ points (i % 41 - 20, i / 41 % 41 - 20, i / 1681 - 20) / 200, and then at
(-1, 0, 0) and (1, 0, 0). The last point should get (0, 0, -2.37e-4), and gets (0, 0, -1.60e-4),
though it's the nearest to the ring and the fastest. The error over all the points is 1.5e-2. The
estimate is 2.0e-5, so nothing is reported.

**6. In very large units of strength, a step is refused though its result fits.** This is bug 2's
other end. Take its rings, with every strength multiplied by 2^516 and the time step by 2^-516. It's
the same flow, so particle 0 should end at (0.4180, 0.8333, 0), by "Lengths and strengths may be in
any units". The first step fails with "the result for particle 0 is too large for a float", though
the strengths are only about 3e153. Few users will have such units, and at 2^514 the run is right.

### Known gaps, for the owner to decide
README.md or NOTES.md names each of these, and each could hurt a user.
- **A run can blow up while every step succeeds and is within the tolerance.** The leapfrog demo's
  twin starts with an impulse of 6.3. After 720 steps that's 1e18, and a particle is 770,000 radii
  out. No step is reported as over, and the first to fail is step 761. Only a user who watches the
  impulse finds out sooner. `leapfrog OUT.svg 40` ends with that failure, and saves no picture.
- **A remesh has no limit on the particles that it makes.** 250,000 scattered particles made 40
  million points and took 2.3 GB, though the cutoff then dropped over nine tenths of them. So a
  spacing in the wrong units could use up the memory and lose the run, where a refusal wouldn't.
