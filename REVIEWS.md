# Reviews

## 2027-01-07, at 1d56b01
I tried the package from a program that imports it, against a direct sum of my own:
- Velocities at points, at each accuracy: 40,000 drawn flows and layouts, and about 120,000 grids,
  circles, lines and spheres with round sizes around one or two rings.
- Steps in other units, and overflows among many points.
- 3,000 remeshes, with ties and out to 9e14 spacings, for balance, tracers and remeshing twice.
- Bits on 1, 3, 7 and 64 threads, and with several calls at once on one solver.
- Time for 49 pairs of arrangements, such as piles and nested scales, on up to 500,000 of each.

The last three showed nothing wrong.

### Bugs, worst first
Each ring below has axis (1, 0, 0), radius 1 and 500 stations, and circulation 1 unless it says
otherwise. The core is 0.15. Errors are measured as README.md does, and `direct_rates` with a tracer
at each point gives the same figures as my own sum.

**1. Velocities at points around rings miss the tolerance, by up to 173 times, often unreported.**
They should be within it, by NOTES.md's rule 3 and README.md's "Accuracy and speed".

| | Rings' centers | Points, for i from 0 | Accuracy | Error | Estimate | Reported as over |
|-|-|-|-|-|-|-|
| a | Origin | 1,681, at (5 + 1.25 (i % 41), -25 + 1.25 (i / 41), 0) | `:modest` | 1.28e-2 | 4.7e-3 | No |
| b | Origin, and (0.7, 0, 0) | 1,681, at (i % 41 - 20, 15, i / 41 - 20) | `:fine` | 1.64e-4 | 4.2e-5 | No |
| c | Head on | 1,681, at (50, 10 (i % 41) - 200, 10 (i / 41) - 200) | `:modest` | 6.0e-2 | 4.7e-3 | No |
| d | Head on | 800, at (1000 cos t, 500 + 1000 sin t, 0), with t = 2πi / 800 | `:modest` | 1.73 | 7.2e-3 | No |
| e | Head on | 100, at (8 cos t, 50 + 8 sin t, 0), with t = 2πi / 100 | `:modest` | 1.49e-2 | 1.5e-2 | Yes |

"Head on" is a ring at (-1, 0, 0), and then one at (1, 0, 0) with circulation -1. `i / 41` rounds
down.
- In d, point 601 should get (1.13e-12, -2.40e-11, 0), and does if it's read alone. In the list it
  gets (1.62e-10, 1.46e-10, 1.1e-12), which is nine times too fast and points another way.
- In c, point 835 should get (2.12e-8, 6.36e-8, 0), and gets (0.96e-8, 10.3e-8, 1.4e-8).
- None is one of README.md's exceptions. The points aren't at a stagnation point, are far short of
  100,000 radii, and aren't lost in rounding, since `:finest` is within its tolerance on all five.
  Case a is even 1.6 times over the looser bound that the exceptions get.
- It's rare for one ring or a leapfrogging pair: 5 of about 20,000 grids and circles. For the
  head-on pair it was 119 of about 10,000.

**2. In very small units of strength, a step silently leaves out stretching.** Take rings at the
origin and (0.7, 0, 0), and 20 steps of 0.05 at `:fine`. Particle 0 ends at (0.4180, 0.8333, 0), and
its strength's length falls from 0.012566 to 0.010472. Now multiply every strength by 2^-540, and
the time step by 2^540. That's the same flow, so it should end at the same place, by NOTES.md's
"Lengths and strengths may be in any units". It ends at (0.4287, 0.8433, 0), with that length
unchanged. No step fails or is over the tolerance. Few users will have such units, and at 2^-500 the
run is right.

**3. An overflow can name a point whose velocity is zero.** Take the ticket's case 5: a particle at
the origin with strength (0, 0, 1e308), and core 0.001. Read it at `:modest` at the 200 points
(5e-6 i, 0, 0). It should name point 1, the first whose velocity is too large, as it does with just
the first two points. It says "the velocity at point 0 is too large for a float". Point 0 is on the
particle, and alone it gets zero.

### Known gaps, for the owner to decide
README.md names each of these, and each could hurt a user.
- **The estimate can be zero when the velocities are over the tolerance.** README.md's vortex with
  tracers on its axis is 1.9e-6 off at `:finest`, as it says. Read as points, the same places are
  1.2e-2 off at `:modest`, and the estimate is zero there too. Is a sample enough of a warning?
- **Points in almost still flow can get velocities that are all error.** Points that were all on a
  tube's axis, or at or near the stagnation point of head-on rings, were up to many times their own
  velocity off, and not always reported. They did keep the looser bound. So did one point at
  (600000, 800000, 0) from the head-on rings, which was 1e-4 off at `:finest` with an estimate of
  zero. This is NOTES.md's open question.
- **The advised cutoff can drop a whole ring.** Beside a ring of circulation 1, one of 1e-5 vanishes
  in one remesh with a cutoff of 1e-4, and one of 1e-4 is left as a single particle. The loss is
  reported, but it's too small to show in the impulse that README.md says to watch.
