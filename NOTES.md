# Notes

## Open questions about the spec
None.

## Rules that must always hold
1. Every rate and state of my run has the same bits on any number of threads and on every later
   version, whether or not I ask for the estimate. So do remeshed particles, reports and totals, and
   the velocities at my points. The record is the version of 2027-01-07. For points, and for steps
   whose working overflowed or underflowed, it's the one that carried out "Wrong velocities around
   rings, and steps that depend on my units".
2. Every particle acts on every other, and on each of my points, exactly once, whether near or far.
3. Velocities of clouds, rings, sheets and tubes agree with direct summation within the tolerance of
   their own size, at any count, with cores up to four times the flow's size. That includes
   remeshed rings, and the velocities at my points, however I lay them out. Only the kinds of flow
   that README.md names as exceptions get its looser bound, and a checkerboard and a hair-thin tube
   are among them. Grids, circles and lines around one ring or a pair aren't to become one, and nor
   are colliding rings with an ordinary core.
4. Twice the particles cost about twice the time and memory, however they're arranged, on every
   try. There are at most three. That goes for a remesh too, where empty space costs nothing, and
   for reading velocities with twice the particles and twice the points.
5. I'm told when my numbers are unusable or overflow, and a step that fails changes nothing.
6. Whenever the package estimates that velocities it gave me, or stepped with, are over the
   tolerance, I can learn it from that same call, in its `_with_estimate` form. Such a flow isn't
   refused. A flow that's well within the tolerance isn't reported.
7. Remeshing loses nothing that it doesn't report. The total strength and impulse before it equal
   those after it plus those dropped, to within rounding.
8. A remesh that fails changes nothing, and one that succeeds keeps every tracer and makes no new
   one.
9. Reading velocities changes nothing in my run.

## Other rules that a user would notice
- The tolerance is on the root-mean-square error of all the velocities, as a share of their
  root-mean-square size.
- Stretching has no tolerance, and README.md has to keep its warning about that.
- In a step, strengths change only by stretching. A step never remeshes, and viscosity only acts in
  a remesh. There are no walls.
- On several cores, remeshing a million particles that are about a spacing apart, in a volume or a
  sheet, takes no longer than one evaluation of them at `:modest`. That limit doesn't cover a thin
  filament.
- Remeshing and totals have a failure type of their own, and so do points, since a new case of
  `Problem` would stop a program that matches on it from building.
- The velocity at a point is the one that a tracer would have there, though not to the bit. The
  tolerance and the estimate go by the points' velocities alone, and not by the particles'.
- Reading velocities names the first fault in this order: an unusable particle, even with no points,
  an unusable point, and a point whose velocity is too large for a float. A particle whose own rate
  would be too large doesn't stop it.
- An overflow is only looked into once a rate or a velocity comes out too large. So one that's too
  large by less than its error can be returned. A step names the first particle whose own new state
  comes out too large, and doesn't sum it again.
- The whole list of points is part of the input. A point needn't get the same bits in another list.
- A remesh names the first fault in this order: the spacing, the viscosity, the time, the cutoff, a
  share over 1/6, a particle, an overflow. Only what's returned can overflow, and not a sum on the
  way to it.
- A lattice point is the float nearest to its multiple of the spacing, and distances are measured
  from there. So with no viscosity or cutoff, remeshing twice gives the same as remeshing once.
- A point that isn't under the cutoff, but whose strength is too small for a float, vanishes and
  isn't counted as dropped. It never becomes a tracer.
- The estimate is that of the try that was kept, and a step's is the largest of its four
  evaluations'. It's never NaN, it's zero for no particles, and it has the same bits on any number
  of threads. Asking for it takes no further evaluation, and changes no failure.
- The order of the particles is part of the input. The same particles in another order needn't give
  the same bits.
- The particles are the whole state of a run, so one that's resumed from their exact bits, with the
  same core, accuracy and time steps, continues identically.
- Speed and accuracy are never bought with a changed bit. That rules out a change to the tuning, the
  tries, the part of the audit that decides them, or the order of any sum. The tests pin
  fingerprints, so that none goes unnoticed. Estimates may change, if no try does.
- A last bit that moves a particle to another cell changes the rates by about the method's error,
  and not by a last bit. So nearby runs can part sooner than the flow alone would make them.
- All particles share one core, which doesn't change during a run.
- A coordinate more than 1e16 cores from the origin is refused, since floats can't resolve a core
  there. A run that blows up usually ends with that problem, some steps after it stopped making sense.
- Lengths and strengths may be in any units. Only a particle that's dozens of orders of magnitude
  weaker than the strongest can lose its effect to underflow.
- The same flow ends in the same place in any units in which its time step and its particles, at
  each of a step's stages, fit a float. Its rates needn't, though rates that I ask for are refused
  if they're too large.
- A time step may be zero or negative.
