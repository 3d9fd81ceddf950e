# Notes

## Open questions about the spec
None.

## Rules that must always hold
1. Every rate and state of my run has the same bits on any number of threads and on every later
   version, whether or not I ask for the estimate. So do remeshed particles, reports and totals, and
   the velocities at my points. The record is this version, of 2027-01-07, whose fingerprints the
   tests pin. So speed and accuracy are never bought with a change to the tuning, the tries, the
   part of an audit that decides them, or the order of any sum. Estimates may change, if no try
   does.
2. Every particle acts on every other, and on each of my points, exactly once, whether near or far.
3. Velocities of clouds, rings, sheets and tubes agree with direct summation within the tolerance of
   their own size, at any count, with cores up to four times the flow's size. That includes
   remeshed rings, and the velocities at my points, however I lay them out. Only the kinds of flow
   that README.md names as exceptions get its looser bound, and a checkerboard and a hair-thin tube
   are among them. Grids, circles and lines around one ring or a pair aren't to become one, and nor
   are colliding rings with an ordinary core.
4. Twice the particles cost about twice the time and memory, however they're arranged, on every
   try. There are at most three. That goes for a remesh too, where empty space costs nothing, and
   for reading velocities with twice the particles and twice the points.
5. I'm told when my numbers are unusable or overflow, and a step that fails changes nothing.
6. Whenever the package estimates that velocities it gave me, or stepped with, are over the
   tolerance, I can learn it from that same call, in its `_with_estimate` form. Such a flow isn't
   refused. A flow that's well within the tolerance isn't reported.
7. Remeshing loses nothing that it doesn't report. The total strength and impulse before it equal
   those after it plus those dropped, to within rounding.
8. A remesh that fails changes nothing, and one that succeeds keeps every tracer and makes no new
   one.
9. Reading velocities changes nothing in my run.

## Other rules that a user would notice
- A last bit that moves a particle to another cell changes the rates by about the method's error,
  and not by a last bit. So nearby runs can part sooner than the flow alone would make them.
- Lengths and strengths may be in any units, within two limits. A particle that's dozens of orders
  of magnitude weaker than the strongest can lose its effect to underflow. And a step's particles
  have to fit a float at each of its stages, though its rates needn't.
- An overflow is only looked into once a rate or a velocity comes out too large. So one that's too
  large by less than its error can be returned. A step names the first particle whose own new state
  comes out too large, and doesn't sum it again.
- A step names the first fault in this order: the time step, an unusable particle. For a remesh it's
  the spacing, the viscosity, the time, the cutoff, a share over 1/6, a particle, an overflow.
- Asking for an estimate changes no failure.
- `Problem` gets no new cases, since a program that matches on it would stop building.
- On several cores, remeshing a million particles that are about a spacing apart, in a volume or a
  sheet, takes no longer than one evaluation of them at `:modest`. That limit doesn't cover a thin
  filament.
- A lattice point is the float nearest to its multiple of the spacing, and distances are measured
  from there. So with no viscosity or cutoff, remeshing twice gives the same as remeshing once.
- In a remesh, only what's returned can overflow, and not a sum on the way to it. A point that isn't
  under the cutoff, but whose strength is too small for a float, vanishes and isn't counted as
  dropped.
