# Notes

## Open questions about the spec
- **Is a lattice of alternating strengths a "cloud", or a hair-thin tube a "tube"?** They're taken
  not to be, and README.md names them among the exceptions to rule 3. A checkerboard of 1,000 with a
  core of four times its size can be about twice the tolerance at `:modest`, and a straight tube
  whose radius is 1e-9 of its length 1.4 times at `:finest`. Both were reported as over. Mending
  them would change their bits, which rule 1 forbids.

## Rules that must always hold
1. Every rate and state of my run has the same bits on any number of threads and on every later
   version, whether or not I ask for the estimate. The record is the version of 2027-01-07.
2. Every particle acts on every other exactly once, whether near or far.
3. Velocities of clouds, rings, sheets and tubes agree with direct summation within the tolerance of
   their own size, at any count, with cores up to four times the flow's size. Only the kinds of flow
   that README.md names as exceptions get its looser bound.
4. Twice the particles cost about twice the time and memory, however they're arranged, on every
   try. There are at most three.
5. I'm told when my numbers are unusable or overflow, and a step that fails changes nothing.
6. Whenever the package estimates that velocities it gave me, or stepped with, are over the
   tolerance, I can learn it from that same call, in its `_with_estimate` form. Such a flow isn't
   refused.

## Other rules that a user would notice
- The tolerance is on the root-mean-square error of all the velocities, as a share of their
  root-mean-square size.
- Stretching has no tolerance, and README.md has to keep its warning about that.
- Strengths change by stretching. There's no viscosity, remeshing or walls.
- The estimate is that of the try that was kept, and a step's is the largest of its four
  evaluations'. It's never NaN, it's zero for no particles, and it has the same bits on any number
  of threads. Asking for it takes no further evaluation, and changes no failure.
- The order of the particles is part of the input. The same particles in another order needn't give
  the same bits.
- The particles are the whole state of a run, so one that's resumed from their exact bits, with the
  same core, accuracy and time steps, continues identically.
- Speed and accuracy are never bought with a changed bit. That rules out a change to the tuning, the
  tries, the audit or the order of any sum. The tests pin fingerprints, so that none goes unnoticed.
- A last bit that moves a particle to another cell changes the rates by about the method's error,
  and not by a last bit. So nearby runs can part sooner than the flow alone would make them.
- All particles share one core, which doesn't change during a run.
- A coordinate more than 1e16 cores from the origin is refused, since floats can't resolve a core
  there. A run that blows up usually ends with that problem, some steps after it stopped making sense.
- Lengths and strengths may be in any units. Only a particle that's dozens of orders of magnitude
  weaker than the strongest can lose its effect to underflow.
- A time step may be zero or negative.
