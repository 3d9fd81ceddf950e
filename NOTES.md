# Notes

## Open questions about the spec
- **Should a flow that's still over the tolerance after three tries be refused?** That's one that
  hardly moves, such as a straight filament, whose velocity is only rounding. It gets its third try,
  with no warning, since refusing would stop sound runs and more tries would make the work
  quadratic. The alternative is to return the estimated error with the rates.
- **Does stretching need a tolerance?** The spec gives one only to velocities. On two thin rings a
  diameter apart, stretching is small, and at `:modest` it's 20% off. Holding it to the tolerance
  would slow such runs and change their bits.
- **What is the tolerance measured on?** The spec leaves it to be stated. Here it's the
  root-mean-square error of all the velocities, divided by their root-mean-square size. A single
  particle's relative error can't be bounded, since its true velocity may be zero.
- **Do strengths change?** The spec wants them repeatable, so they're taken to change, by vortex
  stretching. It mentions no viscosity, walls or remeshing, and there are none.
- **Must a run replay on a later version?** The spec names only thread counts. It's taken that it
  must, so speed is never bought with a changed bit. That rules out single precision, other
  expansions, and looser settings that would still be within the tolerance. Accuracy comes first,
  though: an evaluation that takes a second try doesn't replay a version that had only one.

## Rules that must always hold
1. My run gives the same positions and strengths, bit for bit, on any number of threads.
2. Every particle acts on every other exactly once, whether near or far.
3. My velocities agree with direct summation within the stated tolerance. For a flow that hardly
   moves, that's a share of a tenth of its top speed, as README.md says.
4. Twice the particles cost about twice the time and memory, however they're arranged, for the
   same number of tries. There are at most three.
5. I'm told when my numbers are unusable or overflow, and a step that fails changes nothing.

## Other rules that a user would notice
- The order of the particles is part of the input. The same particles in another order needn't give
  the same bits.
- The particles are the whole state of a run, so one that's resumed from their exact bits, with the
  same core, accuracy and time steps, continues identically.
- A change to the tuning, the audit or the order of any sum stops recorded runs from replaying. The
  tests pin fingerprints so that this can't happen unnoticed.
- A last bit that moves a particle to another cell changes the rates by about the method's error,
  and not by a last bit. So nearby runs can part sooner than the flow alone would make them.
- All particles share one core, which doesn't change during a run.
- A coordinate more than 1e16 cores from the origin is refused, since floats can't resolve a core
  there. A run that blows up usually ends with that problem, some steps after it stopped making sense.
- Lengths and strengths may be in any units. Only a particle that's dozens of orders of magnitude
  weaker than the strongest can lose its effect to underflow.
- A time step may be zero or negative.
