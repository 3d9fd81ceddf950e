# Notes

## Open questions about the spec
- **What is the tolerance measured on?** The spec leaves it to be stated. Here it's the
  root-mean-square error of all the velocities, divided by their root-mean-square size. A single
  particle's relative error can't be bounded, since its true velocity may be zero.
- **Do strengths change?** The spec wants them repeatable, so they're taken to change, by vortex
  stretching. It mentions no viscosity, walls or remeshing, and there are none.

## Rules that must always hold
1. My run gives the same positions and strengths, bit for bit, on any number of threads.
2. Every particle acts on every other exactly once, whether near or far.
3. My velocities agree with direct summation within the stated tolerance.
4. Twice the particles cost about twice the time and memory, however they're arranged.
5. I'm told when my numbers are unusable or the flow blows up, and I keep the last good state.
