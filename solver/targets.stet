// What an evaluation finds the rates of: the flow's own particles, or a tracer at each of some
// points.
//
// Particles are targets in the sources' own tree, so each has to be kept from acting on itself.
// Points get a tree of their own, whose places are unrelated to the sources'. So no work goes into
// the particles' rates, and those can neither overflow nor hide the points' error from the audit.
import ./flow { Flow }
import ./particle { Vector }

pub type Targets = particles | points([Vector])

pub fn Targets.count(self, flow: Flow) -> Size {
  match self {
    :particles => flow.size()
    :points(points) => points.size
  }
}
