// The units that a flow's rates are worked out in.
//
// Lengths are raised to high powers and strengths are squared, so in the caller's units a product
// could leave a float's range though the rate doesn't. These are powers of two, which round
// nothing.
import parallel
import ./particle { Flow, Rate }

// The units are 2^length and 2^strength of the caller's. In them, `core` is from a half to one.
pub type Units { pub readonly core: F64, length: Int, strength: Int }

// The largest strength is brought to within this power of two of one. That leaves room for every
// product, and any ordinary flow keeps its own unit.
const strength_range = 200

pub fn Units.of(flow: Flow, core: F64) -> Units {
  largest = parallel.fold(
    flow.size(),
    1 + flow.size() / 4096,
    0.0,
    (edit most, index) => {
      most = max(most, flow.at(index).strength.max_abs_component())
    },
    (edit most, take other) => { most = max(most, other) },
  )

  (scaled_core, length) = core.frexp()
  (_, exponent) = largest.frexp()
  Units {
    core: scaled_core,
    length,
    strength: exponent - exponent.clamp(-strength_range, strength_range),
  }
}

// Returns the caller's flow in these units.
pub fn Units.convert(self, flow: Flow) -> Flow {
  Flow {
    ..flow,
    length_scale: F64(1.0).ldexp(-@length),
    strength_scale: F64(1.0).ldexp(-@strength),
  }
}

// Returns a rate in the caller's units.
pub fn Units.restore(self, rate: Rate) -> Rate {
  Rate {
    velocity: rate.velocity.map(part => part.ldexp(@strength - 2 * @length)),
    stretching: rate.stretching.map(part => part.ldexp(2 * @strength - 3 * @length)),
  }
}
