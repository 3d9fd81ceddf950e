// The units that a flow's rates are worked out in.
//
// Lengths are raised to high powers and strengths are squared, so in the caller's units a product
// could leave a float's range though the rate doesn't. These are powers of two, which round
// nothing.
import parallel
import ./particle { Flow, Pace, Particle, Rate }

// The units are 2^length and 2^strength of the caller's. In them, `core` is from a half to one.
pub type Units {
  pub readonly core: F64,
  length: Int,
  strength: Int,
  // These powers of two take a rate back to the caller's units, at the flow's pace.
  velocity_power: Int,
  stretching_power: Int,
}

// The largest strength is brought to within this power of two of one. That leaves room for every
// product, and any ordinary flow keeps its own unit.
const strength_range = 200

pub fn Units.of(flow: Flow, core: F64) -> Units {
  largest = parallel.fold(
    flow.size(),
    1 + flow.size() / 4096,
    0.0,
    (edit most, index) => {
      most = max(most, flow.at(index).strength.max_abs_component())
    },
    (edit most, take other) => { most = max(most, other) },
  )

  (scaled_core, length) = core.frexp()
  (_, exponent) = largest.frexp()
  strength = exponent - exponent.clamp(-strength_range, strength_range)
  Units {
    core: scaled_core,
    length,
    strength,
    velocity_power: strength - 2 * length + flow.pace.velocity_power,
    stretching_power: 2 * strength - 3 * length + flow.pace.stretching_power,
  }
}

// Returns the caller's flow in these units.
pub fn Units.convert(self, flow: Flow) -> Flow {
  Flow {
    ..flow,
    length_scale: F64(1.0).ldexp(-@length),
    strength_scale: F64(1.0).ldexp(-@strength),
  }
}

// Returns a rate in the caller's units, at the flow's pace.
pub fn Units.restore(self, rate: Rate) -> Rate {
  Rate {
    velocity: rate.velocity.map(part => part.ldexp(@velocity_power)),
    stretching: rate.stretching.map(part => part.ldexp(@stretching_power)),
  }
}

// Returns the pace for a step from these particles.
pub fn pace_of(particles: [Particle], core: F64, time_step: F64) -> Pace {
  units = Units.of(Flow { particles }, core)
  velocity_power = power_for(units.velocity_power, time_step)
  stretching_power = power_for(units.stretching_power, time_step)
  Pace {
    velocity_power,
    stretching_power,
    velocity_time: time_step.ldexp(-velocity_power),
    stretching_time: time_step.ldexp(-stretching_power),
  }
}

// A step's rates are kept within this power of two of an evaluation's own units, so an ordinary
// flow's are in the caller's.
const rate_range = 200

// Its times are kept within this power of two of one, so that neither they nor their halves round.
// That comes first, and only loses a rate whose product with the time wouldn't fit either.
const time_range = 1000

// `restoring` is the power that would take the rate to the caller's units.
fn power_for(restoring: Int, time_step: F64) -> Int {
  power = restoring.clamp(-rate_range, rate_range) - restoring
  if time_step == 0.0 { return power }
  (_, exponent) = time_step.frexp()
  power.clamp(exponent - time_range, exponent + time_range)
}
