// The units that an evaluation and a step work in. All are powers of two, which round nothing.
//
// Lengths are raised to high powers and strengths are squared, so in the caller's units a product
// could leave a float's range though the rate doesn't. So each evaluation has `Units` of its own.
//
// A rate can leave that range too, though what it changes in one step doesn't. So a step has one
// `Pace` for all four of its evaluations, which scales their rates one way and its time the other.
// Their products are then just what they'd be in the caller's units.
import ./particle { Particle, Rate }

// The units are 2^length and 2^strength of the caller's. In them, `core` is from a half to one.
pub type Units {
  pub readonly core: F64,
  pub readonly length: Int,
  pub readonly strength: Int,
  // The units of a rate's two parts follow from those, and are exponents in the same way.
  velocity: Int,
  stretching: Int,
}

// The largest strength is brought to within this power of two of one. That leaves room for every
// product, and any ordinary flow keeps its own unit.
const strength_range = 200

pub fn Units.new(core: F64, largest_strength: F64) -> Units {
  (scaled_core, length) = core.frexp()
  (_, exponent) = largest_strength.frexp()
  strength = exponent - exponent.clamp(-strength_range, strength_range)
  Units {
    core: scaled_core,
    length,
    strength,
    velocity: strength - 2 * length,
    stretching: 2 * strength - 3 * length,
  }
}

// Takes a rate from these units to the caller's, at a pace.
pub fn Units.restore(self, rate: Rate, pace: Pace = Pace {}) -> Rate {
  (velocity, stretching) = (@velocity + pace.velocity_shift, @stretching + pace.stretching_shift)
  Rate {
    velocity: rate.velocity.map(part => part.ldexp(velocity)),
    stretching: rate.stretching.map(part => part.ldexp(stretching)),
  }
}

// Each part of a rate is kept as the caller's times 2^shift, and its time is the time step over
// that. Outside a step, nothing is shifted.
pub data Pace {
  velocity_shift: Int = 0,
  stretching_shift: Int = 0,
  velocity_time: F64 = 0.0,
  stretching_time: F64 = 0.0,
}

// Returns the pace of a step whose first evaluation has these units.
pub fn Pace.new(units: Units, time_step: F64) -> Pace {
  velocity_shift = shift_for(units.velocity, time_step)
  stretching_shift = shift_for(units.stretching, time_step)
  Pace {
    velocity_shift,
    stretching_shift,
    velocity_time: time_step.ldexp(-velocity_shift),
    stretching_time: time_step.ldexp(-stretching_shift),
  }
}

// A step's rates are kept within this power of two of an evaluation's own units, so an ordinary
// flow's are in the caller's.
const rate_range = 200

// Its times are kept within this power of two of one, so that neither they nor their halves round.
// That comes first, and only loses a rate whose product with the time wouldn't fit either.
const time_range = 1000

fn shift_for(unit: Int, time_step: F64) -> Int {
  shift = unit.clamp(-rate_range, rate_range) - unit
  if time_step == 0.0 { return shift }
  (_, exponent) = time_step.frexp()
  shift.clamp(exponent - time_range, exponent + time_range)
}

pub fn Pace.halved(self) -> Pace {
  Pace { ..self, velocity_time: @velocity_time / 2.0, stretching_time: @stretching_time / 2.0 }
}

// Returns a particle as it is after the pace's time, given its rate at that pace.
pub inline fn Pace.moved(self, each: Particle, rate: Rate) -> Particle {
  Particle {
    position: each.position + rate.velocity * @velocity_time,
    strength: each.strength + rate.stretching * @stretching_time,
  }
}
