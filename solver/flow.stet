// The particles of one evaluation, as the passes read them.
import parallel
import ./particle { Particle, Rate }
import ./units { Pace, Units }

// Each particle is worked out as it's read, so that they're never copied. If there are `rates`,
// it's moved by its own. Then its position and its strength are multiplied by their scales. Those
// rates and the evaluation's are both at the `pace`.
pub data Flow {
  particles: [Particle],
  rates: [Rate] = [],
  pace: Pace = Pace {},
  length_scale: F64 = 1.0,
  strength_scale: F64 = 1.0,
}

pub fn Flow.size(self) -> Size { @particles.size }

pub inline fn Flow.at(self, index: Size) -> Particle {
  each = if @rates.is_empty() {
    @particles[index]
  } else {
    @pace.moved(@particles[index], @rates[index])
  }

  Particle { position: each.position * @length_scale, strength: each.strength * @strength_scale }
}

// Returns the units to evaluate the flow in.
pub fn Flow.own_units(self, core: F64) -> Units {
  largest = parallel.fold(
    @size(),
    1 + @size() / 4096,
    0.0,
    (edit most, index) => { most = max(most, @at(index).strength.max_abs_component()) },
    (edit most, take other) => { most = max(most, other) },
  )

  Units.new(core, largest)
}

// Takes the caller's flow to those units.
pub fn Flow.in_units(self, units: Units) -> Flow {
  Flow {
    ..self,
    length_scale: F64(1.0).ldexp(-units.length),
    strength_scale: F64(1.0).ldexp(-units.strength),
  }
}
