import ./problem { Problem }

// The law of gravity, and how closely to follow it.
pub data Settings {
  // G, in the simulator's units. It has to be above 0.
  gravitational_constant: F64,
  // The Plummer length, from 0 up. A mass m at a distance r adds -G m / sqrt(r^2 + softening^2) to
  // the potential.
  softening: F64,
  // A cube may count as one mass if its side over its distance is below this. 0 gives the exact
  // sum, and 0.5 to 0.7 is usual.
  opening_angle: F64,
}

pub fn Settings.validate(self) fails Problem {
  is_valid = 0.0 < @gravitational_constant <= F64.max_value()
    and 0.0 <= @softening <= F64.max_value()
    and 0.0 <= @opening_angle <= F64.max_value()
  if not is_valid { fail :bad_settings }
}
