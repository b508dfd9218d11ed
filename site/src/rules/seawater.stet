// How pressure bears on seawater. The formulas are Saunders's (1981) at latitude 35°, Bryden's
// (1973) and UNESCO's (1981), with their own letters: `t` is a temperature in °C, `s` a salinity,
// and `b` a pressure in bars. Their arithmetic is only tested.
import ./dive { AnyTemperature, Water, parts_per_unit }

const metres_per_decibar = 0.99235
const compression = 2.21e-6

// Beyond this pressure the formula turns back toward the surface.
const greatest_decibars = metres_per_decibar / (2.0 * compression)

pub table TemperatureKind | label: Str {
  as_measured             | "As measured"
  potential               | "Potential temperature"
}

// The water that was measured at a metre, with this kind of temperature.
pub spec fn TemperatureKind.convert(self, measured: Water?, metre: Int) -> Water? {
  match self {
    :as_measured => measured
    :potential => potential(try measured, metre)
  }
}

// The same for all of one phase's profile.
pub fn potential_profile(measured: [Water?]) -> List<Water?> {
  claim result.size == measured.size
  claim every metre, water in result {
    water == TemperatureKind.potential.convert(measured[metre], metre)
      and (water is none) == (measured[metre] is none)
  }

  List.filled_by(measured.size, metre => {
    some(potential(try measured[metre], metre) else panic("any reading can be converted"))
  })
}

// The depth in metres, or none for a pressure that's far beyond any sea's.
pub fn depth_at(decibars: F64) -> F64? {
  if decibars > greatest_decibars { return none }
  metres_per_decibar * decibars - compression * decibars * decibars
}

// The pressure in decibars.
pub fn pressure_at(metres: F64) -> F64 {
  root = (metres_per_decibar * metres_per_decibar - 4.0 * compression * metres).sqrt()
  2.0 * metres / (metres_per_decibar + root)
}

// How many degrees of a measured temperature are the doing of pressure.
pub fn warming(t: F64, s: F64, decibars: F64) -> F64 {
  b = decibars / 10.0
  b * (3.6504e-4 + t * (8.3198e-5 + t * (-5.4065e-7 + t * 4.0274e-9)))
    + b * (s - 35.0) * (1.7439e-5 - 2.9778e-7 * t)
    + b * b * (8.9309e-7 + t * (-3.1628e-8 + t * 2.1987e-10))
    - b * b * (s - 35.0) * 4.1057e-9
    - b * b * b * (1.6056e-10 - 5.0484e-12 * t)
}

// It's none only for water or a depth that no record can hold.
fn potential(measured: Water, metre: Int) -> Water? {
  claim never panics
  claim if result is some(water) { water.salinity == measured.salinity }

  (t, s) = (in_units(measured.temperature), in_units(measured.salinity))
  theta = in_parts(t - warming(t, s, pressure_at(F64(metre))))
  Water { ..measured, temperature: try AnyTemperature.of(theta) }
}

// Sigma-theta, in ten-thousandths, of water whose temperature is already potential.
pub fn density(water: Water) -> Int {
  (t, s) = (in_units(water.temperature), in_units(water.salinity))
  fresh = -0.157406 + t * (
    6.793952e-2 + t * (-9.09529e-3 + t * (1.001685e-4 + t * (-1.120083e-6 + t * 6.536332e-9)))
  )
  in_parts(
    fresh
      + s * (0.824493 + t * (-4.0899e-3 + t * (7.6438e-5 + t * (-8.2467e-7 + t * 5.3875e-9))))
      + s * s.sqrt() * (-5.72466e-3 + t * (1.0227e-4 - t * 1.6546e-6))
      + s * s * 4.8314e-4
  )
}

fn in_units(parts: Int) -> F64 { F64(parts) / F64(parts_per_unit) }

fn in_parts(value: F64) -> Int { (value * F64(parts_per_unit)).round().to_int_clamped() }
