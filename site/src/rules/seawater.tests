import ./band { Metre }
import ./dive { Salinity, Temperature }

test "the formulas give their check values" {
  expect pressure_at(6500.0).is_near(6648.55, 0.005)
  expect (10.0 - warming(10.0, 25.0, 10_000.0)).is_near(8.46785, 0.000_005)
  expect density(Water { temperature: 50_000, salinity: 350_000 }) == 276_755
}

test "a depth's pressure gives that depth back" (metre: Metre) {
  depth = depth_at(pressure_at(F64(metre))) else panic("the sea has that pressure")
  expect depth.is_near(F64(metre), 0.000_001)
}

// The answers are from a separate calculation. The second is the coldest that there can be.
test "water at the ends of both sensors' scales is converted at the greatest depth" {
  (temperature, salinity, theta, sigma) = each(
    (-50_000, 0, -55_946, -8409),
    (-50_000, 500_000, -64_541, 406_377),
    (600_000, 0, 544_912, -139_897),
    (600_000, 500_000, 548_353, 223_966),
  )

  water = potential(Water { temperature, salinity }, 12_000) else panic("it's converted")
  expect water == Water { temperature: theta, salinity } and density(water) == sigma
}

// Each row has a term's factor, and its powers of the formula's letters.
const theta_terms: [(F64, Int, Int, Int)] = [
  (1.0, 0, 0, 1), (-3.6504e-4, 1, 0, 0), (-8.3198e-5, 1, 0, 1), (5.4065e-7, 1, 0, 2),
  (-4.0274e-9, 1, 0, 3), (-1.7439e-5, 1, 1, 0), (2.9778e-7, 1, 1, 1), (-8.9309e-7, 2, 0, 0),
  (3.1628e-8, 2, 0, 1), (-2.1987e-10, 2, 0, 2), (4.1057e-9, 2, 1, 0), (1.6056e-10, 3, 0, 0),
  (-5.0484e-12, 3, 0, 1),
]

const sigma_terms: [(F64, F64, Int)] = [
  (-0.157406, 0.0, 0), (6.793952e-2, 0.0, 1), (-9.095290e-3, 0.0, 2), (1.001685e-4, 0.0, 3),
  (-1.120083e-6, 0.0, 4), (6.536332e-9, 0.0, 5), (0.824493, 1.0, 0), (-4.0899e-3, 1.0, 1),
  (7.6438e-5, 1.0, 2), (-8.2467e-7, 1.0, 3), (5.3875e-9, 1.0, 4), (-5.72466e-3, 1.5, 0),
  (1.0227e-4, 1.5, 1), (-1.6546e-6, 1.5, 2), (4.8314e-4, 2.0, 0),
]

test "any water that a record may hold agrees with the formulas, term by term" (
  temperature: Temperature,
  salinity: Salinity,
  metre: Metre,
) {
  (t, s, b) = (F64(temperature) / 1e4, F64(salinity) / 1e4, pressure_at(F64(metre)) / 10.0)
  theta = theta_terms.sum(((factor, of_b, of_s, of_t)) => {
    factor * b.pow(F64(of_b)) * (s - 35.0).pow(F64(of_s)) * t.pow(F64(of_t))
  })

  sigma = sigma_terms.sum(((factor, of_s, of_t)) => factor * s.pow(of_s) * theta.pow(F64(of_t)))
  water = potential(Water { temperature, salinity }, metre) else panic("it's converted")
  expect (F64(water.temperature) / 1e4).is_near(theta, 0.000_051)
  expect (F64(density(water)) / 1e4).is_near(sigma, 0.000_1)
}
