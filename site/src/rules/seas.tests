// Water for the tests to dive through, with an entry for each metre.
import ./dive { Water }

// Each knot has a depth, a temperature and a salinity, and the water changes steadily between them.
pub fn sea_through(knots: [(Int, Int, Int)]) -> List<Water> {
  List.filled_by(knots[knots.size - 1].0 + 1, metre => {
    below = max(knots.partition_point(knot => knot.0 < metre), 1)
    (upper, lower) = (knots[below - 1], knots[below])
    share = F64(metre - upper.0) / F64(lower.0 - upper.0)
    Water { temperature: mix(upper.1, lower.1, share), salinity: mix(upper.2, lower.2, share) }
  })
}

pub fn mix(from: Int, to: Int, share: F64) -> Int {
  (F64(from) + F64(to - from) * share).round().to_int_clamped()
}

// Water with one salinity, whose temperature changes steadily between some depths.
pub fn thermal_sea(knots: [(Int, Int)]) -> List<Water> {
  sea_through(knots.map(((metre, temperature)) => (metre, temperature, 345_000)))
}

// Its layers are at 0–50, 110–160 and 300–400 m.
pub fn three_layers() -> List<Water> {
  thermal_sea([
    (0, 200_000), (50, 200_000), (55, 190_000), (105, 189_000), (110, 170_000), (160, 170_000),
    (300, 50_000), (400, 50_000),
  ])
}

// It's 20 °C at the surface, and cools by 0.01 °C a metre.
pub fn cooling_sea() -> List<Water> { thermal_sea([(0, 200_000), (400, 160_000)]) }

// 1,000 m of water that's level between two depths, and cools by 0.010 °C a metre elsewhere.
pub fn level_between(top: Int, bottom: Int, temperature: Int) -> List<Water> {
  List.filled_by(1001, metre => {
    Water { temperature: temperature - 100 * (metre - metre.clamp(top, bottom)), salinity: 345_000 }
  })
}

// 6,500 m of water with three well-mixed layers, each of which pressure warms into a slope.
pub fn warmed_sea() -> List<Water> {
  sea_through([
    (0, 180_000, 347_000), (200, 180_350, 347_000), (210, 160_000, 346_000),
    (1000, 40_000, 343_000), (5790, 19_000, 346_600), (5795, 17_090, 346_800),
    (5995, 17_380, 346_800), (6000, 15_830, 347_000), (6500, 16_580, 347_000),
  ])
}
