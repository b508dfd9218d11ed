// Builds a record that may begin and end anywhere, and go at any speed.
import ./dive { Dive, Reading, Water }
import ./helpers { dive_of }
import ./round_trip { mix, sea_through }

// The ocean has the water at each metre. The submersible moves steadily between the turns, each of
// which has its seconds and its metres. The thermometer is `delay` seconds late, and there's a
// reading every `interval` seconds.
pub data Flight { ocean: List<Water>, turns: List<(Int, Int)>, delay: Int = 0, interval: Int = 1 }

// `added` gives what's added to the temperature at each second.
pub fn Flight.record(self, added: fn(Int) -> Int) -> Dive {
  dive_of(List.filled_by(@turns[@turns.size - 1].0 / @interval + 1, row => {
    second = row * @interval
    (depth, felt) = (@depth_at(second), @water_at(@depth_at(max(second - @delay, 0))))
    water = Water { ..@water_at(depth), temperature: felt.temperature + added(second) }
    Reading { time: second * 1000, depth, water }
  }))
}

fn Flight.depth_at(self, second: Int) -> Int {
  next = max(@turns.partition_point(turn => turn.0 < second), 1)
  (from, to) = (@turns[next - 1], @turns[next])
  mix(from.1 * 1000, to.1 * 1000, F64(second - from.0) / F64(to.0 - from.0))
}

fn Flight.water_at(self, depth: Int) -> Water {
  (upper, lower) = (@ocean[depth / 1000], @ocean[depth.ceil_div(1000)])
  share = F64(depth % 1000) / 1000.0
  Water {
    temperature: mix(upper.temperature, lower.temperature, share),
    salinity: mix(upper.salinity, lower.salinity, share),
  }
}

// Noise of up to 0.001 °C either way.
pub fn hiss(second: Int) -> Int { (10.0 * F64(second * second).sin()).round().to_int_clamped() }

// Water with one salinity, whose temperature changes steadily between some depths.
pub fn thermal_sea(knots: [(Int, Int)]) -> List<Water> {
  sea_through(knots.map(((metre, temperature)) => (metre, temperature, 345_000)))
}

// Its layers are at 0–50, 110–160 and 300–400 m.
pub fn three_layers() -> List<Water> {
  thermal_sea([
    (0, 200_000), (50, 200_000), (55, 190_000), (105, 189_000), (110, 170_000), (160, 170_000),
    (300, 50_000), (400, 50_000),
  ])
}

// It's 20 °C at the surface, and cools by 0.01 °C a metre.
pub fn cooling_sea() -> List<Water> { thermal_sea([(0, 200_000), (400, 160_000)]) }

// To 2,000 m and back. The water cools by `gradient` in each 100 m from 200 to 1,700 m, where
// there's a sharp step, and is level below that.
pub fn down_a_gentle_slope(gradient: Int) -> Flight {
  foot = 40_000 - 15 * gradient
  ocean =
    thermal_sea([(0, 200_000), (200, 40_000), (1700, foot), (1710, foot - 700), (2000, foot - 700)])

  Flight { ocean, turns: [(0, 0), (2000, 2000), (2300, 2000), (4300, 0)] }
}

// Down to 400 m at a metre a second, five minutes there, and then some more turns.
pub fn from_the_floor(turns: List<(Int, Int)>) -> Flight {
  Flight { ocean: three_layers(), turns: [(0, 0), (400, 400), (700, 400)] + turns }
}

// The same, then up at that speed, and two minutes at the surface.
pub fn there_and_back(ocean: List<Water>) -> Flight {
  Flight { ..from_the_floor([(1100, 0), (1220, 0)]), ocean }
}

pub fn played_backward(record: Dive) -> Dive {
  dive_of(record.readings.reversed().map(it => Reading { ..it, time: record.end() - it.time }))
}
