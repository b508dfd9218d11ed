// Builds a dive to the floor and back at a metre a second, with a reading every second. It spends
// some minutes on the floor, and a last minute at the surface.
import random
import ./band { Band }
import ./dive { Dive, Reading, Water }
import ./helpers { dive_of }

// One way may stop at a depth for some minutes, and have no readings between the two ends of a gap.
pub data Way { stop: Int? = none, minutes: Int = 15, gaps: List<Band> = [] }

// The ocean has the water at each metre. From the middle of the time on the floor, the sensors read
// `warmer` and `saltier`, and the water has `risen` so many metres. The thermometer is `delay`
// seconds late, and has a range of `noise`.
pub data RoundTrip {
  ocean: List<Water>,
  down: Way = Way {},
  up: Way = Way {},
  warmer: Int = 0,
  saltier: Int = 0,
  risen: Int = 0,
  delay: Int = 0,
  noise: Int = 0,
  floor_minutes: Int = 30,
}

pub fn gap(top: Int, bottom: Int) -> Way { Way { gaps: [Band { top, bottom }] } }

// 1,000 m of water that's level between two depths, and cools by 0.010 °C a metre elsewhere.
pub fn level_between(top: Int, bottom: Int, temperature: Int) -> List<Water> {
  List.filled_by(1001, metre => {
    Water { temperature: temperature - 100 * (metre - metre.clamp(top, bottom)), salinity: 345_000 }
  })
}

pub fn RoundTrip.record(self) -> Dive {
  floor = @ocean.size - 1
  (down, up) = (@down.depths(floor), @up.depths(floor).reversed())
  track = down + List.filled(@floor_minutes * 60 - 1, floor) + up + List.filled(60, 0)
  turn = down.size + @floor_minutes * 30 - 1
  waters = List.filled_by(track.size, second => {
    if second < turn { return @ocean[track[second]] }
    water = @ocean[(track[second] + @risen).clamp(0, floor)]
    Water { temperature: water.temperature + @warmer, salinity: water.salinity + @saltier }
  })

  var readings = List<Reading>(), rng = random.new(@warmer)
  for second, metre in track {
    temperature = waters[max(second - @delay, 0)].temperature + rng.below(@noise + 1)
    way = if second < turn { @down } else { @up }
    if way.gaps.any(it => it.top < metre < it.bottom) { continue }
    water = Water { ..waters[second], temperature }
    readings.push(Reading { time: second * 1000, depth: metre * 1000, water })
  }

  dive_of(readings)
}

fn Way.depths(self, floor: Int) -> List<Int> {
  var depths = List<Int>()
  for metre in 0..=floor {
    depths.grow_by(if metre == @stop { @minutes * 60 + 1 } else { 1 }, metre)
  }

  depths
}

// 6,500 m of water with three well-mixed layers, each of which pressure warms into a slope.
pub fn warmed_sea() -> List<Water> {
  sea_through([
    (0, 180_000, 347_000), (200, 180_350, 347_000), (210, 160_000, 346_000),
    (1000, 40_000, 343_000), (5790, 19_000, 346_600), (5795, 17_090, 346_800),
    (5995, 17_380, 346_800), (6000, 15_830, 347_000), (6500, 16_580, 347_000),
  ])
}

// 400 m of water with two level layers, and a weak slope between the sharp steps at 55 and 105 m.
pub fn weak_slope() -> RoundTrip {
  ocean = sea_through([
    (0, 200_000, 345_000), (50, 200_000, 345_000), (55, 190_000, 345_500), (105, 189_000, 345_500),
    (110, 170_000, 346_000), (160, 170_000, 346_000), (400, 50_000, 343_000),
  ])

  RoundTrip { ocean, floor_minutes: 5 }
}

// Each knot has a depth, a temperature and a salinity, and the water changes steadily between them.
pub fn sea_through(knots: [(Int, Int, Int)]) -> List<Water> {
  List.filled_by(knots[knots.size - 1].0 + 1, metre => {
    below = max(knots.partition_point(knot => knot.0 < metre), 1)
    (upper, lower) = (knots[below - 1], knots[below])
    share = F64(metre - upper.0) / F64(lower.0 - upper.0)
    Water { temperature: mix(upper.1, lower.1, share), salinity: mix(upper.2, lower.2, share) }
  })
}

pub fn mix(from: Int, to: Int, share: F64) -> Int {
  (F64(from) + F64(to - from) * share).round().to_int_clamped()
}
