// Builds a dive to the floor and back at a metre a second, with a reading every second. It spends
// 30 minutes on the floor, and a last minute at the surface.
import random
import ./band { Band }
import ./dive { Dive, Reading, Water }
import ./helpers { dive_of }

// One way may stop at a depth for 15 minutes, and have no readings between the two ends of a gap.
pub data Way { stop: Int? = none, gaps: List<Band> = [] }

// The ocean has the water at each metre. From the middle of the time on the floor, the sensors read
// `warmer` and `saltier`, and the water has `risen` so many metres. The thermometer is `delay`
// seconds late, and has a range of `noise`.
pub data RoundTrip {
  ocean: List<Water>,
  down: Way = Way {},
  up: Way = Way {},
  warmer: Int = 0,
  saltier: Int = 0,
  risen: Int = 0,
  delay: Int = 0,
  noise: Int = 0,
}

pub fn gap(top: Int, bottom: Int) -> Way { Way { gaps: [Band { top, bottom }] } }

// 1,000 m of water that's level between two depths, and cools by 0.010 °C a metre elsewhere.
pub fn level_between(top: Int, bottom: Int, temperature: Int) -> List<Water> {
  List.filled_by(1001, metre => {
    Water { temperature: temperature - 100 * (metre - metre.clamp(top, bottom)), salinity: 345_000 }
  })
}

pub fn RoundTrip.record(self) -> Dive {
  floor = @ocean.size - 1
  (down, up) = (@down.depths(floor), @up.depths(floor).reversed())
  track = down + List.filled(1799, floor) + up + List.filled(60, 0)
  turn = down.size + 899
  waters = List.filled_by(track.size, second => {
    if second < turn { return @ocean[track[second]] }
    water = @ocean[(track[second] + @risen).clamp(0, floor)]
    Water { temperature: water.temperature + @warmer, salinity: water.salinity + @saltier }
  })

  var readings = List<Reading>(), rng = random.new(@warmer)
  for second, metre in track {
    temperature = waters[max(second - @delay, 0)].temperature + rng.below(@noise + 1)
    way = if second < turn { @down } else { @up }
    if way.gaps.any(it => it.top < metre < it.bottom) { continue }
    water = Water { ..waters[second], temperature }
    readings.push(Reading { time: second * 1000, depth: metre * 1000, water })
  }

  dive_of(readings)
}

fn Way.depths(self, floor: Int) -> List<Int> {
  var depths = List<Int>()
  for metre in 0..=floor {
    depths.grow_by(if metre == @stop { 901 } else { 1 }, metre)
  }

  depths
}
