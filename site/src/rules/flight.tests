// Flies a late thermometer through some water, and gives the record. It may begin and end anywhere,
// and go at any speed.
import ./dive { Dive, Reading, Water }
import ./helpers { dive_of }
import ./seas { mix, thermal_sea, three_layers }

// The ocean has the water at each metre. The submersible moves steadily between the turns, each of
// which has its seconds and its metres. The thermometer is `delay` late, and there's a reading
// every `interval` seconds.
pub data Flight {
  ocean: List<Water>,
  turns: List<(Int, Int)>,
  delay: Duration = 0s,
  interval: Int = 1,
  spell: Spell? = none,
}

// From its first second through its last, the submersible is in another ocean.
pub data Spell { first: Int, last: Int, ocean: List<Water> }

// `added` gives what's added to the temperature at each second.
pub fn Flight.record(self, added: fn(Int) -> Int) -> Dive {
  dive_of(List.filled_by(@end() / @interval + 1, row => {
    second = row * @interval
    time = second * 1000
    felt = @water_met(max(time - @delay.ms(), 0))
    water = Water { ..@water_met(time), temperature: felt.temperature + added(second) }
    Reading { time, depth: @depth_at(time), water }
  }))
}

// In seconds.
pub fn Flight.end(self) -> Int { @turns[@turns.size - 1].0 }

// The same flight, but it waits for some seconds at the whole metre that it's passing at `start`.
pub fn Flight.with_stop(self, start: Int, seconds: Int) -> Flight {
  metre = @depth_at(start * 1000) / 1000
  earlier = @turns.filter(turn => turn.0 < start)
  later = @turns.filter(turn => turn.0 > start).map(turn => (turn.0 + seconds, turn.1))
  Flight { ..self, turns: earlier + [(start, metre), (start + seconds, metre)] + later }
}

// From milliseconds to millimetres.
fn Flight.depth_at(self, time: Int) -> Int {
  next = max(@turns.partition_point(turn => turn.0 * 1000 < time), 1)
  (from, to) = (@turns[next - 1], @turns[next])
  mix(from.1 * 1000, to.1 * 1000, F64(time - from.0 * 1000) / F64((to.0 - from.0) * 1000))
}

fn Flight.water_met(self, time: Int) -> Water {
  if @spell is some(other) and other.first * 1000 <= time <= other.last * 1000 {
    return water_in(other.ocean, @depth_at(time))
  }

  water_in(@ocean, @depth_at(time))
}

fn water_in(ocean: [Water], depth: Int) -> Water {
  (upper, lower) = (ocean[depth / 1000], ocean[depth.ceil_div(1000)])
  share = F64(depth % 1000) / 1000.0
  Water {
    temperature: mix(upper.temperature, lower.temperature, share),
    salinity: mix(upper.salinity, lower.salinity, share),
  }
}

// Noise of up to 0.001 °C either way.
pub fn hiss(second: Int) -> Int { (10.0 * F64(second * second).sin()).round().to_int_clamped() }

// To 2,000 m and back. The water cools by `gradient` in each 100 m from 200 to 1,700 m, where
// there's a sharp step, and is level below that.
pub fn down_a_gentle_slope(gradient: Int) -> Flight {
  foot = 40_000 - 15 * gradient
  ocean =
    thermal_sea([(0, 200_000), (200, 40_000), (1700, foot), (1710, foot - 700), (2000, foot - 700)])

  Flight { ocean, turns: [(0, 0), (2000, 2000), (2300, 2000), (4300, 0)] }
}

// Down to 400 m at a metre a second, five minutes there, and then some more turns.
pub fn from_the_floor(turns: List<(Int, Int)>) -> Flight {
  Flight { ocean: three_layers(), turns: [(0, 0), (400, 400), (700, 400)] + turns }
}

// The same, then up at that speed, and two minutes at the surface.
pub fn there_and_back(ocean: List<Water>) -> Flight {
  Flight { ..from_the_floor([(1100, 0), (1220, 0)]), ocean }
}

pub fn played_backward(record: Dive) -> Dive {
  dive_of(record.readings.reversed().map(it => Reading { ..it, time: record.end() - it.time }))
}
