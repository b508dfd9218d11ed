// A flight to the floor and back at a metre a second, with a reading every second. It spends some
// minutes on the floor, and a last minute at the surface.
import random
import ./band { Band }
import ./dive { Dive, Water }
import ./flight { Flight, Spell }
import ./helpers { dive_of }
import ./seas { sea_through }

// One way may stop at a depth for some minutes, and have no readings between the two ends of a gap.
pub data Way { stop: Int? = none, minutes: Int = 15, gaps: List<Band> = [] }

// The ocean has the water at each metre. From the middle of the time on the floor, the sensors read
// `warmer` and `saltier`, and the water has `risen` so many metres. The thermometer is `delay`
// late, and has a range of `noise`.
pub data RoundTrip {
  ocean: List<Water>,
  down: Way = Way {},
  up: Way = Way {},
  warmer: Int = 0,
  saltier: Int = 0,
  risen: Int = 0,
  delay: Duration = 0s,
  noise: Int = 0,
  floor_minutes: Int = 30,
}

pub fn gap(top: Int, bottom: Int) -> Way { Way { gaps: [Band { top, bottom }] } }

pub fn RoundTrip.record(self) -> Dive {
  var rng = random.new(@warmer)
  readings = @flight().record(_ => rng.below(@noise + 1)).readings
  dive_of(readings.filter(reading => {
    way = if reading.time < @halfway() * 1000 { @down } else { @up }
    not way.gaps.any(it => it.top_mm() < reading.depth < it.bottom_mm())
  }))
}

fn RoundTrip.floor(self) -> Int { @ocean.size - 1 }

// The second that's in the middle of the time on the floor.
fn RoundTrip.halfway(self) -> Int { @floor() + @down.wait() + @floor_minutes * 30 }

fn Way.wait(self) -> Int {
  if @stop is none { 0 } else { @minutes * 60 }
}

fn RoundTrip.flight(self) -> Flight {
  floor = @floor()
  liftoff = floor + @floor_minutes * 60
  surfacing = liftoff + floor
  var trip = Flight {
    ocean: @ocean,
    turns: [(0, 0), (floor, floor), (liftoff, floor), (surfacing, 0), (surfacing + 60, 0)],
    delay: @delay,
  }

  // The later stop goes in first, as a stop puts off all that follows it.
  if @up.stop is some(metre) { trip = trip.with_stop(surfacing - metre, @up.wait()) }
  if @down.stop is some(metre) { trip = trip.with_stop(metre, @down.wait()) }
  Flight { ..trip, spell: Spell { first: @halfway(), last: trip.end(), ocean: @later_ocean() } }
}

fn RoundTrip.later_ocean(self) -> List<Water> {
  List.filled_by(@ocean.size, metre => {
    water = @ocean[(metre + @risen).clamp(0, @floor())]
    Water { temperature: water.temperature + @warmer, salinity: water.salinity + @saltier }
  })
}

// 400 m of water with two level layers, and a weak slope between the sharp steps at 55 and 105 m.
pub fn weak_slope() -> RoundTrip {
  ocean = sea_through([
    (0, 200_000, 345_000), (50, 200_000, 345_000), (55, 190_000, 345_500), (105, 189_000, 345_500),
    (110, 170_000, 346_000), (160, 170_000, 346_000), (400, 50_000, 343_000),
  ])

  RoundTrip { ocean, floor_minutes: 5 }
}
