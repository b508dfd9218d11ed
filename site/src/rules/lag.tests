import random
import ./dive { Reading }
import ./flight { Flight, from_the_floor, hiss }
import ./helpers { dive_of, dive_through, water_at }
import ./seas { thermal_sea }

// Down to 300 m at a metre a second, and up at half that, with a thermometer that's `lag` late.
fn lagging_dive(lag: Int) -> Survey {
  ocean = List.filled_by(301, metre => water_at(metre * 1000))
  trip = Flight { ocean, turns: [(0, 0), (300, 300), (900, 0)], delay: Duration.from_ms(lag) }
  Survey(trip.record(_ => 0))
}

test "the lag is found to a tenth of a second" {
  lag = each(0, 300, 6000, 12_700, 45_100)
  expect estimate(lagging_dive(lag)).verdict == :found(lag)
}

// How much of a sudden step a thermometer with this time constant shows, some seconds after it.
fn share_felt(elapsed: Int, seconds: F64) -> F64 { 1.0 - (-F64(max(elapsed, 0)) / seconds).exp() }

// The water is 5 °C colder below 150 m, which the dive passes at 150 s and at 450 s. No delay
// undoes the rounding of a step, and the one that comes closest is about 84% of the time constant.
// The answers are from a separate calculation, which tried every tenth of a second.
test "at a lone sharp step, the lag of a thermometer that relaxes comes out a little short" {
  (seconds, expected) = each((3.0, 2700), (10.0, 8600), (40.0, 33_000))
  readings = List.filled_by(601, second => {
    share = share_felt(second - 150, seconds) - share_felt(second - 450, seconds)
    temperature = 200_000 - (50_000.0 * share).round().to_int_clamped()
    Reading {
      time: second * 1000,
      depth: (300 - (second - 300).abs()) * 1000,
      water: Water { temperature, salinity: 340_000 },
    }
  })

  expect estimate(Survey(dive_of(readings))).verdict == :found(expected)
}

test "the mismatch is the mean difference between the two ways" {
  // Ten seconds is 10 m one way and 5 m the other, which is 0.15 °C, except near the ends.
  uncorrected = mismatch(lagging_dive(10_000), 0) else panic("the two ways overlap")
  expect 1450.0 < uncorrected < 1500.0
  expect mismatch(lagging_dive(10_000), 10_000) == 0.0
}

test "no lag is made up for a dive that can't show one" {
  expect estimate(Survey(dive_through([0, 30, 60]))).verdict == :too_little_overlap
  expect estimate(lagging_dive(80_000)).verdict == :out_of_range

  uniform =
    lagging_dive(0).record.readings.map(reading => Reading { ..reading, water: water_at(0) })
  expect estimate(Survey(dive_of(uniform))).verdict == :featureless
}

test "noise gives no lag where the two ways share only level water" {
  trip = each(from_the_floor([(790, 310)]), Flight {
    ..from_the_floor([(1100, 0), (1160, 0)]),
    ocean: thermal_sea([(0, 130_000), (400, 130_000)]),
  })

  expect estimate(Survey(trip.record(hiss))).lag() is none
}

test "noise doesn't hide the lag in a record that ends during the ascent" {
  trip = Flight { ..from_the_floor([(900, 200)]), delay: 6s }
  expect estimate(Survey(trip.record(hiss))).verdict == :found(6000)
}

// A chirp is like `hiss`, a flicker is now and then in the last digit, a wander is smoothed over
// some seconds, and a stale reading is kept for five.
type Kind = even | normal | chirp | flicker | wander | stale

// Its size is about 0.0002, 0.001, 0.01 or 0.1 °C.
data Noise { kind: Kind, size: u8, seed: u16 }

fn Noise.amplitude(self) -> Int { [2, 10, 100, 1000][@size % 4] }

fn Noise.added_to(self, trip: Flight) -> Survey {
  var rng = random.new(@seed), level = 0.0
  (pace, rarity) = (1.0 + rng.float(), 0.3 * rng.float() * rng.float())
  memory = (-F64(trip.interval) / 4.0).exp()
  Survey(trip.record(second => {
    level = match @kind {
      :even => 2.0 * rng.float() - 1.0
      :normal => 0.5 * rng.normal()
      :chirp => (pace * F64((second / trip.interval).pow(2))).sin()
      :flicker => if rng.chance(rarity) { 1.0 } else { 0.0 }
      :wander => memory * level + 0.3 * rng.normal()
      :stale => if second % 5 < trip.interval { 2.0 * rng.float() - 1.0 } else { level }
    }

    (F64(@amplitude()) * level).round().to_int_clamped()
  }))
}

type Tenths = Int where 5 <= it <= 10
type Interval = Int where 1 <= it <= 10
type Delay = Int where 0 <= it <= 30
type Climb = Int where 20 <= it <= 400

// The speed is in tenths of a metre a second.
data Logging { speed: Tenths, interval: Interval, delay: Delay }

// Down to 400 m, five minutes there, and up again for some metres.
fn Logging.flight(self, ocean: List<Water>, climb: Int) -> Flight {
  landing = 4000 / @speed
  end = landing + 300 + climb * 10 / @speed
  turns: List<(Int, Int)> = [(0, 0), (landing, 400), (landing + 300, 400), (end, 400 - climb)]
  Flight { ocean, turns, delay: 1s * @delay, interval: @interval }
}

// The water cools down to just where the record ends.
fn level_where_shared(logging: Logging, climb: Int) -> Flight {
  ocean = List.filled_by(401, metre => {
    Water { temperature: 50_000 + 500 * max(400 - climb - metre, 0), salinity: 345_000 }
  })

  logging.flight(ocean, climb)
}

test "noise alone never gives a lag" (noise: Noise, logging: Logging, climb: Climb) {
  trip = level_where_shared(logging, each(40, 90, Int(climb)))
  expect estimate(noise.added_to(trip)).lag() is none
}

test "a slow drift of a few ten-thousandths of a degree gives no lag" {
  (amplitude, period) = (each(2.0, 10.0), each(10.0, 30.0, 100.0, 300.0))
  trip = level_where_shared(Logging { speed: 5, interval: 4, delay: 0 }, each(40, 90))
  for phase in 0..30 {
    record = trip.record(second => {
      (amplitude * (F64(second) / period + F64(phase) / 5.0).sin()).round().to_int_clamped()
    })

    expect estimate(Survey(record)).lag() is none
  }
}

// The descent's late thermometer is still 0.02 °C warm at the top of the shared water.
test "a flicker in the last reading gives no lag" {
  trip = level_where_shared(Logging { speed: 8, interval: 10, delay: 3 }, 90)
  record = trip.record(second => if second == 910 { 100 } else { 0 })
  expect estimate(Survey(record)).lag() is none
}

test "with no noise, the gentlest slope shows the lag" {
  ocean = thermal_sea([(0, 200_000), (400, 199_920)])
  trip = Logging { speed: 10, interval: 1, delay: 6 }.flight(ocean, 400)
  expect estimate(Survey(trip.record(_ => 0))).verdict == :found(6000)
}

type Thickness = Int where 1 <= it <= 30

test "a change that's well above the noise gives the lag, however slight they both are" (
  noise: Noise,
  logging: Logging,
  thickness: Thickness,
  is_warmer_below: Bool,
) {
  below = 200_000 + noise.amplitude() * if is_warmer_below { 60 } else { -60 }
  ocean = thermal_sea([(0, 200_000), (300, 200_000), (300 + thickness, below), (400, below)])
  trip = Logging { ..logging, interval: 1 }.flight(ocean, each(200, 400))
  found = estimate(noise.added_to(trip)).lag() else panic("a lag is found")

  // A chirp can match exactly at some lag. Over 400 m that outweighs up to 6 s of this step.
  expect (found - logging.delay * 1000).abs() <= if noise.kind == :chirp { 6000 } else { 1000 }
}
