import ./band { Band }
import ./dive { Reading }
import ./helpers { dive_along, dive_of, dive_through, water_at }

fn measured_metres(column: [Water?]) -> List<Int> {
  List.filled_by(column.size, metre => metre).filter(metre => column[metre] is not none)
}

test "each metre on the way gets the water at that depth" {
  column = Survey(dive_through([2, 9, 20, 3])).column(:whole_dive, 0, :as_measured)
  expect column.size == 21 and column[0] is none and column[1] is none
  for metre in 2..=20 {
    water = column[metre] else panic("that metre was passed")
    expect (water.temperature - water_at(metre * 1000).temperature).abs() <= 1
    expect (water.salinity - water_at(metre * 1000).salinity).abs() <= 1
  }
}

test "a gap is blank, unless the other way measured it" {
  study = Survey(dive_along([(0, 0), (10, 2), (20, 4), (200, 8), (210, 10), (220, 8), (230, 6)]))
  expect measured_metres(study.column(:descent, 0, :as_measured)) == [0, 1, 2, 3, 4, 8, 9, 10]
  expect measured_metres(study.column(:ascent, 0, :as_measured)) == [6, 7, 8, 9, 10]
  expect measured_metres(study.column(:whole_dive, 0, :as_measured))
    == [0, 1, 2, 3, 4, 6, 7, 8, 9, 10]
}

// Each phase has its own water. The descent starts at 2 m, the ascent stops at 6 m, and the bottom
// work creeps on from 20 to 22 m.
test "a metre has the mean of both ways, or else one way's water, or else bottom work's" {
  rows = [
    (0, 2, 10), (100, 11, 10), (200, 20, 10), (600, 21, 30), (1000, 22, 30), (1400, 21, 30),
    (1800, 20, 20), (1870, 13, 20), (1940, 6, 20),
  ]
  study = Survey(dive_of(rows.map(((seconds, metres, degrees)) => {
    water = Water { temperature: degrees * 10_000, salinity: degrees * 1000 }
    Reading { time: seconds * 1000, depth: metres * 1000, water }
  })))

  column = study.column(:whole_dive, 0, :as_measured)
  expect column[5] == Water { temperature: 100_000, salinity: 10_000 }
  expect column[6] == Water { temperature: 150_000, salinity: 15_000 }
  expect column[20] == column[6] and study.profile_of(:bottom, 0, :as_measured)[20] is not none
  expect column[21] == Water { temperature: 300_000, salinity: 30_000 }
}

test "the lag moves temperature and leaves salinity" {
  study = Survey(dive_through([0, 10, 20, 10, 0]))
  expect study.profile_of(:descent, 2000, :as_measured)[5]
    == Water { temperature: 199_300, salinity: 340_050 }
  expect study.profile_of(:ascent, 2000, :as_measured)[5]
    == Water { temperature: 199_700, salinity: 340_050 }
  expect study.column(:whole_dive, 2000, :as_measured)[5] == water_at(5000)
}

test "an average leaves out blank metres, and those below the dive" {
  column = Survey(dive_through([10, 20, 10])).column(:whole_dive, 0, :as_measured)
  expect profile.average(profile.within(column, Band { top: 0, bottom: 99 })) == water_at(15_000)
  expect profile.average(profile.within(column, Band { top: 12, bottom: 14 })) == water_at(13_000)
  expect profile.average(profile.within(column, Band { top: 21, bottom: 99 })) is none
}

test "with no lag, just the metres that were visited are filled in" (metres: [u8]) {
  if metres.size < 2 { return }
  record = dive_through(metres.map(depth => Int(depth)))
  for metre, water in Survey(record).column(:whole_dive, 0, :as_measured) {
    was_passed = List
      .filled_by(metres.size - 1, i => (Int(metres[i]), Int(metres[i + 1])))
      .any(((from, to)) => (to - from).abs() <= 50 and min(from, to) <= metre <= max(from, to))
    expect (water is not none) == was_passed
  }
}

// The hover bobs through water that's already been passed, and reads a quite different temperature.
test "a hover changes nothing in the profile" (seconds: u8) {
  at = each(1, 4, 7, 12, 15)
  steady = dive_through(List.filled_by(19, i => 90 - (i - 9).abs() * 10)).readings
  (pause, behind) = (steady[at], steady[at - 1])
  odd_water = Water { temperature: 500_000, salinity: 100_000 }
  hover = List.filled_by(Int(seconds), i => {
    depth = pause.depth + (behind.depth - pause.depth) * (i % 4) / 10
    Reading { time: pause.time + (i + 1) * 1000, depth, water: odd_water }
  })

  delay = (hover.size + 1) * 1000
  rest = steady[at..].map(reading => Reading { ..reading, time: reading.time + delay })
  hovering = Survey(dive_of(steady[..=at] + hover + rest))
  expect hovering.column(:whole_dive, 0, :as_measured)
    == Survey(dive_of(steady)).column(:whole_dive, 0, :as_measured)
}

// Each leg has the depth that it ends at in metres, its number of steps, and a step's seconds.
fn dive_in_legs(legs: [(Int, Int, Int)]) -> Survey {
  var readings: List<Reading> = [Reading { time: 0, depth: 0, water: water_at(0) }]
  for (metres, count, seconds) in legs {
    (time, from) = (readings[readings.size - 1].time, readings[readings.size - 1].depth)
    for i in 1..=count {
      depth = from + (metres * 1000 - from) * i / count
      readings.push(Reading { time: time + i * seconds * 1000, depth, water: water_at(depth) })
    }
  }

  Survey(dive_of(readings))
}

test "a transit isn't blank for being logged more slowly than the rest of the dive" {
  quick_bottom = dive_in_legs([(990, 22, 60), (1020, 3600, 1), (0, 23, 60)])
  expect measured_metres(quick_bottom.column(:whole_dive, 0, :as_measured)).size == 1021

  slow_ascent = dive_in_legs([(1000, 1400, 1), (1000, 600, 1), (0, 140, 10)])
  expect measured_metres(slow_ascent.column(:ascent, 0, :as_measured)).size == 1001
}

test "a hover that's logged more slowly doesn't blank the metres before it" {
  study = dive_in_legs([(50, 50, 1), (50, 10, 60), (100, 50, 1), (0, 100, 1)])
  expect measured_metres(study.column(:descent, 6000, :as_measured)).size == 101
}

type Interval = Int where 1 <= it <= 120
type StepCount = Int where 4 <= it <= 40

data Logging { count: StepCount, seconds: Interval }

// The dive goes down, hovers, goes on down, creeps down a slope and comes up. The logger may then
// be off for a step, after any leg but the last.
test "whatever rate each leg is logged at, the only gap is where the logger was off" (
  rates: [Logging; 5],
  off_after: u8?,
) {
  var legs = List.filled_by(5, i => {
    ([80, 80, 160, 190, 0][i], Int(rates[i].count), Int(rates[i].seconds))
  })

  var expected = List<Int>()
  if off_after is some(choice) {
    (leg, slowest) = (Int(choice % 4), legs.map(it => it.2).max() else panic("there are legs"))
    expected.push(legs[..=leg].sum(it => it.1))
    legs.insert(leg + 1, (legs[leg].0, 1, 5 * slowest + 1))
  }

  record = dive_in_legs(legs).record
  expect List.filled_by(record.step_count(), step => step).filter(step => record.is_gap(step))
    == expected
}
