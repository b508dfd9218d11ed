import random
import ./flight { Flight, from_the_floor, played_backward }
import ./helpers { dive_along, dive_of, dive_through, water_at }
import ./seas { thermal_sea }

fn travel(from: Int, to: Int) -> List<Int> {
  stride = if to > from { 5 } else { -5 }
  List.filled_by((to - from) / stride, i => from + (i + 1) * stride)
}

fn depths_at_changes(metres: [Int]) -> (Int, Int) {
  phases = split(dive_through(metres))
  (metres[phases.landing], metres[phases.liftoff])
}

fn millimetres_at_landing(depths: [Int]) -> Int {
  record = dive_of(List.filled_by(depths.size, i => {
    Reading { time: i * 10_000, depth: depths[i], water: water_at(depths[i]) }
  }))

  depths[split(record).landing]
}

test "bottom work runs from the end of the descent to the start of the ascent" {
  phases = split(dive_through([0, 10, 20, 30, 30, 31, 30, 20, 10, 0]))
  expect phases == Phases { landing: 3, liftoff: 6, last: 9 }
  expect [2, 3, 5, 6].map(step => phases.of_step(step)) == [:descent, :bottom, :bottom, :ascent]
}

test "a pause of any length and a small climb don't end the descent" (pause: u8) {
  hover = List.filled(Int(pause) * 10, 500)
  metres = travel(0, 500) + hover + travel(500, 470) + travel(470, 1000) + travel(1000, 0)
  expect depths_at_changes(metres) == (1000, 1000)
}

test "a long stop is the start of bottom work only within about 7% of the greatest depth" {
  (stop, landing) = each((930, 1000), (940, 940))
  metres = travel(0, stop) + List.filled(360, stop) + travel(stop, 1000) + travel(1000, 0)
  expect depths_at_changes(metres) == (landing, 1000)
}

test "creeping down a slope and back up another is bottom work" {
  slopes = List.filled_by(40, i => 1001 + i) + List.filled_by(240, i => 1039 - i)
  expect depths_at_changes(travel(0, 1000) + slopes + travel(800, 0)) == (1000, 800)
}

test "a creep that's logged by the centimetre is bottom work, however shallow the dive" {
  floor = each(10, 1000)
  creep = List.filled_by(floor * 2, i => floor * 1000 + (i + 1) * 50)
  down = List.filled_by(floor + 1, i => i * 1000)
  expect millimetres_at_landing(down + creep + down.reversed()) == floor * 1000
}

test "a slow dive is split as a fast one is" {
  record = dive_along([(0, 0), (600, 10), (1200, 20), (1800, 20), (2400, 10), (3000, 0)])
  expect split(record) == Phases { landing: 2, liftoff: 3, last: 5 }
}

test "a record of only a descent has no ascent" {
  expect split(dive_through([0, 10, 20])) == Phases { landing: 2, liftoff: 2, last: 2 }
}

test "the deepest point is always part of the bottom work" (metres: [u8]) {
  if metres.size < 2 { return }
  record = dive_through(metres.map(depth => Int(depth)))
  phases = split(record)
  bottom_work = record.readings[phases.landing..=phases.liftoff]
  expect bottom_work.any(reading => reading.depth == record.greatest_depth())
}

// The submersible settles, or the depth gauge flickers, so that now and then a reading in the pause
// is the deepest yet.
test "a pause in which the depth wanders doesn't end the descent" {
  (settling, flicker) = each((1, 0), (0, 40))
  var rng = random.new(each(0..10))
  hover = List.filled_by(360, i => 880_000 + i * settling + rng.below(flicker + 1))
  depths = travel(0, 880).map(it => it * 1000)
    + hover
    + (travel(880, 1000) + travel(1000, 0)).map(it => it * 1000)
  expect millimetres_at_landing(depths) == 1_000_000
}

// A submersible that isn't quite in trim goes on sinking while the crew watch something.
test "an hour's pause in mid-water doesn't end the descent, though it sinks 10 m" {
  hover = List.filled_by(360, i => 500_000 + (i + 1) * 10_000 / 360)
  depths = travel(0, 500).map(it => it * 1000)
    + hover
    + (travel(510, 1000) + travel(1000, 0)).map(it => it * 1000)
  expect millimetres_at_landing(depths) == 1_000_000
}

type Fives = Int where 1 <= it <= 170
type Drift = Int where 0 <= it <= 9

// It stops at `at` times 5 m, for ten readings times `length`, and drifts on `drift` times 5 m.
data Pause { at: Fives, length: u8, drift: Drift }

// The depths from the surface to 1,000 m, in millimetres.
fn transit_with(pause: Pause) -> List<Int> {
  (top, bottom, count) = (pause.at * 5, (pause.at + pause.drift) * 5, Int(pause.length) * 10 + 10)
  travel(0, top).map(it => it * 1000)
    + List.filled_by(count, i => top * 1000 + (bottom - top) * 1000 * (i + 1) / count)
    + travel(bottom, 1000).map(it => it * 1000)
}

test "bottom work is the time on the floor, wherever the transits pause and drift" (
  going: Pause,
  coming: Pause,
) {
  (down, up) = (transit_with(going), transit_with(coming).reversed())
  depths = down + List.filled(100, 1_000_000) + up
  phases = split(dive_of(List.filled_by(depths.size, i => {
    Reading { time: i * 10_000, depth: depths[i], water: water_at(depths[i]) }
  })))

  expect phases.landing == down.size - 1 and phases.liftoff == down.size + 100
}

// Down to 1,000 m, stopping for some readings after every `spacing` metres.
fn in_stages(spacing: Int, stop: Int) -> List<Int> {
  travel(0, 1000).flat_map(metres => {
    List.filled(if metres % spacing == 0 and metres < 1000 { stop + 1 } else { 1 }, metres)
  })
}

test "a descent that stops for ten minutes every 50 m doesn't end at its first stop" {
  expect depths_at_changes([0] + in_stages(50, 60) + travel(1000, 0)) == (1000, 1000)
}

type Stage = Int where 1 <= it <= 40

// Stops in the last stretch can't be told from work on a slope, so this only bounds where it
// begins.
test "however often and long a dive stops, bottom work is in its lower half" (
  going: (Stage, u8),
  coming: (Stage, u8),
) {
  (down, up) = (in_stages(going.0 * 5, going.1), in_stages(coming.0 * 5, coming.1).reversed())
  (landing, liftoff) = depths_at_changes([0] + down + up + [0])
  expect landing >= 500 and liftoff >= 500
}

test "bottom work is in the lower half of any track from the surface and back" (track: [(u8, u8)]) {
  var seconds = 0, rows: List<(Int, Int)> = [(0, 0)]
  for (wait, metres) in track + [(0, 0)] {
    seconds += Int(wait) * Int(wait) / 64 + 1
    rows.push((seconds, Int(metres)))
  }

  record = dive_along(rows)
  phases = split(record)
  for at in [phases.landing, phases.liftoff] {
    expect 2 * record.readings[at].depth >= record.greatest_depth()
  }
}

fn seconds_at_changes(record: Dive) -> (Int, Int) {
  phases = split(record)
  (record.readings[phases.landing].time / 1000, record.readings[phases.liftoff].time / 1000)
}

test "a creep isn't the ascent of a record that ends on the floor" {
  record = from_the_floor([(2700, 360), (3000, 360)]).record(_ => 0)
  expect seconds_at_changes(record) == (400, 3000)
}

test "a creep isn't travel for being made while the logger was off" {
  readings = from_the_floor([(2700, 360), (3000, 360)]).record(_ => 0).readings
  expect seconds_at_changes(dive_of(readings[..=700] + readings[2700..])) == (400, 3000)
}

test "a short climb is a creep if it's under a quarter of the descent's pace" {
  (seconds, liftoff) = each((300, 700), (500, 1200))
  expect seconds_at_changes(from_the_floor([(700 + seconds, 300)]).record(_ => 0)) == (400, liftoff)
}

test "a creep all the way to the surface is an ascent" {
  expect seconds_at_changes(from_the_floor([(2700, 0)]).record(_ => 0)) == (400, 700)
}

// The creeps and a climb stay in the lower half of a dive that's this deep.
type Floor = Int where 450 <= it <= 2000
type Tenths = Int where 5 <= it <= 12
type Rise = Int where -40 <= it <= 40
type Slowness = Int where 5 <= it <= 60
type Interval = Int where 1 <= it <= 10
type Bobbing = Int where 0 <= it <= 500

// It rises some metres, taking `slowness` times as long as the descent would, and then waits.
data Creep { rise: Rise, slowness: Slowness, wait: u8 }

// The descent's speed is in tenths of a metre a second. On the floor the submersible waits for ten
// minutes, bobs by some millimetres, and makes up to three creeps.
data Work { floor: Floor, speed: Tenths, creeps: List<Creep>, interval: Interval, bobbing: Bobbing }

fn Work.landing(self) -> Int { @floor * 10 / @speed }

fn Work.turns(self) -> List<(Int, Int)> {
  var second = @landing() + 600, metre: Int = @floor
  var turns: List<(Int, Int)> = [(0, 0), (@landing(), metre), (second, metre)]
  for creep in @creeps.first_items(3) {
    second += creep.rise.abs() * creep.slowness * 10 / @speed + 1
    metre -= creep.rise
    turns.push((second, metre))
    second += Int(creep.wait) * 10 + 1
    turns.push((second, metre))
  }

  turns
}

fn Work.record(self, turns: List<(Int, Int)>) -> Dive {
  ocean = thermal_sea([(0, 200_000), (@floor + 120, 20_000)])
  steady = Flight { ocean, turns, interval: @interval }.record(_ => 0)
  dive_of(steady.readings.map(it => {
    bob = (F64(@bobbing) * (F64(it.time) / 2000.0).sin()).round().to_int_clamped()
    Reading { ..it, depth: max(it.depth + bob, 0) }
  }))
}

test "work on the floor is never a way down or up, wherever the record is cut" (
  work: Work,
  cut: u8,
) {
  whole = work.record(work.turns()).readings
  landing = work.landing() / work.interval + 2
  record = dive_of(whole[..whole.size - (whole.size - landing - 2) * cut / 256])
  phases = split(record)
  expect phases.liftoff == phases.last and split(played_backward(record)).landing == 0
  expect (seconds_at_changes(record).0 - work.landing()).abs() <= 15
}

test "a record of just the work on the floor has no descent and no ascent" (work: Work) {
  // With no descent to compare them with, only the slower creeps can be told from travel.
  slow = Work { ..work, creeps: work.creeps.filter(creep => creep.slowness >= 15) }
  readings = slow.record(slow.turns()).readings
  phases = split(dive_of(readings[work.landing() / work.interval + 2..]))
  expect phases.landing == 0 and phases.liftoff == phases.last
}

type Climb = Int where 30 <= it <= 100

// A climb may be half as quick as the descent, and the record may end in a long stop after it.
test "after any work on the floor, a short climb at a travelling pace is the ascent" (
  work: Work,
  climb: Climb,
  is_slower: Bool,
  stop: u8,
) {
  turns = work.turns()
  (second, metre) = turns[turns.size - 1]
  liftoff = second + 600
  arrival = liftoff + climb * (if is_slower { 20 } else { 10 }) / work.speed
  (top, end) = (metre - climb, arrival + Int(stop) * 10 + 1)
  record = work.record(turns + [(liftoff, metre), (arrival, top), (end, top)])
  expect (seconds_at_changes(record).1 - liftoff).abs() <= 15
  expect (end - seconds_at_changes(played_backward(record)).0 - liftoff).abs() <= 25
}

test "a climb of five metres is an ascent" {
  expect seconds_at_changes(from_the_floor([(705, 395)]).record(_ => 0)) == (400, 700)
}
