// Flies a made-up submersible through a made-up ocean, and logs what its sensors would say.
import math { pi }
import random { Rng }
import ../rules/dive { Dive, Note, Reading, Water, mm_per_metre, parts_per_unit }
import ../rules/seawater

// Speeds are in metres a second.
const transit_speed = 0.7
const manoeuvre_speed = 0.3
const survey_speed = 0.04

const seconds_between_surprises = 600.0

// The water at one depth, with its potential temperature. It changes steadily from one knot to the
// next.
pub data Knot { depth: F64, temperature: F64, salinity: F64 }

// One thing that the crew does. Depths are in metres, and waits are in minutes.
pub type Order =
  | transit(F64)
  | manoeuvre(F64)
  | survey(F64)
  | hover(F64)
  | note(Text)
  | logger(is_on: Bool)

pub data Plan { ocean: List<Knot>, orders: List<Order>, start_hour: Int, lag: F64, seed: Int }

// The depth at each second, and what happened along the way.
type Flight {
  rng: Rng,
  start: Int,
  depths: List<F64> = [],
  is_logged: List<Bool> = [],
  notes: List<Note> = [],
  depth: F64 = 1.0,
  aim: F64 = 1.0,
  is_logging: Bool = true,
}

pub fn run(plan: Plan) -> Dive {
  var flight = Flight { rng: random.new(plan.seed), start: plan.start_hour * 3_600_000 }
  for order in plan.orders { flight.obey(order) }

  var readings = List<Reading>(), noise = random.new(plan.seed + 1)
  for second, depth in flight.depths {
    if not flight.is_logged[second] { continue }
    felt = water_at(plan.ocean, flight.depth_at(F64(second) - plan.lag))
    water = Water {
      temperature: in_parts(felt.warmed() + 0.0006 * noise.normal()),
      salinity: in_parts(water_at(plan.ocean, depth).salinity + 0.0003 * noise.normal()),
    }

    millimetres = (depth * F64(mm_per_metre)).round().to_int_clamped(0)
    readings.push(Reading { time: flight.start + second * 1000, depth: millimetres, water })
  }

  Dive.of(readings, flight.notes) else panic("a plan lasts more than a second")
}

// What a thermometer would read there. The warming depends a little on that reading, so each round
// comes at least ten times closer to it.
fn Knot.warmed(self) -> F64 {
  decibars = seawater.pressure_at(@depth)
  var reading = @temperature
  for _ in 0..5 {
    reading = @temperature + seawater.warming(reading, @salinity, decibars)
  }

  reading
}

fn in_parts(value: F64) -> Int { (value * F64(parts_per_unit)).round().to_int_clamped() }

fn Flight.obey(edit self, order: Order) {
  match order {
    :transit(depth) => @transit(depth)
    :manoeuvre(depth) => @move_to(depth, manoeuvre_speed)
    :survey(depth) => @move_to(depth, survey_speed)
    :hover(minutes) => @wait(minutes * 60.0)
    :note(text) => @notes.push(Note { time: @start + @depths.size * 1000, text })
    :logger(is_on) => @is_logging = is_on
  }
}

// A long leg is broken now and then by a pause, or by a short move back the other way.
fn Flight.transit(edit self, target: F64) {
  while @aim != target {
    @move_toward(target, transit_speed)
    if (target - @aim).abs() < 150.0 or not @rng.chance(1.0 / seconds_between_surprises) {
      continue
    }

    if @rng.chance(0.5) and @aim > 50.0 {
      @move_to(@aim - (target - @aim).sign() * (4.0 + 14.0 * @rng.float()), manoeuvre_speed)
    }

    @wait(20.0 + 100.0 * @rng.float())
  }
}

fn Flight.move_to(edit self, target: F64, speed: F64) {
  while @aim != target { @move_toward(target, speed) }
}

fn Flight.move_toward(edit self, target: F64, speed: F64) {
  @aim = target.clamp(@aim - speed, @aim + speed)
  @tick()
}

fn Flight.wait(edit self, seconds: F64) {
  for _ in 0..seconds.to_int_clamped() { @tick() }
}

// The hull follows the pilot's aim a few seconds behind, and bobs a little.
fn Flight.tick(edit self) {
  @depth += (@aim - @depth) / 6.0
  @depths.push(@depth + 0.2 * (F64(@depths.size) / 14.0).sin())
  @is_logged.push(@is_logging)
}

fn Flight.depth_at(self, second: F64) -> F64 {
  whole = second.floor().to_int_clamped(0, @depths.size - 2)
  mix(@depths[whole], @depths[whole + 1], (second - F64(whole)).clamp(0.0, 1.0))
}

// A ripple between knots gives slopes some texture, and leaves mixed layers as they are.
fn water_at(ocean: [Knot], depth: F64) -> Knot {
  below = ocean.partition_point(knot => knot.depth <= depth).clamp(1, ocean.size - 1)
  (upper, lower) = (ocean[below - 1], ocean[below])
  thickness = lower.depth - upper.depth
  straight = ((depth - upper.depth) / thickness).clamp(0.0, 1.0)
  ripple = 1.6 * (depth / 4.3).sin() + 3.0 * (depth / 11.7).sin()
  share = straight + (pi * straight).sin() * ripple / max(thickness, 40.0)
  Knot {
    depth,
    temperature: mix(upper.temperature, lower.temperature, share),
    salinity: mix(upper.salinity, lower.salinity, share),
  }
}

fn mix(from: F64, to: F64, share: F64) -> F64 { from + (to - from) * share }
