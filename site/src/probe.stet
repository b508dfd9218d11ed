// What's under the pointer. Both charts mark its depth, whichever one the pointer is in.
import ./charts/axis { Axis }
import ./charts/track
import ./rules/dive { Water }
import ./rules/seawater { TemperatureKind }
import ./session
import ./words

pub type Probe = metre(Int) | moment(Int)

var probe: Probe? = none

live metres: F64? = match @probe {
  some(:metre(metre)) => F64(metre)
  some(:moment(time)) =>
    session.study.record.reading_at(time).map(reading => track.in_metres(reading.depth))
  none => none
}

pub fn point(at: Probe?) { @probe = at }

pub view DepthLine(depths: Axis, left: F64, right: F64) {
  depth = @metres else return

  if not depths.span.has(depth) { return }

  <line class="probe" x1={left} x2={right} y1={depths.pixel(depth)} y2={depths.pixel(depth)}/>
}

// The profile's water at one metre.
pub view DepthReadout(depths: Axis, right: F64) {
  some(:metre(metre)) = @probe else return

  if not depths.span.has(F64(metre)) { return }

  water = session.column.get(metre) else none

  <text
    class="readout by-depth haloed"
    x={right - 6.0}
    y={max(depths.pixel(F64(metre)) - 8.0, depths.start + 14.0)}
    text-anchor="end"
  >
    "{words.metres(metre)} · {describe(water, session.temperature_kind)}"
    if session.densities.get(metre) is some(some(density)) { " · σθ {words.quantity(density)}" }
  </text>
}

// The record at one moment.
pub view TimeReadout(times: Axis, depths: Axis, bottom: F64) {
  some(:moment(time)) = @probe else return

  if not times.span.has(F64(time)) { return }

  x = times.pixel(F64(time))

  <line class="probe" x1={x} x2={x} y1={depths.start} y2={bottom}/>
  <text
    class="readout haloed"
    x={times.start + times.length / 2.0}
    y={depths.start + 16.0}
    text-anchor="middle"
  >
    match session.study.record.reading_at(time) {
      some(
        reading
      ) => "{words.clock(time)} · {words.depth(reading.depth)} · {describe(reading.water, :as_measured)}"
      none => "{words.clock(time)} · not recorded"
    }
  </text>
}

fn describe(water: Water?, kind: TemperatureKind) -> Text {
  measured = water else return "not measured"
  symbol = if kind == :potential { "θ " } else { "" }
  "{symbol}{words.degrees(measured.temperature)} · {words.quantity(measured.salinity)}"
}
