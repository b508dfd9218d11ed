// The record against time, as the timeline draws it.
import ../rules/dive { Dive, Reading, mm_per_metre }
import ./axis { Axis, Span }
import ./pen { Pen }
import ./traces { Sensor }

pub type Channel = depth | water(Sensor)

pub fn Channel.value(self, reading: Reading) -> F64 {
  match self {
    :depth => in_metres(reading.depth)
    :water(sensor) => sensor.value(reading.water)
  }
}

pub fn in_metres(millimetres: Int) -> F64 { F64(millimetres) / F64(mm_per_metre) }

// The values that are reached during some times, with room round them.
pub fn fit(record: Dive, channel: Channel, times: Span) -> Span {
  first = record.step_at(times.from.to_int_clamped())
  last = record.step_at(times.to.to_int_clamped()) + 1
  values = record.readings[first..=last].map(reading => channel.value(reading))
  narrowest = if channel is :water(sensor) { sensor.narrowest } else { 10.0 }
  fitted = Span.around(values.min() else 0.0, values.max() else 0.0, 0.07, narrowest)

  // There's no need for much room above the surface.
  if channel == :depth {
    Span { ..fitted, from: max(fitted.from, -0.03 * fitted.size()) }
  } else {
    fitted
  }
}

// The part of a channel from one time to another that's in view. It breaks at each gap.
pub fn path(record: Dive, channel: Channel, from: Int, to: Int, times: Axis, values: Axis) -> Text {
  start = max(from, times.span.from.floor().to_int_clamped())
  end = min(to, times.span.to.ceil().to_int_clamped())
  if start > end { return "" }

  var line = Pen()
  for step in record.step_at(start)..=record.step_at(end) {
    if record.is_gap(step) {
      line.lift()
      continue
    }

    for reading in record.readings[step..=step + 1] {
      time = Int(reading.time).clamp(start, end)
      shown = if time == reading.time { reading } else { record.reading_at(time) else continue }
      line.draw_to(times.pixel(F64(time)), values.pixel(channel.value(shown)))
    }
  }

  line.finish()
}
