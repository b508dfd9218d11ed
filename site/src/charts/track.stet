// The record against time, as the timeline draws it.
import ../rules/dive { Dive, Reading, mm_per_metre }
import ./axis { Axis, Span }
import ./pen { Pen }
import ./traces { Quantity }

pub type Channel = depth | water(Quantity)

pub fn Channel.value(self, reading: Reading) -> F64 {
  match self {
    :depth => in_metres(reading.depth)
    :water(sensor) => sensor.value(reading.water)
  }
}

pub fn in_metres(millimetres: Int) -> F64 { F64(millimetres) / F64(mm_per_metre) }

// The values that are reached during some times, with room round them.
pub fn fit(record: Dive, channel: Channel, times: Span) -> Span {
  first = record.step_at(times.from.to_int_clamped())
  last = record.step_at(times.to.to_int_clamped()) + 1
  values = record.readings[first..=last].map(reading => channel.value(reading))
  narrowest = if channel is :water(sensor) { sensor.narrowest } else { 10.0 }
  (some(least), some(most)) = (values.min(), values.max()) else panic("a step has two readings")
  fitted = Span.around(least, most, 0.07, narrowest)

  // There's no need for much room above the surface.
  if channel == :depth {
    Span { ..fitted, from: max(fitted.from, -0.03 * fitted.size()) }
  } else {
    fitted
  }
}

// The part of a channel from one time to another that's in view. It breaks at each gap, so a
// reading between two gaps is a dot.
pub fn path(record: Dive, channel: Channel, from: Int, to: Int, times: Axis, values: Axis) -> Text {
  start = max(from, times.span.from.floor().to_int_clamped())
  end = min(to, times.span.to.ceil().to_int_clamped())
  if start > end { return "" }

  var line = Pen()
  for at in record.step_at(start)..record.readings.size {
    if at > 0 and record.is_gap(at - 1) { line.lift() }
    reading = record.readings[at]
    time = Int(reading.time).clamp(start, end)

    // The line is cut at `start` and `end`, either of which may be in a gap.
    shown: Reading? = if time == reading.time { reading } else { record.reading_at(time) }
    if shown is some(point) {
      line.draw_to(times.pixel(F64(time)), values.pixel(channel.value(point)))
    }

    if reading.time >= end { break }
  }

  line.finish()
}
