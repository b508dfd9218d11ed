// The submersible's depth over time, as the timeline draws it.
import ../rules/dive { Dive, mm_per_metre }
import ./axis { Axis, Span }
import ./pen { Pen }

pub fn in_metres(millimetres: Int) -> F64 { F64(millimetres) / F64(mm_per_metre) }

// The depths that are reached during some times, with room round them.
pub fn depths_during(record: Dive, times: Span) -> Span {
  first = record.step_at(times.from.to_int_clamped())
  last = record.step_at(times.to.to_int_clamped()) + 1
  depths = record.readings[first..=last].map(reading => in_metres(reading.depth))
  fitted = Span.around(depths.min() else 0.0, depths.max() else 0.0, 0.07, 10.0)
  Span { ..fitted, from: max(fitted.from, -0.03 * fitted.size()) }
}

// The part of the track from one time to another that's in view. It breaks at each gap.
pub fn path(record: Dive, from: Int, to: Int, times: Axis, depths: Axis) -> Text {
  start = max(from, times.span.from.floor().to_int_clamped())
  end = min(to, times.span.to.ceil().to_int_clamped())
  if start > end { return "" }

  var line = Pen()
  for step in record.step_at(start)..=record.step_at(end) {
    if record.is_gap(step) {
      line.lift()
      continue
    }

    for reading in record.readings[step..=step + 1] {
      time = Int(reading.time).clamp(start, end)
      depth = if time == reading.time { reading.depth } else { record.depth_at(time) }
      line.draw_to(times.pixel(F64(time)), depths.pixel(in_metres(depth)))
    }
  }

  line.finish()
}
