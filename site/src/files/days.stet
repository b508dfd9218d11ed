// Puts each time of day on its day, so that a dive can run past midnight.
import ./cells { Entry }
import ./problems { Problem }
import ./stamps

// Each entry's time, with any time of day put on its day. Each reading follows the one before it.
// A note's row may be pasted anywhere, so it moves no reading, and goes in the dive if it can.
pub fn times_of(entries: [Entry]) -> List<Int> {
  var previous = entries.first()?.stamp.time else return []
  var times = List<Int>(), of_readings = List<Int>()
  for entry in entries {
    if entry.sample is not none {
      if not of_readings.is_empty() and not entry.stamp.has_clear_day(previous) {
        fail Problem.unclear_day(entry.line)
      }

      previous = entry.stamp.near(previous)
      of_readings.push(previous)
    }

    times.push(previous)
  }

  (some(start), some(end)) = (of_readings.min(), of_readings.max()) else return times
  margin = min(stamps.day, end - start) / 2
  for i, entry in entries {
    if entry.sample is not none { continue }
    times[i] = entry.stamp.near(times[i].clamp(start + margin, end - margin))

    // A note that's 12 hours out would otherwise start the clock on the day before the dive.
    if times[i] < start and not entry.stamp.has_clear_day(start) { times[i] += stamps.day }
  }

  times
}
