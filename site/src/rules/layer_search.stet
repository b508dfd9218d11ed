// Looks for well-mixed layers. Nothing here is proved: layers.stet checks each one that's proposed.
import ./band { Band }
import ./dive { Water }
import ./mixing { Criteria, Spread }
import ./profile

// The means of a layer's three thirds may differ by this share of what the criteria allow. Those of
// a steady slope differ by two thirds of it.
const steepest_trend_percent = 25

// Where two candidates overlap, the thicker one keeps the water. They come back in order of depth.
pub fn propose(column: [Water?], criteria: Criteria) -> List<Band> {
  candidates = longest_runs(column, criteria).filter(run => {
    run.thickness() >= criteria.thinnest and is_level(profile.within(column, run), criteria)
  })

  var is_taken = List.filled(column.size, false), chosen = List<Band>()
  for run in candidates.sorted_by(run => -run.thickness()) {
    var top: Int = run.top, bottom: Int = run.bottom
    while top <= bottom and is_taken[top] { top += 1 }
    while top <= bottom and is_taken[bottom] { bottom -= 1 }

    // What's left of a run that was mostly taken is the fringe of that layer, and not another.
    if bottom - top < max(criteria.thinnest, run.thickness() / 2) { continue }
    is_taken[top..=bottom].fill(true)
    chosen.push(Band { top, bottom })
  }

  chosen.sorted_by(run => run.top)
}

// Every run of metres that meets the criteria and can't be made longer at either end.
fn longest_runs(column: [Water?], criteria: Criteria) -> List<Band> {
  var runs = List<Band>(), next = 0
  while next < column.size {
    if column[next] is some(water) {
      var spread = Spread.of(water)
      top = extend(column, next, -1, edit spread, criteria)
      bottom = extend(column, next, 1, edit spread, criteria)
      runs.push(Band { top, bottom })
      next = bottom
    }

    next += 1
  }

  runs
}

// Goes up or down from a metre while the water still meets the criteria, and gives the last metre.
fn extend(
  column: [Water?],
  from: Int,
  direction: Int,
  edit spread: Spread,
  criteria: Criteria,
) -> Int {
  var end = from
  while 0 <= end + direction < column.size {
    water = column[end + direction] else break
    wider = spread.including(water)
    if not wider.meets(criteria) { break }
    spread = wider
    end += direction
  }

  end
}

// A short enough piece of any slope meets the criteria, so a layer must also have no trend.
fn is_level(metres: [Water?], criteria: Criteria) -> Bool {
  third = metres.size / 3
  parts = [metres[..third], metres[third..metres.size - third], metres[metres.size - third..]]
  means = parts.filter_map(part => profile.average(part))
  var spread = Spread.of(means[0])
  for mean in means { spread = spread.including(mean) }
  spread.meets(Criteria {
    temperature: criteria.temperature * steepest_trend_percent / 100,
    salinity: criteria.salinity * steepest_trend_percent / 100,
  })
}
