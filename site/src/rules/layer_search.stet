// Looks for well-mixed layers in one profile. Nothing in the search is proved: layers.stet checks
// each layer that's proposed. The search has these parts, and none uses one that's above it.
//
// - whole_dive.stet searches the mean of descent and ascent. It has the seams closed, calls
//   `propose`, and then cuts each layer to fit the spreads with its seams back. A search of one way
//   alone starts at `propose`.
// - seams.stet takes out the false steps at the ends of a stretch that one way missed.
// - This file finds two kinds of run, and shares out the water among them. One kind is as long as
//   the spreads allow, and the other is as long as a little noise allows.
// - slopes.stet judges the first kind. It rejects a run with a trend, and cuts off any slope that
//   carries on beyond one.
// - level_water.stet judges the second kind. It keeps a run that's level and set off.
// - surroundings.stet and series.stet have the measurements that those are made from.
import ./band { Band }
import ./dive { Water }
import ./level_water
import ./mixing { Criteria, Spread }
import ./profile
import ./series { median }
import ./slopes

// The layers come back in order of depth.
pub fn propose(column: [Water?], criteria: Criteria) -> List<Band> {
  level = level_stretches(column, criteria)
  runs = longest_runs(column, criteria)
    .filter(run => is_layer(column, run, criteria))
    .filter_map(run => slopes.level_part(column, run, criteria))

  // A well-mixed run may have level water inside it, but gives way if it has just a part of any.
  whole = runs.filter(run => level.all(stretch => run.covers(stretch) or not run.overlaps(stretch)))
  ranked = thickest_first(whole) + level + thickest_first(runs)
  share_out(column.size, ranked, run => is_layer(column, run, criteria))
}

// A layer of the seamless profile may be outside the spreads once its seams are back. These are its
// parts that aren't, in order of depth. Its edges give way before its level water does.
pub fn mixed_parts(
  column: [Water?],
  seamless: [Water?],
  layer: Band,
  criteria: Criteria,
) -> List<Band> {
  metres = profile.within(seamless, layer).filter_map(it => it)
  temperature = median(metres.map(it => Int(it.temperature)))
  salinity = median(metres.map(it => Int(it.salinity)))
  nearness = metres.map(it => {
    1.0 / F64(1 + (it.temperature - temperature).abs() + (it.salinity - salinity).abs())
  })

  runs = longest_runs(profile.within(column, layer), criteria)
  ranked = runs.sorted_by(run => -nearness[run.top..=run.bottom].sum())

  // What the best part leaves may be just an edge, so it has to be a layer by itself.
  parts = share_out(metres.size, ranked, run => {
    (run == ranked[0] and run.thickness() >= criteria.thinnest)
      or is_layer(profile.within(seamless, layer), run, criteria)
  })

  parts.map(part => Band { top: layer.top + part.top, bottom: layer.top + part.bottom })
}

// A run that takes in a rounded edge may have a trend, so level water is also looked for by itself.
fn level_stretches(column: [Water?], criteria: Criteria) -> List<Band> {
  runs = level_water.noise_percents.flat_map(noise => {
    longest_runs(column, criteria.share(noise)).filter(run => {
      run.thickness() >= criteria.thinnest and level_water.stands_out(column, run, noise, criteria)
    })
  })

  // Noise cuts one stretch short in several ways, so runs that overlap are first tried as one.
  var joined = List<Band>()
  for run in runs.sorted_by(run => run.top) {
    if edit joined.last() is some(last) and last.overlaps(run) {
      last = Band { top: last.top, bottom: max(last.bottom, run.bottom) }
    } else {
      joined.push(run)
    }
  }

  share_out(column.size, joined + thickest_first(runs), run => is_layer(column, run, criteria))
}

fn thickest_first(runs: [Band]) -> List<Band> { runs.sorted_by(run => -run.thickness()) }

// Gives each run in turn the water that's still free, if that makes a layer. The layers come back
// in order of depth.
fn share_out(metre_count: Int, runs: [Band], makes_layer: fn(Band) -> Bool) -> List<Band> {
  var is_taken = List.filled(metre_count, false), chosen = List<Band>()
  for run in runs {
    var top: Int = run.top, bottom: Int = run.bottom
    while top <= bottom and is_taken[top] { top += 1 }
    while top <= bottom and is_taken[bottom] { bottom -= 1 }

    // What's left of a run that was mostly taken is the fringe of that layer, and not another.
    if bottom - top < run.thickness() / 2 or is_taken[top..=bottom].has(true) { continue }
    rest = Band { top, bottom }
    if not makes_layer(rest) { continue }
    is_taken[top..=bottom].fill(true)
    chosen.push(rest)
  }

  chosen.sorted_by(run => run.top)
}

// Every run of metres that meets the criteria and can't be made longer at either end.
fn longest_runs(column: [Water?], criteria: Criteria) -> List<Band> {
  var runs = List<Band>(), next = 0
  while next < column.size {
    if column[next] is some(water) {
      var spread = Spread.of(water)
      top = extend(column, next, -1, edit spread, criteria)
      bottom = extend(column, next, 1, edit spread, criteria)
      runs.push(Band { top, bottom })
      next = bottom
    }

    next += 1
  }

  runs
}

// Goes up or down from a metre while the water still meets the criteria, and gives the last metre.
fn extend(
  column: [Water?],
  from: Int,
  direction: Int,
  edit spread: Spread,
  criteria: Criteria,
) -> Int {
  var end = from
  while 0 <= end + direction < column.size {
    water = column[end + direction] else break
    wider = spread.including(water)
    if not wider.meets(criteria) { break }
    spread = wider
    end += direction
  }

  end
}

fn is_layer(column: [Water?], run: Band, criteria: Criteria) -> Bool {
  metres = profile.within(column, run)
  run.thickness() >= criteria.thinnest
    and slopes.has_no_trend(metres, criteria)
    and mixing.is_mixed(metres, criteria)
}
