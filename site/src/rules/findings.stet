// All that the page says about a dive's water, for one choice of settings. The steps are put
// together here, and not in the session, so that the claims reach from the record to what's listed.
import ./band { Band }
import ./by_hand
import ./dive { Lag, Water }
import ./layers { Boundary, Layer, Layers }
import ./mixing { Criteria }
import ./profile
import ./seams { Profiles }
import ./seawater { TemperatureKind }
import ./survey { Source, Survey }
import ./whole_dive

// `from_search` has the layers that the search found. `with_added` has those and the ones that were
// added by hand, and is what the page lists.
pub type Findings {
  pub readonly descent: List<Water?>,
  pub readonly ascent: List<Water?>,
  pub readonly column: List<Water?>,
  pub readonly densities: List<Int?>,
  pub readonly from_search: Layers,
  pub readonly with_added: Layers,
  pub readonly boundaries: List<Boundary>,
  pub readonly disputed_count: Int,
}

pub fn Findings.new(
  study: Survey,
  source: Source,
  lag: Lag,
  kind: TemperatureKind,
  criteria: Criteria,
  added: [Band] = [],
) -> Findings {
  claim result.descent == study.profile_of(:descent, lag, kind)
  claim result.ascent == study.profile_of(:ascent, lag, kind)
  claim result.column.size == survey.metre_count(study.record)
  claim every metre, water in result.column {
    water == study.source_water(source, lag, kind, metre)
  }

  claim every layer in result.from_search.all { layers.is_sound(result.column, criteria, layer) }
  claim by_hand.is_merge_of(result.from_search.all, added, result.column, result.with_added.all)
  claim if added.is_empty() { result.with_added == result.from_search }
  claim layers.are_boundaries_of(result.with_added.all, result.column, criteria, result.boundaries)

  // In a layer's mean each metre counts once, with the water that was there on first passing it.
  claim every layer in result.with_added.all {
    is_plain_mean(layer.mean, first_waters(study, source, lag, kind, layer.depths))
  }

  // The choice of temperature changes neither a metre's density nor which metres are blank.
  claim result.densities.size == result.column.size
  claim every metre, density in result.densities {
    density == study.source_density(source, lag, metre)
      and (density is none) == (result.column[metre] is none)
      and (density is none) == study.is_blank(source, lag, metre)
  }

  // Nothing is said about water that nobody was in.
  claim every metre, water in result.column {
    water is none or survey.was_visited(study.record, metre)
  }

  claim every layer in result.with_added.all { was_all_visited(study, layer.depths) }
  claim every boundary in result.boundaries { was_all_visited(study, boundary.depths) }

  // A layer that was found is listed unless the two ways dispute it, and then it's counted.
  claim if source == :whole_dive {
    (down, up) = (result.descent, result.ascent)
    all = whole_dive.propose(Profiles { whole: result.column, down, up }, criteria)
    result.from_search.all.map(layer => layer.depths)
        == all.filter(depths => not layers.is_disputed(down, up, depths, criteria))
      and result.disputed_count == all.size - result.from_search.all.size
  } else {
    result.from_search.all == layers.find(result.column, criteria).all
      and result.disputed_count == 0
  }

  (descent, ascent) = (study.profile_of(:descent, lag, kind), study.profile_of(:ascent, lag, kind))
  column = study.column(source, lag, kind)
  (from_search, disputed_count) = if source == :whole_dive {
    all = whole_dive.propose(Profiles { whole: column, down: descent, up: ascent }, criteria)
    kept = layers.confirmed(all, descent, ascent, criteria)
    (Layers.at(kept, column, criteria), all.size - kept.size)
  } else {
    (layers.find(column, criteria), 0)
  }

  with_added = by_hand.merge(from_search, added, column)
  prove every layer in with_added.all {
    is_plain_mean(layer.mean, first_waters(study, source, lag, kind, layer.depths))
  } by {
    averages_first_waters(study, source, lag, kind, column, layer)
  }

  boundaries = with_added.boundaries(column, criteria)
  potential = if kind == :potential { column } else { study.column(source, lag, :potential) }
  densities = potential.map(water => some(seawater.density(try water)))
  Findings {
    descent,
    ascent,
    column,
    densities,
    from_search,
    with_added,
    boundaries,
    disputed_count,
  }
}

spec fn first_waters(
  study: Survey,
  source: Source,
  lag: Lag,
  kind: TemperatureKind,
  depths: Band,
) -> [Water?] {
  range_list(depths.top, depths.bottom + 1)
    .map(metre => study.source_water(source, lag, kind, metre))
}

spec fn is_plain_mean(mean: Water, metres: [Water?]) -> Bool {
  profile.is_mean(mean.temperature, metres.sum(water => water?.temperature else 0), metres.size)
    and profile.is_mean(mean.salinity, metres.sum(water => water?.salinity else 0), metres.size)
}

proof fn averages_first_waters(
  study: Survey,
  source: Source,
  lag: Lag,
  kind: TemperatureKind,
  column: [Water?],
  layer: Layer,
) {
  require every metre, water in column { water == study.source_water(source, lag, kind, metre) }
  require by_hand.is_measured(column, layer.depths)
  require profile.average(profile.within(column, layer.depths)) == layer.mean
  claim is_plain_mean(layer.mean, first_waters(study, source, lag, kind, layer.depths))

  metres = column[layer.depths.top..=layer.depths.bottom]
  prove metres.count(water => water is not none) == metres.size
  prove is_plain_mean(layer.mean, metres)
  prove identical(metres, first_waters(study, source, lag, kind, layer.depths))
}

spec fn was_all_visited(study: Survey, depths: Band) -> Bool {
  every metre in depths.top..=depths.bottom { survey.was_visited(study.record, metre) }
}
