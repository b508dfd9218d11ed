// The dive that's open, the settings that the person has chosen, and what follows from them.
import ./charts/traces { Traces }
import ./rules/band { Band }
import ./rules/by_hand { Obstacle }
import ./rules/dive { Dive, Lag }
import ./rules/findings { Findings }
import ./rules/lag
import ./rules/mixing { Criteria }
import ./rules/seawater { TemperatureKind }
import ./rules/survey { Source, Survey }
import ./samples/simulator
import ./samples/sites

pub var study = Survey(simulator.run(sites.first.plan()))

// None stands for the estimate.
var chosen_lag: Lag? = none
pub var is_correcting = true
pub var source = Source.whole_dive
pub var temperature_kind = TemperatureKind.potential
pub var criteria = Criteria {}

// The bands that were added as layers, from the earliest on. A setting may leave no room for one.
var added: List<Band> = []

pub live estimate = lag.estimate(@study)

// None means that there's no lag to correct, as none was chosen and the dive doesn't show one.
pub live lag_setting: Lag? = if @chosen_lag is none { @estimate.lag() } else { @chosen_lag }
pub live applied_lag = if @is_correcting { @lag_setting else 0 } else { 0 }

live findings = Findings(@study, @source, @applied_lag, @temperature_kind, @criteria, added: @added)

live uncorrected_descent = @study.profile_of(:descent, 0, @temperature_kind)
live uncorrected_ascent = @study.profile_of(:ascent, 0, @temperature_kind)

pub live drawn = Traces {
  descent: @findings.descent,
  bottom_work: @study.profile_of(:bottom, @applied_lag, @temperature_kind),
  ascent: @findings.ascent,
  uncorrected_descent: @uncorrected_descent,
  uncorrected_ascent: @uncorrected_ascent,
}

// Density is drawn from these, whichever temperature is chosen.
pub live drawn_potential = if @temperature_kind == :potential { @drawn } else { @drawn.potential() }
pub live is_shifted = @applied_lag > 0

pub live column = @findings.column
pub live densities = @findings.densities
pub live listed = @findings.with_added
pub live boundaries = @findings.boundaries
pub live disputed_count = @findings.disputed_count
pub live set_aside = by_hand.set_aside(@listed, @added, @column)

// How many layers potential temperature would add to those that are listed.
pub live hidden_count = match @temperature_kind {
  :as_measured =>
    @listed.count_new(Findings(@study, @source, @applied_lag, :potential, @criteria).from_search)
  :potential => 0
}

pub fn start(record: Dive, kind: TemperatureKind) {
  @study = Survey(record)
  set_lag(none)
  @source = :whole_dive
  @temperature_kind = kind
  @added = []
}

pub fn obstacle(depths: Band) -> Obstacle? { by_hand.obstacle(@listed, @column, depths) }

pub fn add_layer(depths: Band) {
  if obstacle(depths) is none { @added.push(depths) }
}

pub fn remove_layer(depths: Band) { @added.retain(other => other != depths) }

pub fn set_lag(chosen: Lag?) {
  @chosen_lag = chosen
  @is_correcting = true
}

pub fn set_correcting(is_on: Bool) { @is_correcting = is_on }
pub fn set_source(chosen: Source) { @source = chosen }
pub fn set_temperature_kind(chosen: TemperatureKind) { @temperature_kind = chosen }
pub fn set_criteria(chosen: Criteria) { @criteria = chosen }
