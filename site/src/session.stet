// The dive that's open, the settings that the person has chosen, and what follows from them.
import ./rules/dive { Dive, Lag }
import ./rules/findings { Findings }
import ./rules/lag
import ./rules/mixing { Criteria }
import ./rules/survey { Source, Survey }
import ./samples/simulator
import ./samples/sites

pub var study = Survey(simulator.run(sites.first.plan()))

// None stands for the estimate.
var chosen_lag: Lag? = none
pub var is_correcting = true
pub var source = Source.whole_dive
pub var criteria = Criteria {}

pub live estimate = lag.estimate(@study)

// None means that there's no lag to correct, as none was chosen and the dive doesn't show one.
pub live lag_setting: Lag? = if @chosen_lag is none { @estimate.lag() } else { @chosen_lag }
pub live applied_lag = if @is_correcting { @lag_setting else 0 } else { 0 }

live findings = Findings(@study, @source, @applied_lag, :as_measured, @criteria)

pub live descent = @findings.descent
pub live bottom_work = @study.profile_of(:bottom, @applied_lag, :as_measured)
pub live ascent = @findings.ascent
pub live recorded_descent = @study.profile_of(:descent, 0, :as_measured)
pub live recorded_ascent = @study.profile_of(:ascent, 0, :as_measured)
pub live is_shifted = @applied_lag > 0

pub live column = @findings.column
pub live mixed = @findings.mixed
pub live boundaries = @findings.boundaries
pub live disputed_count = @findings.disputed_count

pub fn start(record: Dive) {
  @study = Survey(record)
  set_lag(none)
  @source = :whole_dive
}

pub fn set_lag(chosen: Lag?) {
  @chosen_lag = chosen
  @is_correcting = true
}

pub fn set_correcting(is_on: Bool) { @is_correcting = is_on }
pub fn set_source(chosen: Source) { @source = chosen }
pub fn set_criteria(chosen: Criteria) { @criteria = chosen }
