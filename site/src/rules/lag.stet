// A slow thermometer reads too warm on the way down through cooling water, and too cold on the way
// up. The lag is the delay that brings the two profiles closest together. They're always compared
// as measured, so the choice of temperature can't change it.
import ./dive { Lag, Water, longest_lag }
import ./noise
import ./survey { Survey }

pub const finest_step = 100

// Each search looks between the neighbours of the best lag that the one before it found.
const search_steps = [2000, 500, finest_step]

// Fewer metres than this, measured both ways, can't tell a lag from chance.
const fewest_shared_metres = 20

// The worst lag has to be this many times as bad as the best, or the water has too few features.
const least_contrast = 1.5

pub data Trial { lag: Lag, mismatch: F64 }

pub type Verdict = found(Lag) | too_little_overlap | featureless | out_of_range | lost_in_noise

pub data Estimate { verdict: Verdict, trials: List<Trial> }

// The mean difference between descent and ascent, in ten-thousandths of a degree.
pub fn mismatch(study: Survey, lag: Lag) -> F64? {
  mean_difference(
    study.profile_of(:descent, lag, :as_measured),
    study.profile_of(:ascent, lag, :as_measured),
  )
}

fn mean_difference(down: [Water?], up: [Water?]) -> F64? {
  var total = 0, count = 0
  for metre, water in down {
    (some(one), some(other)) = (water, up[metre]) else continue
    total += (one.temperature - other.temperature).abs()
    count += 1
  }

  if count < fewest_shared_metres { return none }
  F64(total) / F64(count)
}

pub fn estimate(study: Survey) -> Estimate {
  var trials = List<Trial>(), from = 0, to = longest_lag
  for step in search_steps {
    for lag in from..=to by step {
      if trials.any(trial => trial.lag == lag) { continue }
      if mismatch(study, lag) is some(found) { trials.push(Trial { lag, mismatch: found }) }
    }

    trials.sort_by(trial => trial.lag)
    best = trials.min_by(trial => trial.mismatch) else break
    (from, to) = (max(best.lag - step, 0), min(best.lag + step, longest_lag))
  }

  Estimate { verdict: judge(study, trials), trials }
}

fn judge(study: Survey, trials: [Trial]) -> Verdict {
  best = trials.min_by(trial => trial.mismatch) else return :too_little_overlap
  if trials.all(trial => trial.mismatch <= best.mismatch * least_contrast) { return :featureless }
  if trials.all(trial => trial.lag <= best.lag) { return :out_of_range }
  if not noise.is_outweighed(study, best.lag) { return :lost_in_noise }
  :found(best.lag)
}

pub fn Estimate.lag(self) -> Lag? {
  if @verdict is :found(lag) { lag } else { none }
}
