// The dive that's open, the settings that the person has chosen, and what follows from them.
import ./rules/dive { Dive }
import ./rules/lag
import ./rules/survey { Survey }
import ./samples/simulator
import ./samples/sites { Site }

pub var site: Site? = Site.japan_trench
pub var study = Survey(simulator.run(Site.japan_trench.plan()))

pub live estimate = lag.estimate(@study)

pub fn open_sample(chosen: Site) {
  open(simulator.run(chosen.plan()))
  @site = chosen
}

fn open(record: Dive) { @study = Survey(record) }
