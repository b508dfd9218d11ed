// Opens a dive, and clears away what belonged to the last one.
import ./rules/dive { Dive }
import ./rules/seawater { TemperatureKind }
import ./samples/simulator
import ./samples/sites { Site }
import ./selection
import ./session
import ./viewport

// The simulated dive that's open, or none while it's the person's own.
pub var site: Site? = sites.first

// The person's latest dive, which stays in the list while they look at the simulated ones.
pub var own: (Text, Dive)? = none

pub fn open_own(title: Str, record: Dive) {
  @own = (title, record)
  pick(none)
}

pub fn pick(chosen: Site?) {
  @site = chosen
  if chosen is some(sample) {
    open_sample(sample)
  } else if @own is some((_, record)) {
    open(record, :as_measured)
  }
}

fn open_sample(chosen: Site) {
  open(simulator.run(chosen.plan()), :potential)
  (shown, selected) = chosen.first_look()
  viewport.show_depths(viewport.span_of(shown))
  selection.select(selected)
}

fn open(record: Dive, kind: TemperatureKind) {
  session.start(record, kind)
  viewport.show_everything()
  selection.select(none)
}
