// Opens a dive, and clears away what belonged to the last one.
import ./rules/dive { Dive }
import ./samples/simulator
import ./samples/sites { Site }
import ./selection
import ./session
import ./viewport

pub var site: Site? = sites.first

pub fn open_sample(chosen: Site) {
  open(simulator.run(chosen.plan()))
  @site = chosen
  (shown, selected) = chosen.first_look()
  viewport.show_depths(viewport.span_of(shown))
  selection.select(selected)
}

fn open(record: Dive) {
  session.start(record)
  viewport.show_everything()
  selection.select(none)
}
