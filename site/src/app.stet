import icons { Icon }
import ./details { Details }
import ./opening
import ./profile_chart { ProfileChart }
import ./rules/phases { Phase }
import ./samples/sites { Site }
import ./session
import ./timeline { Timeline }
import ./words

view Page() {
  <div class="app dark">
    <header class="masthead">
      <h1><Icon name={icons.waves}/>"Water Column"</h1>
      <DivePicker/>
      <Summary/>
    </header>
    <main>
      <ProfileChart/>
      <Timeline/>
      <Details/>
    </main>
  </div>
}

view DivePicker() {
  <select
    aria-label="Dive"
    value={opening.site}
    on.change={if value is some(site) { opening.open_sample(site) }}
  >
    for site in Site.all {
      <option value={site.name}>"{site.title} (simulated)"</option>
    }
  </select>
}

view Summary() {
  <dl class="summary">
    <div><dt>"Deepest"</dt><dd>{words.depth(session.study.record.greatest_depth())}</dd></div>
    for phase in Phase.all {
      (from, to) = session.study.times_of(phase)
      <div class={phase.name}>
        <dt class="keyed">{phase.label}</dt>
        <dd>
          if from == to { "none" } else { {words.duration(to - from)} }
        </dd>
      </div>
    }
    <div>
      <dt>"Estimated lag"</dt>
      <dd>
        if session.estimate.lag() is some(lag) { {words.seconds(lag)} } else { "unknown" }
      </dd>
    </div>
  </dl>
}
