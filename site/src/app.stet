import icons { Icon }
import widgets/tooltips
import ./details { Details }
import ./downloads { Downloads }
import ./help { Help }
import ./open_dialog { OpenDialog }
import ./opening
import ./profile_chart { ProfileChart }
import ./rules/phases { Phase }
import ./samples/sites { Site }
import ./session
import ./timeline { Timeline }
import ./words

view Page() {
  <div class="app dark">
    <header class="masthead">
      <h1><Icon name={icons.waves}/>"Water Column"</h1>
      <DivePicker/>
      <Downloads/>
      <Help/>
      <Summary/>
    </header>
    <main>
      <ProfileChart/>
      <Timeline/>
      <Details/>
    </main>
    <tooltips.Tooltips delay={100ms}/>
  </div>
}

view DivePicker() {
  var is_opening = false

  <select aria-label="Dive" value={opening.site} on.change={opening.pick(value)}>
    for site in Site.all {
      <option value={site.name}>"{site.title} (simulated)"</option>
    }
    if opening.own is some((title, _)) { <option value="">{title}</option> }
  </select>
  <button on.click={@is_opening = true}><Icon name={icons.clipboard_paste}/>"Paste a dive"</button>
  if @is_opening { <OpenDialog on.close={@is_opening = false}/> }
}

view Summary() {
  <dl class="summary">
    <div><dt>"Deepest"</dt><dd>{words.depth(session.study.record.greatest_depth())}</dd></div>
    for phase in Phase.all {
      (from, to) = session.study.times_of(phase)
      <div class={phase.name}>
        <dt class="keyed">{phase.label}</dt>
        <dd>
          if from == to { "none" } else { {words.duration(to - from)} }
        </dd>
      </div>
    }
    <div>
      <dt>"Sensor lag"</dt>
      <dd>
        if session.estimate.lag() is some(lag) { {words.seconds(lag)} } else { "unknown" }
      </dd>
    </div>
  </dl>
}
