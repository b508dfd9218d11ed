// What the page says about layers that are added by hand.
import ../rules/band { Band }
import ../rules/by_hand { Obstacle }
import ../session
import ../words

// The answer to "Add as layer". It follows the settings, for as long as the band is selected.
pub view Outcome(depths: Band) {
  if session.listed.all.find_where(layer => layer.depths == depths) is some(at) {
    is_by_hand = session.listed.all[at].is_by_hand
    <p>
      "{words.depths(depths)} is Layer {at + 1}, "
      if is_by_hand { "added by hand." } else { "which the search found." }
    </p>
  } else if session.obstacle(depths) is some(obstacle) {
    <p class="warning">"{words.depths(depths)} can’t be a layer, as {reason(obstacle)}."</p>
  }
}

// Her layers that the settings leave no room for.
pub view SetAside() {
  for (depths, obstacle) in session.set_aside key depths {
    <p class="warning set-aside">
      "Your layer at {words.depths(depths)} is set aside for now, as {reason(obstacle)}. "
      <RemoveButton name="your layer at {words.depths(depths)}" depths={depths}/>
    </p>
  }
}

pub view RemoveButton(name: Str, depths: Band) {
  <button class="link" aria-label="Remove {name}" on.click={session.remove_layer(depths)}>
    "Remove"
  </button>
}

fn reason(obstacle: Obstacle) -> Text {
  match obstacle {
    :single_depth => "it’s a single depth"
    :blank => "it has water that wasn’t measured"
    :overlap(at) => "it overlaps Layer {at + 1} at {words.depths(session.listed.all[at].depths)}"
  }
}
