// Looks for layers in the whole dive, where either way may have missed some of the water. Nothing
// here is proved: layers.stet checks each one that's proposed. See layer_search.stet for the parts.
import ./band { Band }
import ./dive { Water }
import ./layer_search
import ./layers
import ./mixing { Criteria }
import ./profile
import ./seams { Profiles }
import ./surroundings

// The possible layers come back in order of depth. Their shape is judged without the seams, and
// their spread with them, so each one is sound unless the two ways dispute it.
pub fn propose(profiles: Profiles, criteria: Criteria) -> List<Band> {
  (down, up) = (profiles.down, profiles.up)
  seamless = seams.close(profiles, criteria)
  found = layer_search.propose(seamless, criteria)
  found.flat_map(depths => {
    verdict = layers.compare(down, up, depths, criteria)
    room = if verdict == :agreed {
      with_ends(depths, found, profiles, seamless, criteria)
    } else {
      depths
    }

    parts = layer_search.mixed_parts(profiles.whole, seamless, room, criteria)

    // Seams don't make several disputes out of one, or a layer out of the part that one way missed.
    is_one_dispute = verdict == :disputed
      and parts.all(part => layers.compare(down, up, part, criteria) != :agreed)
    if is_one_dispute { [depths] } else { parts }
  })
}

// Two ways that read apart can pass for a slight lag, and correcting it blurs a layer's last metre.
// Their mean halves the blur, but one way alone has all of it. So such a metre is tried too, unless
// it's next to another layer.
fn with_ends(
  depths: Band,
  found: [Band],
  profiles: Profiles,
  seamless: [Water?],
  criteria: Criteria,
) -> Band {
  mean = profile.average(profile.within(seamless, depths)) else panic("a layer has no blank metre")
  ends = [(Int(depths.top), -1), (Int(depths.bottom), 1)].map(((end, direction)) => {
    next = end + direction
    is_blurred = surroundings.is_alike(seamless, next, mean, criteria)
      and (profiles.down[next] is none) != (profiles.up[next] is none)
    is_free = not found.any(other => other.has(next + direction))
    if is_blurred and is_free { next } else { end }
  })

  Band { top: ends[0], bottom: ends[1] }
}
