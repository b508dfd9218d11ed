// What a mouse, a finger and the keys do in the profile.
import extra/gestures { Motion }
import ./charts/axis { Axis }
import ./probe
import ./rules/band { Band, Metre }
import ./rules/dive { deepest_metre }
import ./selection
import ./viewport

// A press this many pixels from an edge of the band takes hold of that edge.
const edge_reach = 7.0

pub table Tool | label: Str | hint: Str {
  select       | "Select"   | "Drag to select a band, or click a layer. Scroll or pinch to zoom."
  move         | "Move"     | "Drag to move up and down. Scroll or pinch to zoom."
}

// A selection that's being dragged out from `anchor`, and what to go back to if it's interrupted.
type Drag = idle | moving | selecting(anchor: Metre, before: Band?) | canceled

pub helper profile_pointer(depths: Axis, tool: Tool) {
  var pointers = gestures.Pointers.new()
  var drag = Drag.idle

  pub fn press(event: PointerEvent) {
    if event.button != 0 { return }
    @pointers.press(event)
    restore_selection()
    is_moving = tool == :move or event.shift or @pointers.count() > 1
    @drag = if is_moving { :moving } else { :selecting(anchor_for(event.y), selection.depths) }
  }

  pub fn move(event: PointerEvent) {
    probe.point(:metre(metre_at(event.y)))
    motion = @pointers.move(event) else return
    match @drag {
      :moving => follow(motion)
      :selecting(anchor, _) => selection.select(Band.between(anchor, metre_at(event.y)))
      :idle | :canceled => {}
    }
  }

  pub fn lift(event: PointerEvent) {
    if @pointers.lift(event) and @drag != :canceled {
      selection.select_feature_at(metre_at(event.y))
    }

    if @pointers.count() == 0 { @drag = :idle }
  }

  pub fn cancel(event: PointerEvent) {
    @pointers.cancel(event)
    restore_selection()
    @drag = :idle
  }

  pub fn press_key(event: KeyEvent) {
    if event.key == "Escape" { return escape() }
    motion = gestures.key(event, depths.length, depths.start + depths.end()) else return
    event.prevent_default()
    follow(motion)
  }

  pub fn follow(motion: Motion) {
    viewport.show_depths(
      depths.following(motion.y, motion.dy, motion.scale, viewport.fewest_metres)
    )
  }

  // Escape gives up a drag, or else clears the selection.
  fn escape() {
    if @drag == :idle { return selection.select(none) }
    restore_selection()
    @drag = :canceled
  }

  fn restore_selection() {
    if @drag is :selecting(_, before) { selection.select(before) }
  }

  // Dragging one edge of the band leaves the other where it is.
  fn anchor_for(y: F64) -> Metre {
    chosen = selection.depths else return metre_at(y)
    to_top = (depths.pixel(F64(chosen.top)) - y).abs()
    to_bottom = (depths.pixel(F64(chosen.bottom)) - y).abs()
    if min(to_top, to_bottom) > edge_reach { return metre_at(y) }
    if to_top < to_bottom { chosen.bottom } else { chosen.top }
  }

  fn metre_at(y: F64) -> Metre {
    depths.value(y.clamp(depths.start, depths.end())).round().to_int_clamped(0, deepest_metre)
  }
}
