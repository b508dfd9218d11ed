// Finds room in the temperature's panel for a layer's label, clear of every trace.
import ./axis { Axis, Span }
import ./traces { Quantity, Traces }

// In pixels. Text is left out of a strip that's lower than a label.
pub const label_height = 15.0
pub const left_inset = 10.0
pub const right_inset = 4.0
const clearance = 4.0
const letter_width = 7.5

pub data Label { text: Text, is_on_left: Bool }

// The first wording that fits, on whichever side of the traces has more room at height `y`.
pub fn place(wordings: [Text], drawn: Traces, temperatures: Axis, depths: Axis, y: F64) -> Label? {
  behind = Span {
    from: depths.value(y - label_height / 2.0),
    to: depths.value(y + label_height / 2.0),
  }

  pixels = drawn.within(behind)
    .filter_map(water => some(temperatures.pixel(Quantity.temperature.value(try water))))
  (some(leftmost), some(rightmost)) = (pixels.min(), pixels.max()) else panic("a layer has water")
  on_left = leftmost - temperatures.start - left_inset
  on_right = temperatures.end() - right_inset - rightmost
  text = try wordings.first_where(it => width_of(it) + clearance <= max(on_left, on_right))
  Label { text, is_on_left: on_left > on_right }
}

fn width_of(text: Str) -> F64 {
  var width = 0.0
  for letter in text.chars {
    width += if letter is ' ' | '·' | ',' { letter_width / 2.0 } else { letter_width }
  }

  width
}
