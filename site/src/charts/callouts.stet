// Finds room on the timeline to write out some of the crew's notes.
import ../rules/dive { Note }
import ./axis { Axis }

const lane_count = 3
const widest = 250.0
const spacing = 12.0

// The text runs from `left` to `right`, and one of those is at its note's time.
pub data Callout { time: Int, text: Text, lane: Int, left: F64, right: F64 }

// A note that fits in no lane is left out. It still has its marker.
pub fn place(notes: [Note], times: Axis) -> List<Callout> {
  var placed = List<Callout>()
  for note in notes {
    if not times.span.has(F64(note.time)) { continue }
    (text, width) = shorten(note.text, min(widest, times.length / 2.0))
    pixel = times.pixel(F64(note.time))
    left = if pixel + width <= times.end() { pixel } else { pixel - width }
    right = left + width
    for lane in 0..lane_count {
      if placed.any(
        it => it.lane == lane and it.left < right + spacing and left < it.right + spacing
      ) {
        continue
      }

      placed.push(Callout { time: note.time, text, lane, left, right })
      break
    }
  }

  placed
}

// Gives the text that fits, and roughly its width. Japanese characters are twice as wide.
fn shorten(text: Str, room: F64) -> (Text, F64) {
  var kept = "", width = 12.0
  for letter in text.chars {
    width += if "{letter}".size > 2 { 11.0 } else { 5.5 }
    if width > room { return ("{kept.trim()}…", room) }
    kept.push_char(letter)
  }

  (kept, width)
}

test "callouts take the first free lane, and turn back from the right edge" {
  times = Axis { span: axis.Span { from: 0.0, to: 600.0 }, start: 0.0, length: 600.0 }
  notes = [10, 11, 12, 13, 200, 590, 700].map(time => Note { time, text: "Jelly!" })
  expect place(notes, times).map(it => (it.lane, it.left))
    == [(0, 10.0), (1, 11.0), (2, 12.0), (0, 200.0), (0, 545.0)]
  expect shorten("A siphonophore", 40.0).0 == "A sip…"
}
