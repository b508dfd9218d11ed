// Finds the readings whose depth can't be true. A glitch of the depth gauge would otherwise be
// taken for a visit to every depth on the way there, and give them all one reading's water.
import ../rules/dive { Reading, mm_per_metre }

// In metres a second, which is the same as millimetres a millisecond.
const impossible_speed = 10

// A gauge that's read many times a second may flicker by this much from one reading to the next.
const widest_flicker = 2 * mm_per_metre

// More readings than this are taken to be the track itself.
const longest_glitch = 20

// Says for each reading whether it's part of a glitch.
pub fn find(readings: [Reading]) -> List<Bool> {
  var sound = List<Size>(), at: Size = 0
  while at < readings.size {
    if sound.last() is some(last) { at += length_after(readings[last], readings[at..]) }
    sound.push(at)
    at += 1
  }

  track = sound.map(position => readings[position])
  var is_glitch = List.filled(readings.size, true)
  for position in sound[length_at_start(track)..sound.size - length_at_start(track.reversed())] {
    is_glitch[position] = false
  }

  is_glitch
}

// How many readings leap away from a sound one, before the depth leaps back.
fn length_after(sound: Reading, rest: [Reading]) -> Size {
  if not is_leap(sound, rest[0]) { return 0 }
  for length in 1..min(rest.size, longest_glitch + 1) {
    (last, next) = (rest[length - 1], rest[length])
    if not is_leap(last, next) or is_leap(sound, next) { continue }

    // Two leaps the same way are a clock that stuttered, and the readings between them are sound.
    is_reversed = (next.depth > last.depth) != (rest[0].depth > sound.depth)
    if is_reversed or distance(sound, next) < distance(sound, last) { return length }
  }

  0
}

// At an end there's only one leap, so the glitch is told from the track by being much shorter.
fn length_at_start(readings: [Reading]) -> Size {
  length = count_before_leap(readings)
  if length <= longest_glitch and count_before_leap(readings[length..]) > 2 * length {
    length
  } else {
    0
  }
}

fn count_before_leap(readings: [Reading]) -> Size {
  for at in 1..readings.size {
    if is_leap(readings[at - 1], readings[at]) { return at }
  }

  readings.size
}

fn is_leap(one: Reading, other: Reading) -> Bool {
  distance(one, other) > max(widest_flicker, impossible_speed * (other.time - one.time).abs())
}

fn distance(one: Reading, other: Reading) -> Int { (other.depth - one.depth).abs() }
