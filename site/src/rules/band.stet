import ./dive { deepest_metre, mm_per_metre }

pub type Metre = Int where 0 <= it <= deepest_metre, "Give a depth from 0 to 12,000 m."

// A range of depths, with both its ends.
pub data Band { top: Metre, bottom: Metre } where top <= bottom

pub fn Band.between(one: Metre, other: Metre) -> Band {
  Band { top: min(one, other), bottom: max(one, other) }
}

pub fn Band.thickness(self) -> Int { @bottom - @top }
pub fn Band.top_mm(self) -> Int { @top * mm_per_metre }
pub fn Band.bottom_mm(self) -> Int { @bottom * mm_per_metre }
pub fn Band.has(self, metre: Int) -> Bool { @top <= metre <= @bottom }
pub fn Band.covers(self, other: Band) -> Bool { @top <= other.top and other.bottom <= @bottom }
pub fn Band.overlaps(self, other: Band) -> Bool { @top <= other.bottom and other.top <= @bottom }
