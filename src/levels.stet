// What's known of the water at one spot, whether that's at a real well or between two.
import ./length { max_depth }

// Centimetres down to the water. Under a hill between a pair, it can be deeper than any record: the
// ground can be at the greatest height, and the water at the greatest depth below the least.
pub type Level = Int where 0 <= it <= 3 * max_depth

pub type DryLevel =
  | unknown
  | at(Level)
  | over(Level)  // in a gap: deeper than this, but nobody knows by how much
  | dries_up     // at a well

pub data Levels { wet: Level? = none, dry: DryLevel = :unknown }

// The depth, if it's known exactly.
pub fn DryLevel.exact(self) -> Level? {
  if self is :at(depth) { depth } else { none }
}

// The depth, or else the figure that it's over.
pub fn DryLevel.least(self) -> Level? {
  if self is :at(depth) | :over(depth) { depth } else { none }
}

// What `least` means, for claims. It's kept apart so that one slip can't change both.
pub spec fn DryLevel.figure(self) -> Level? {
  match self {
    :at(depth) | :over(depth) => depth
    :unknown | :dries_up => none
  }
}

pub fn Levels.is_in_order(self) -> Bool {
  if @wet is some(wet) and @dry is :at(dry) | :over(dry) { wet <= dry } else { true }
}
