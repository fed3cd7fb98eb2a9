// What's known of the water at one spot, whether that's at a real well or between two.
import ./length { Depth }

pub type DryLevel =
  | unknown
  | at(Depth)
  | over(Depth)  // beside a well that dries up: deeper than this, but nobody knows by how much
  | dries_up     // at that well itself

pub data Levels { wet: Depth? = none, dry: DryLevel = :unknown }

// The depth, if it's known exactly.
pub fn DryLevel.exact(self) -> Depth? {
  if self is :at(depth) { depth } else { none }
}

pub fn Levels.is_in_order(self) -> Bool {
  if @wet is some(wet) and @dry is :at(dry) | :over(dry) { wet <= dry } else { true }
}
