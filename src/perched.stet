// The water between a pair. A short well may tap water that's perched far above what the full wells
// reach, so each season's level is the deeper of the neighbors' and the full wells'.
import ./length { Depth }
import ./levels { DryLevel, Level, Levels }
import ./parts { Spot }
import ./well { Well }

// `near` is what the two neighbors give, and `left` and `right` are the full wells.
pub fn deeper_water(near: Levels, left: Well, right: Well, spot: Spot) -> Levels {
  Levels {
    wet: deeper_level(near.wet, left.water.wet, right.water.wet, spot),
    dry: deeper_dry_level(near.dry, left, right, spot),
  }
}

// If either figure is only a bound, the water could be below both, so the deeper is a bound too.
fn deeper_dry_level(near: DryLevel, left: Well, right: Well, spot: Spot) -> DryLevel {
  (:at(least) | :over(least)) = near else return :unknown
  depth =
    deeper_level(least, left.least_dry_level(), right.least_dry_level(), spot) else return :unknown
  is_bound = near is :over(_) or left.water.dries_up or right.water.dries_up
  if is_bound { :over(depth) } else { :at(depth) }
}

// The full wells' water keeps its height, so in a valley its depth can be negative.
fn deeper_level(near: Level?, left: Depth?, right: Depth?, spot: Spot) -> Level? {
  height = spot.way.rounded_down(spot.left - try left, spot.right - try right)
  max(try near, spot.ground - height)
}
