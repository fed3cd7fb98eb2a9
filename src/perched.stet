// The water between a pair. A short well may tap water that's perched far above what the full wells
// reach, so each season's level is the deeper of the neighbors' and the full wells'.
import ./length { Depth }
import ./levels { DryLevel, Level, Levels }
import ./parts { Spot }
import ./well { Well }

// The depth is at or below the straight line between the heights of the full wells' levels.
pub spec fn reaches_line(depth: Int, left: Int, right: Int, spot: Spot) -> Bool {
  (spot.ground - depth) * spot.way.whole <= spot.way.line(spot.left - left, spot.right - right)
}

// The level is the first centimetre that reaches both `near` and that line. It's unknown if any of
// the three levels is.
spec fn is_deeper_level(
  level: Level?,
  near: Level?,
  left: Depth?,
  right: Depth?,
  spot: Spot,
) -> Bool {
  (some(least), some(from), some(to)) = (near, left, right) else return level is none
  level is some(depth)
    and depth >= least
    and reaches_line(depth, from, to, spot)
    and (depth == least or not reaches_line(depth - 1, from, to, spot))
}

// A full well that dries up has its bottom stand in for its level, as a neighbor does.
pub spec fn is_deeper_water(
  water: Levels,
  near: Levels,
  left: Well,
  right: Well,
  spot: Spot,
) -> Bool {
  from = if left.water.dries_up { left.layers.last()?.bottom } else { left.water.dry }
  to = if right.water.dries_up { right.layers.last()?.bottom } else { right.water.dry }
  least: Level? = if near.dry is :at(depth) | :over(depth) { depth } else { none }
  is_bound = near.dry is :over(_) or left.water.dries_up or right.water.dries_up
  is_deeper_level(water.wet, near.wet, left.water.wet, right.water.wet, spot) and match water.dry {
    :unknown => is_deeper_level(none, least, from, to, spot)
    :at(depth) => is_deeper_level(depth, least, from, to, spot) and not is_bound
    :over(depth) => is_deeper_level(depth, least, from, to, spot) and is_bound
    :dries_up => false
  }
}

// `near` is what the two neighbors give, and `left` and `right` are the full wells.
pub fn deeper_water(near: Levels, left: Well, right: Well, spot: Spot) -> Levels {
  claim is_deeper_water(result, near, left, right, spot)
  claim if near.is_in_order() { result.is_in_order() }

  Levels {
    wet: deeper_level(near.wet, left.water.wet, right.water.wet, spot),
    dry: deeper_dry_level(near.dry, left, right, spot),
  }
}

// If either figure is only a bound, the water could be below both, so the deeper is a bound too.
fn deeper_dry_level(near: DryLevel, left: Well, right: Well, spot: Spot) -> DryLevel {
  (:at(least) | :over(least)) = near else return :unknown
  depth =
    deeper_level(least, left.least_dry_level(), right.least_dry_level(), spot) else return :unknown
  is_bound = near is :over(_) or left.water.dries_up or right.water.dries_up
  if is_bound { :over(depth) } else { :at(depth) }
}

// The full wells' water keeps its height, so in a valley its depth can be negative.
fn deeper_level(near: Level?, left: Depth?, right: Depth?, spot: Spot) -> Level? {
  claim is_deeper_level(result, near, left, right, spot)

  height = spot.way.rounded_down(spot.left - try left, spot.right - try right)
  max(try near, spot.ground - height)
}
