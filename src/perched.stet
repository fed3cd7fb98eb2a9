// The water between a pair. A short well may tap water that's perched far above what the full wells
// reach, so each season's level is the deeper of the neighbors' and the full wells'.
import ./length { Depth }
import ./levels { DryLevel, Level, Levels }
import ./pair_way { PairWay }
import ./well { Well }

// The depth is at or below the straight line between the heights of the full wells' levels.
pub spec fn reaches_line(depth: Int, left: Int, right: Int, pair_way: PairWay) -> Bool {
  (pair_way.ground - depth) * pair_way.along.whole
    <= pair_way.along.line(pair_way.first - left, pair_way.last - right)
}

// The level is the first centimetre that reaches both `near` and that line. It's unknown if any of
// the three levels is.
spec fn is_deeper_level(
  level: Level?,
  near: Level?,
  left: Depth?,
  right: Depth?,
  pair_way: PairWay,
) -> Bool {
  (some(least), some(from), some(to)) = (near, left, right) else return level is none
  level is some(depth)
    and depth >= least
    and reaches_line(depth, from, to, pair_way)
    and (depth == least or not reaches_line(depth - 1, from, to, pair_way))
}

// A full well that dries up has its bottom stand in for its level, as a neighbor does.
spec fn dry_figure(well: Well) -> Depth? {
  if well.water.dries_up { well.layers.last()?.bottom } else { well.water.dry }
}

// The depth is at or below each of the four lines that can be worked out.
pub spec fn reaches_known_lines(
  depth: Int,
  near: Levels,
  left: Well,
  right: Well,
  pair_way: PairWay,
) -> Bool {
  (if near.wet is some(wet) { depth >= wet })
    and (if near.dry is :at(dry) | :over(dry) { depth >= dry })
    and (if left.water.wet is some(from) and right.water.wet is some(to) {
      reaches_line(depth, from, to, pair_way)
    })
    and if dry_figure(left) is some(from) and dry_figure(right) is some(to) {
      reaches_line(depth, from, to, pair_way)
    }
}

// The water is over the first centimetre that reaches them all, or unknown if the ground does.
spec fn is_known_bound(
  dry: DryLevel,
  near: Levels,
  left: Well,
  right: Well,
  pair_way: PairWay,
) -> Bool {
  match dry {
    :unknown => reaches_known_lines(0, near, left, right, pair_way)
    :over(depth) => depth > 0
      and reaches_known_lines(depth, near, left, right, pair_way)
      and not reaches_known_lines(depth - 1, near, left, right, pair_way)
    :at(_) | :dries_up => false
  }
}

pub spec fn is_deeper_water(
  water: Levels,
  near: Levels,
  left: Well,
  right: Well,
  pair_way: PairWay,
) -> Bool {
  (from, to) = (dry_figure(left), dry_figure(right))
  least: Level? = if near.dry is :at(depth) | :over(depth) { depth } else { none }
  is_blank = least is none or from is none or to is none
  is_bound = near.dry is :over(_) or left.water.dries_up or right.water.dries_up
  is_deeper_level(water.wet, near.wet, left.water.wet, right.water.wet, pair_way)
    and match water.dry {
      _ if is_blank => is_known_bound(water.dry, near, left, right, pair_way)
      :at(depth) => is_deeper_level(depth, least, from, to, pair_way) and not is_bound
      :over(depth) => is_deeper_level(depth, least, from, to, pair_way) and is_bound
      :unknown | :dries_up => false
    }
}

// `near` is what the two neighbors give, and `left` and `right` are the full wells.
pub fn deeper_water(near: Levels, left: Well, right: Well, pair_way: PairWay) -> Levels {
  claim is_deeper_water(result, near, left, right, pair_way)
  claim if near.is_in_order() { result.is_in_order() }
  claim if near.is_in_order() {
    reaches_known_lines(result.dry.least() else 0, near, left, right, pair_way)
  }

  Levels {
    wet: deeper_level(near.wet, left.water.wet, right.water.wet, pair_way),
    dry: deeper_dry_level(near.dry, left, right, pair_way)
      else known_bound(near, left, right, pair_way),
  }
}

// If either figure is only a bound, the water could be below both, so the deeper is a bound too.
// Returns none if one of the wells leaves its level blank.
fn deeper_dry_level(near: DryLevel, left: Well, right: Well, pair_way: PairWay) -> DryLevel? {
  depth = try deeper_level(near.least(), left.least_dry_level(), right.least_dry_level(), pair_way)
  is_bound = near is :over(_) or left.water.dries_up or right.water.dries_up
  if is_bound { :over(depth) } else { :at(depth) }
}

// No figure in place of a blank could put the dry season water above a line that's already known,
// of either season. A line counts only below the ground, so one that's unknown is as good as 0.
fn known_bound(near: Levels, left: Well, right: Well, pair_way: PairWay) -> DryLevel {
  claim is_known_bound(result, near, left, right, pair_way)

  wet = line_depth(left.water.wet, right.water.wet, pair_way)
  dry = line_depth(left.least_dry_level(), right.least_dry_level(), pair_way)
  depth = max(max(near.wet else 0, near.dry.least() else 0), max(wet else 0, dry else 0))
  if depth > 0 { :over(depth) } else { :unknown }
}

fn deeper_level(near: Level?, left: Depth?, right: Depth?, pair_way: PairWay) -> Level? {
  claim is_deeper_level(result, near, left, right, pair_way)

  max(try near, try line_depth(left, right, pair_way))
}

// The full wells' water keeps its height, so in a valley its depth can be negative.
fn line_depth(left: Depth?, right: Depth?, pair_way: PairWay) -> Int? {
  pair_way.ground
    - pair_way.along.rounded_down(pair_way.first - try left, pair_way.last - try right)
}
