// The water in a gap between a pair. A short well may tap water that's perched far above what the
// full wells reach, so each season's level is the deeper of two: the one on the line between the
// neighbors (way.stet), and the one on the line between the full wells (pair_way.stet).
import ./levels { DryLevel, Level, Levels }

// It's unknown if either of the two is.
spec fn is_deeper_level(level: Level?, neighbors: Level?, full_wells: Level?) -> Bool {
  (some(one), some(other)) = (neighbors, full_wells) else return level is none
  level is some(depth) and depth >= one and depth >= other and (depth == one or depth == other)
}

// The depth is at or below each season's level, if that's known.
pub spec fn reaches_levels(depth: Int, water: Levels) -> Bool {
  (if water.wet is some(wet) { depth >= wet })
    and if water.dry.figure() is some(dry) { depth >= dry }
}

// The water is over the first centimetre that reaches every known level, or unknown if the ground
// does.
spec fn is_known_bound(dry: DryLevel, neighbors: Levels, full_wells: Levels) -> Bool {
  match dry {
    :unknown => reaches_levels(0, neighbors) and reaches_levels(0, full_wells)
    :over(depth) => depth > 0
      and reaches_levels(depth, neighbors)
      and reaches_levels(depth, full_wells)
      and not (reaches_levels(depth - 1, neighbors) and reaches_levels(depth - 1, full_wells))
    :at(_) | :dries_up => false
  }
}

pub spec fn is_deeper_water(water: Levels, neighbors: Levels, full_wells: Levels) -> Bool {
  (one, other) = (neighbors.dry.figure(), full_wells.dry.figure())
  is_deeper_level(water.wet, neighbors.wet, full_wells.wet)
    and if one is none or other is none {
      is_known_bound(water.dry, neighbors, full_wells)
    } else {
      is_deeper_level(water.dry.figure(), one, other)
        and (water.dry is :over(_)) == (neighbors.dry is :over(_) or full_wells.dry is :over(_))
    }
}

pub fn deeper_water(neighbors: Levels, full_wells: Levels) -> Levels {
  claim is_deeper_water(result, neighbors, full_wells)

  // Whatever is blank, the dry season water is put no higher than any level that's known.
  claim if neighbors.is_in_order() and full_wells.is_in_order() {
    least = result.dry.figure() else 0
    result.is_in_order() and reaches_levels(least, neighbors) and reaches_levels(least, full_wells)
  }

  Levels {
    wet: deeper_level(neighbors.wet, full_wells.wet),
    dry: deeper_dry_level(neighbors.dry, full_wells.dry) else known_bound(neighbors, full_wells),
  }
}

fn deeper_level(neighbors: Level?, full_wells: Level?) -> Level? {
  claim is_deeper_level(result, neighbors, full_wells)

  max(try neighbors, try full_wells)
}

// If either figure is only a bound, the water could be below both, so the deeper is a bound too.
// Returns none if one of the wells leaves its level blank.
fn deeper_dry_level(neighbors: DryLevel, full_wells: DryLevel) -> DryLevel? {
  depth = try deeper_level(neighbors.least(), full_wells.least())
  if neighbors is :over(_) or full_wells is :over(_) { :over(depth) } else { :at(depth) }
}

// No figure in place of a blank could put the dry season water above a level that's already known,
// of either season.
fn known_bound(neighbors: Levels, full_wells: Levels) -> DryLevel {
  claim is_known_bound(result, neighbors, full_wells)

  depth = max(deepest_known(neighbors), deepest_known(full_wells))
  if depth > 0 { :over(depth) } else { :unknown }
}

// A level counts only below the ground, so one that's unknown is as good as 0.
fn deepest_known(water: Levels) -> Level { max(water.wet else 0, water.dry.least() else 0) }
