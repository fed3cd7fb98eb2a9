// What a well at any spot on the line would probably meet.
import ./cut { cut_all, follows_bands }
import ./fill
import ./length { Height, Position }
import ./levels { Levels }
import ./pair_way { PairWay }
import ./parts
import ./perched
import ./section { Section }
import ./site { Ends, is_in_gap, is_pair, pair_around }
import ./stratum { Stratum, is_stacked_from }
import ./way { Way }
import ./well { Well, top_of }

// Nothing is known of the ground below the last stratum.
pub data Forecast {
  ground: Height,
  strata: List<Stratum>,
  water: Levels,
  // The water goes by a short well's, and there's no pair to say whether it's really deeper.
  may_be_perched: Bool = false,
}

pub fn Forecast.known_depth(self) -> Size { @strata.last()?.bottom else 0 }

// A real well's hole ends with its record, and the trial well's goes through all that's known.
pub fn Forecast.hole_depth(self) -> Size {
  @strata.last_where(stratum => not stratum.is_below_hole)?.bottom else 0
}

// Returns none beyond the outermost wells. These claims hold for every kind of spot, and say which
// kind each is. What's promised of just one kind is claimed by its own function below.
pub fn at(section: Section, position: Position) -> Forecast? {
  // Every spot from the first well to the last gets a forecast, and no other does.
  claim (result is not none)
    == (section.sites.any(site => site.well.position <= position)
      and section.sites.any(site => site.well.position >= position))

  // The layers leave no hole and don't overlap, and the water isn't higher in the dry season.
  claim if result is some(found) {
    is_stacked_from(found.strata, 0) and found.water.is_in_order()
  }

  // A real well's spot goes by that well.
  claim every place in 0..section.sites.size {
    if section.sites[place].well.position == position { result == at_well(section, place) }
  }

  // Any other goes by the gap that it's in, and by the pair around that gap if there is one.
  claim every gap in 0..section.sites.size - 1 {
    if is_in_gap(section.sites, gap, position) {
      result
        == if pair_around(section.sites, gap) is some(pair) {
          in_pair_gap(section, gap, pair, position)
        } else {
          in_plain_gap(section, gap, position)
        }
    }
  }

  next = try section.sites.find_where(site => site.well.position >= position)
  if section.sites[next].well.position == position { return at_well(section, next) }
  if next == 0 { return none }
  gap = next - 1
  pair = pair_around(section.sites, gap) else return in_plain_gap(section, gap, position)
  in_pair_gap(section, gap, pair, position)
}

fn at_well(section: Section, place: Size) -> Forecast {
  spec well = section.sites[place].well
  claim matches_notes(result, well) and result.hole_depth() == well.depth()
  claim result.strata[well.layers.size..] == parts.below_hole(section, place)

  var found = recorded(section.sites[place].well)
  found.strata += parts.below_hole(section, place)
  found
}

fn recorded(well: Well) -> Forecast {
  strata = List.filled_by(well.layers.size, index => Stratum {
    material: well.layers[index].material,
    top: top_of(well.layers, index),
    bottom: well.layers[index].bottom,
  })

  Forecast { ground: well.ground, strata, water: well.water.levels() }
}

// The record comes first and is exact, and whatever follows it is marked as not being part of it.
spec fn matches_notes(found: Forecast, well: Well) -> Bool {
  found.ground == well.ground
    and found.water.wet == well.water.wet
    and found.water.dry.exact() == well.water.dry
    and (found.water.dry is :dries_up) == well.water.dries_up
    and found.water.dry is not :over(_)
    and not found.may_be_perched
    and found.strata.size >= well.layers.size
    and (every at in 0..found.strata.size {
      found.strata[at].is_below_hole == (at >= well.layers.size)
    })
    and every at in 0..well.layers.size {
      found.strata[at].material == well.layers[at].material
        and found.strata[at].top == (if at == 0 { 0 } else { well.layers[at - 1].bottom })
        and found.strata[at].bottom == well.layers[at].bottom
    }
}

// In a gap that isn't between a pair, everything runs straight from one neighbor to the other.
fn in_plain_gap(section: Section, gap: Size, position: Position) -> Forecast {
  proved require is_in_gap(section.sites, gap, position)
  spec left_well = section.sites[gap].well
  spec right_well = section.sites[gap + 1].well
  spec gap_way = Way.between(left_well, right_well, position)
  claim respects_neighbors(result, left_well, right_well, gap_way)

  // The layers are cut from the gap's bands, and end on the line between the wells' bottoms.
  claim follows_bands(
    result.strata,
    fill.bands(left_well.layers, right_well.layers, section.sites[gap].links),
    gap_way,
  )
  claim gap_way.is_on_line(result.known_depth(), left_well.depth(), right_well.depth())

  // The water is the neighbors', and is in doubt if either of them is short.
  claim result.water == gap_way.water(left_well, right_well)
  claim result.may_be_perched == (left_well.is_short or right_well.is_short)

  (left, right) = (section.sites[gap].well, section.sites[gap + 1].well)
  way = Way.between(left, right, position)
  Forecast {
    ground: way.nearest(left.ground, right.ground),
    strata: cut_all(fill.bands(left.layers, right.layers, section.sites[gap].links), way),
    water: way.water(left, right),
    may_be_perched: left.is_short or right.is_short,
  }
}

// Between a pair, the full wells have a say in the layers and the water, as the neighbors do.
fn in_pair_gap(section: Section, gap: Size, pair: Ends, position: Position) -> Forecast {
  proved require is_in_gap(section.sites, gap, position)
  proved require is_pair(section.sites, pair.left, pair.right), pair.left <= gap < pair.right
  spec left_well = section.sites[gap].well
  spec right_well = section.sites[gap + 1].well
  spec gap_way = Way.between(left_well, right_well, position)
  spec first_well = section.sites[pair.left].well
  spec last_well = section.sites[pair.right].well
  claim respects_neighbors(result, left_well, right_well, gap_way)
  claim is_stacked_from(result.strata, 0) and result.water.is_in_order()

  // The layers are the upper part joined to the lower. This follows the body, since its job is to
  // tie the answer to the claims in parts.stet, which say what each part holds.
  spec deep_way = PairWay.between(first_well, last_well, position, result.ground)
  spec upper_part = cut_all(parts.upper_bands(section, gap), gap_way)
  claim result.strata == parts.joined(
    upper_part,
    parts.beneath(upper_part.last()?.bottom else 0, parts.lower_bands(section, pair), deep_way),
  )

  // The water is the deeper of the neighbors' and the full wells', so it isn't in doubt.
  spec neighbors_water = gap_way.water(left_well, right_well)
  spec full_wells_water = deep_way.water(first_well, last_well)
  claim perched.is_deeper_water(result.water, neighbors_water, full_wells_water)
  claim not result.may_be_perched

  // Whatever is blank, the dry season water is put no higher than any level that's known.
  claim perched.reaches_levels(result.water.dry.figure() else 0, neighbors_water)
  claim perched.reaches_levels(result.water.dry.figure() else 0, full_wells_water)

  (left, right) = (section.sites[gap].well, section.sites[gap + 1].well)
  (first, last) = (section.sites[pair.left].well, section.sites[pair.right].well)
  way = Way.between(left, right, position)
  ground = way.nearest(left.ground, right.ground)
  pair_way = PairWay.between(first, last, position, ground)

  upper = cut_all(parts.upper_bands(section, gap), way)
  lower = parts.beneath(upper.last()?.bottom else 0, parts.lower_bands(section, pair), pair_way)
  neighbors = way.water(left, right)
  water = perched.deeper_water(neighbors, pair_way.water(first, last))
  proof mul_monotonic(neighbors.dry.least() else 0, water.dry.least() else 0, way.whole)
  Forecast { ground, strata: parts.joined(upper, lower), water }
}

// What holds in any gap: the ground is on the neighbors' line, the water is no higher than theirs,
// and the trial well's hole goes through all that's known.
spec fn respects_neighbors(found: Forecast, left: Well, right: Well, way: Way) -> Bool {
  way.is_on_line(found.ground, left.ground, right.ground)
    and is_no_nearer_the_ground(found.water, left, right, way)
    and found.hole_depth() == found.known_depth()
    and every stratum in found.strata { not stratum.is_below_hole }
}

// Whatever other wells say, any level that's given is at least as deep as the neighbors' line. Only
// a bound is ever given where they have no line.
spec fn is_no_nearer_the_ground(water: Levels, left: Well, right: Well, way: Way) -> Bool {
  (if water.wet is some(depth) { way.reaches(depth, left.water.wet, right.water.wet) })
    and if water.dry is :at(depth) | :over(depth) {
      (from, to) = (left.dry_figure(), right.dry_figure())
      way.reaches(depth, from, to) or (water.dry is :over(_) and (from is none or to is none))
    }
}
