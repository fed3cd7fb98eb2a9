// What a well at any spot on the line would probably meet.
import ./cut { cut_all, follows_bands }
import ./fill
import ./length { Height, Position }
import ./levels { Levels }
import ./pair_way { PairWay }
import ./parts
import ./perched
import ./section { Section }
import ./site { Ends, is_pair, pair_around }
import ./stratum { Stratum, is_stacked_from }
import ./way { Way }
import ./well { Well, top_of }

// Nothing is known of the ground below the last stratum.
pub data Forecast {
  ground: Height,
  strata: List<Stratum>,
  water: Levels,
  // The water goes by a short well's, and there's no pair to say whether it's really deeper.
  may_be_perched: Bool = false,
}

pub fn Forecast.known_depth(self) -> Size { @strata.last()?.bottom else 0 }

// A real well's hole ends with its record, and the trial well's goes through all that's known.
pub fn Forecast.hole_depth(self) -> Size {
  @strata.last_where(stratum => not stratum.is_below_hole)?.bottom else 0
}

// The record comes first and is exact, and whatever follows it is marked as not being part of it.
spec fn matches_notes(found: Forecast, well: Well) -> Bool {
  found.ground == well.ground
    and found.water.wet == well.water.wet
    and found.water.dry.exact() == well.water.dry
    and (found.water.dry is :dries_up) == well.water.dries_up
    and found.water.dry is not :over(_)
    and not found.may_be_perched
    and found.strata.size >= well.layers.size
    and (every at in 0..found.strata.size {
      found.strata[at].is_below_hole == (at >= well.layers.size)
    })
    and every at in 0..well.layers.size {
      found.strata[at].material == well.layers[at].material
        and found.strata[at].top == (if at == 0 { 0 } else { well.layers[at - 1].bottom })
        and found.strata[at].bottom == well.layers[at].bottom
    }
}

// Returns none beyond the outermost wells.
pub fn at(section: Section, position: Position) -> Forecast? {
  claim (result is not none)
    == (section.sites.any(site => site.well.position <= position)
      and section.sites.any(site => site.well.position >= position))
  claim every place in 0..section.sites.size {
    well = section.sites[place].well
    if well.position == position {
      result is some(found)
        and matches_notes(found, well)
        and found.hole_depth() == well.depth()
        and found.strata[well.layers.size..] == below_hole(section, place)
    }
  }

  claim every gap in 0..section.sites.size - 1 {
    left = section.sites[gap].well
    right = section.sites[gap + 1].well
    if left.position < position < right.position {
      way = Way { done: position - left.position, whole: right.position - left.position }
      result is some(found)
        and way.is_on_line(found.ground, left.ground, right.ground)
        and found.hole_depth() == found.known_depth()
        and if pair_around(section.sites, gap) is some(pair) {
          upper = cut_all(parts.upper_bands(section, gap), way)
          found.strata == parts.joined(
            upper,
            lower_part(section, pair, position, found.ground, upper.last()?.bottom else 0),
          )
        } else {
          bands = fill.bands(left.layers, right.layers, section.sites[gap].links)
          follows_bands(found.strata, bands, way)
            and way.is_on_line(found.known_depth(), left.depth(), right.depth())
        }
    }
  }

  claim every gap in 0..section.sites.size - 1 {
    left = section.sites[gap].well
    right = section.sites[gap + 1].well
    if left.position < position < right.position {
      way = Way { done: position - left.position, whole: right.position - left.position }
      result is some(found)
        and is_no_nearer_the_ground(found.water, left, right, way)
        and found.may_be_perched
          == ((left.is_short or right.is_short) and pair_around(section.sites, gap) is none)
        and if pair_around(section.sites, gap) is some(pair) {
          (first, last) = (section.sites[pair.left].well, section.sites[pair.right].well)
          neighbors = way.water(left, right)
          full_wells = PairWay.between(first, last, position, found.ground).water(first, last)
          perched.is_deeper_water(found.water, neighbors, full_wells)
            and perched.reaches_levels(found.water.dry.figure() else 0, neighbors)
            and perched.reaches_levels(found.water.dry.figure() else 0, full_wells)
        } else {
          found.water == way.water(left, right)
        }
    }
  }

  claim if result is some(found) {
    is_stacked_from(found.strata, 0) and found.water.is_in_order()
  }

  next = try section.sites.find_where(site => site.well.position >= position)
  if section.sites[next].well.position == position { return at_well(section, next) }
  if next == 0 { return none }
  in_gap(section, next - 1, position)
}

// Whatever other wells say, any level that's given is at least as deep as the neighbors' line. Only
// a bound is ever given where they have no line.
spec fn is_no_nearer_the_ground(water: Levels, left: Well, right: Well, way: Way) -> Bool {
  (if water.wet is some(depth) { way.reaches(depth, left.water.wet, right.water.wet) })
    and if water.dry is :at(depth) | :over(depth) {
      (from, to) = (left.dry_figure(), right.dry_figure())
      way.reaches(depth, from, to) or (water.dry is :over(_) and (from is none or to is none))
    }
}

fn recorded(well: Well) -> Forecast {
  strata = List.filled_by(well.layers.size, index => Stratum {
    material: well.layers[index].material,
    top: top_of(well.layers, index),
    bottom: well.layers[index].bottom,
  })

  Forecast { ground: well.ground, strata, water: well.water.levels() }
}

fn at_well(section: Section, place: Size) -> Forecast {
  var found = recorded(section.sites[place].well)
  found.strata += below_hole(section, place)
  found
}

fn below_hole(section: Section, place: Size) -> List<Stratum> {
  spec is_between_pair = any left in 0..place {
    any right in place + 1..section.sites.size { is_pair(section.sites, left, right) }
  }

  claim is_between_pair or result.is_empty()
  claim every pair: Ends {
    if is_pair(section.sites, pair.left, pair.right) and pair.left < place < pair.right {
      short = section.sites[place].well
      lower = lower_part(section, pair, short.position, short.ground, short.depth())
      result == lower.map(stratum => Stratum { ..stratum, is_below_hole: true })
    }
  }

  well = section.sites[place].well
  if not well.is_short { return [] }
  pair = pair_around(section.sites, place) else return []
  lower_part(section, pair, well.position, well.ground, well.depth())
    .map(stratum => Stratum { ..stratum, is_below_hole: true })
}

fn in_gap(section: Section, gap: Size, position: Position) -> Forecast {
  spec near = section.sites[gap].well
  spec far = section.sites[gap + 1].well
  claim Way.between(near, far, position).is_on_line(result.ground, near.ground, far.ground)
  claim is_no_nearer_the_ground(result.water, near, far, Way.between(near, far, position))
  claim result.water.is_in_order()
  claim is_stacked_from(result.strata, 0)
  claim every stratum in result.strata { not stratum.is_below_hole }

  (left, right) = (section.sites[gap].well, section.sites[gap + 1].well)
  way = Way.between(left, right, position)
  ground = way.nearest(left.ground, right.ground)
  water = way.water(left, right)
  pair = pair_around(section.sites, gap) else {
    strata = cut_all(fill.bands(left.layers, right.layers, section.sites[gap].links), way)
    return Forecast { ground, strata, water, may_be_perched: left.is_short or right.is_short }
  }

  upper = cut_all(parts.upper_bands(section, gap), way)
  lower = lower_part(section, pair, position, ground, upper.last()?.bottom else 0)
  (first, last) = (section.sites[pair.left].well, section.sites[pair.right].well)
  deeper =
    perched.deeper_water(water, PairWay.between(first, last, position, ground).water(first, last))
  proof mul_monotonic(water.dry.least() else 0, deeper.dry.least() else 0, way.whole)
  Forecast { ground, strata: parts.joined(upper, lower), water: deeper }
}

fn lower_part(
  section: Section,
  pair: Ends,
  position: Position,
  ground: Height,
  upper_depth: Size,
) -> List<Stratum> {
  proved require is_pair(section.sites, pair.left, pair.right)
  claim result == parts.beneath(
    upper_depth,
    parts.lower_bands(section, pair),
    PairWay.between(
      section.sites[pair.left].well,
      section.sites[pair.right].well,
      position,
      ground,
    ),
  )

  (first, last) = (section.sites[pair.left].well, section.sites[pair.right].well)
  pair_way = PairWay.between(first, last, position, ground)
  parts.beneath(upper_depth, parts.lower_bands(section, pair), pair_way)
}
