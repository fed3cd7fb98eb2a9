// What a well at any spot on the line would probably meet.
import ./fill { Band }
import ./length { Depth, Height, Position }
import ./section { Section, Site }
import ./well { Material, Water, Well, top_of }

// The direction in which a layer thins to nothing.
pub type Taper = to_left | to_right

// A layer as it's met at one spot.
pub data Stratum { material: Material, top: Depth, bottom: Depth, taper: Taper? = none }

// Nothing is known of the ground below the last stratum.
pub data Forecast { ground: Height, strata: List<Stratum>, water: Water }

pub fn Forecast.known_depth(self) -> Depth { @strata.last()?.bottom else 0 }

spec fn matches_notes(found: Forecast, well: Well) -> Bool {
  found.ground == well.ground
    and found.water == well.water
    and found.strata.size == well.layers.size
    and every at in 0..well.layers.size {
      found.strata[at].material == well.layers[at].material
        and found.strata[at].top == (if at == 0 { 0 } else { well.layers[at - 1].bottom })
        and found.strata[at].bottom == well.layers[at].bottom
    }
}

// Returns none beyond the outermost wells.
pub fn at(section: Section, position: Position) -> Forecast? {
  claim (result is not none)
    == (section.sites.any(site => site.well.position <= position)
      and section.sites.any(site => site.well.position >= position))
  claim every site in section.sites {
    if site.well.position == position { result is some(found) and matches_notes(found, site.well) }
  }

  claim every gap in 0..section.sites.size - 1 {
    left = section.sites[gap].well
    right = section.sites[gap + 1].well
    if left.position < position < right.position {
      result is some(found) and follows_dry_levels(found.water.dry, left, right, position)
    }
  }

  next = try section.sites.find_where(site => site.well.position >= position)
  right = section.sites[next].well
  if right.position == position { return recorded(right) }
  if next == 0 { return none }

  left = section.sites[next - 1]
  bands = fill.bands(left.well.layers, right.layers, left.links)
  between(left.well, right, bands, position)
}

// The level is on the straight line between the two wells' levels, or less than a centimetre
// deeper. It's unknown if either well's is.
spec fn follows_dry_levels(dry: Depth?, left: Well, right: Well, position: Int) -> Bool {
  (some(from), some(to)) = (left.water.dry, right.water.dry) else return dry is none
  width = right.position - left.position
  line = from * (right.position - position) + to * (position - left.position)
  dry is some(depth) and line <= depth * width < line + width
}

fn recorded(well: Well) -> Forecast {
  strata = List.filled_by(well.layers.size, index => Stratum {
    material: well.layers[index].material,
    top: top_of(well.layers, index),
    bottom: well.layers[index].bottom,
  })

  Forecast { ground: well.ground, strata, water: well.water }
}

fn between(left: Well, right: Well, bands: [Band], position: Position) -> Forecast {
  way = Way { done: position - left.position, whole: right.position - left.position }
  strata = bands.map(band => Stratum {
    material: band.material,
    top: way.nearest(band.left.top, band.right.top),
    bottom: way.nearest(band.left.bottom, band.right.bottom),
    taper: taper_of(band),
  })

  Forecast {
    ground: way.nearest(left.ground, right.ground),
    strata: strata.filter(stratum => stratum.top < stratum.bottom),
    water: Water {
      wet: way.level(left.water.wet, right.water.wet),
      dry: way.level(left.water.dry, right.water.dry),
    },
  }
}

fn taper_of(band: Band) -> Taper? {
  match band.source {
    :linked(_) => none
    :left_only(_) => :to_right
    :right_only(_) => :to_left
  }
}

// How far a spot is on the way from one well to the next.
type Way { done: Size, whole: Size } where 0 < done < whole

fn Way.weighted_sum(self, from: Int, to: Int) -> Int { from * (@whole - @done) + to * @done }

fn Way.nearest(self, from: Int, to: Int) -> Int {
  (@weighted_sum(from, to) + @whole / 2).floor_div(@whole)
}

// A water level is rounded to the deeper side, so that rounding never hides a dry intake.
fn Way.level(self, from: Depth?, to: Depth?) -> Depth? {
  @weighted_sum(try from, try to).ceil_div(@whole)
}
