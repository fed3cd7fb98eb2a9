// The ground between a pair. Its upper part is filled between neighbors, and its lower part runs
// from one full well to the other, beneath the short ones.
import ./fill { Band }
import ./forecast { Stratum, depth_after, is_stacked_from, taper_of }
import ./length { Height, Position }
import ./link { Link }
import ./section { Section }
import ./site { Ends, is_pair }
import ./way { Way }

// How many layers each of two wells has, down to the lowest of these links.
data Reach { left: Size, right: Size }

fn reach(links: [Link]) -> Reach {
  claim every link in links { link.left < result.left and link.right < result.right }
  claim if links.is_empty() {
    result.left == 0 and result.right == 0
  } else {
    links.any(link => link.left == result.left - 1)
      and links.any(link => link.right == result.right - 1)
  }

  Reach {
    left: links.map(link => link.left + 1).max() else 0,
    right: links.map(link => link.right + 1).max() else 0,
  }
}

// Fills a gap that's between a pair. A full well gives only its layers down to the lowest that's
// linked to its short neighbor.
pub fn upper_bands(section: Section, gap: Size) -> List<Band> {
  require gap + 1 < section.sites.size

  links = section.sites[gap].links
  (left, right) = (section.sites[gap].well, section.sites[gap + 1].well)
  linked = reach(links)
  fill.bands(
    if left.is_short { left.layers } else { left.layers[..linked.left] },
    if right.is_short { right.layers } else { right.layers[..linked.right] },
    links,
  )
}

// What the pair would give by themselves, without the top bands that the upper part has taken over.
pub fn lower_bands(section: Section, pair: Ends) -> List<Band> {
  proved require is_pair(section.sites, pair.left, pair.right)

  (left, right) = (section.sites[pair.left], section.sites[pair.right])
  linked = Reach {
    left: reach(left.links).left,
    right: reach(section.sites[pair.right - 1].links).right,
  }

  bands = fill.bands(left.well.layers, right.well.layers, left.pair_links)
  first = bands.find_where(band => not is_above_lowest_links(band, linked)) else bands.size
  bands[first..]
}

fn is_above_lowest_links(band: Band, linked: Reach) -> Bool {
  match band.source {
    :linked(link) => link.left < linked.left - 1 and link.right < linked.right - 1
    :left_only(at) => at < linked.left - 1
    :right_only(at) => at < linked.right - 1
  }
}

// A spot between a pair, with the ground's height at each of the two and at the spot itself.
pub data Spot { way: Way, left: Height, right: Height, ground: Height }

pub fn Spot.new(section: Section, pair: Ends, position: Position, ground: Height) -> Spot {
  (left, right) = (section.sites[pair.left].well, section.sites[pair.right].well)
  Spot { way: Way.between(left, right, position), left: left.ground, right: right.ground, ground }
}

// The depth at which one of the pair's bands ends. The band keeps its height, whatever the short
// wells do to the ground, so this is negative where it would be in the open air.
pub fn Spot.bottom_of(self, band: Band) -> Int {
  claim @way.is_on_line(@ground - result, @left - band.left.bottom, @right - band.right.bottom)

  @ground - @way.nearest(@left - band.left.bottom, @right - band.right.bottom)
}

// The part of these bands that's below a depth. The first band reaches up to it, if need be.
pub fn beneath(depth: Size, bands: [Band], spot: Spot) -> List<Stratum> {
  claim is_stacked_from(result, depth)
  claim every stratum in result { is_cut_from_next(stratum, bands, spot) }
  claim every band in bands {
    spot.bottom_of(band) <= max(depth, depth_after(result, result.size))
  }

  var strata = List<Stratum>(), top = depth
  for band in bands {
    bottom = spot.bottom_of(band)
    if bottom <= top { continue }
    strata.push(Stratum { material: band.material, top, bottom, taper: taper_of(band) })
    top = bottom
  }

  strata
}

// The stratum is what's left of the first band that goes below its top.
spec fn is_cut_from_next(stratum: Stratum, bands: [Band], spot: Spot) -> Bool {
  any at in 0..bands.size {
    stratum.material == bands[at].material
      and stratum.taper == taper_of(bands[at])
      and stratum.bottom == spot.bottom_of(bands[at])
      and every earlier in 0..at { spot.bottom_of(bands[earlier]) <= stratum.top }
  }
}

// Where the parts meet in one material and neither layer thins, that's one layer.
pub fn joined(upper: [Stratum], lower: [Stratum]) -> List<Stratum> {
  (some(above), some(below)) = (upper.last(), lower.first()) else return upper + lower
  is_one = above.material == below.material and above.taper is none and below.taper is none
  if not is_one { return upper + lower }
  upper[..upper.size - 1] + [Stratum { ..above, bottom: below.bottom }] + lower[1..]
}
