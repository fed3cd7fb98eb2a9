// The ground between a pair. Its upper part is filled between neighbors, and its lower part runs
// from one full well to the other, beneath the short ones.
import ./cut { taper_of }
import ./fill { Band }
import ./link { Link }
import ./pair_way { PairWay }
import ./section { Section }
import ./site { Ends, is_pair, pair_around }
import ./stratum { Stratum, depth_after, is_stacked_from }
import ./well { Well }

// How many layers each of two wells has, down to the lowest of these links.
data Reach { left: Size, right: Size }

fn reach(links: [Link]) -> Reach {
  claim every link in links { link.left < result.left and link.right < result.right }
  claim if links.is_empty() {
    result.left == 0 and result.right == 0
  } else {
    links.any(link => link.left == result.left - 1)
      and links.any(link => link.right == result.right - 1)
  }

  Reach {
    left: links.map(link => link.left + 1).max() else 0,
    right: links.map(link => link.right + 1).max() else 0,
  }
}

// Fills a gap that's between a pair. A full well gives only its layers down to the lowest that's
// linked to its short neighbor.
pub fn upper_bands(section: Section, gap: Size) -> List<Band> {
  require gap + 1 < section.sites.size
  spec near = section.sites[gap]
  spec far = section.sites[gap + 1]
  claim every band in result {
    fill.agrees(band, near.well.layers, far.well.layers) and fill.follows_links(band, near.links)
  }

  claim every link in near.links { result.any(band => band.source == :linked(link)) }
  claim fill.is_stacked(
    result,
    depth_given(near.well, reach(near.links).left),
    depth_given(far.well, reach(near.links).right),
  )

  links = section.sites[gap].links
  (left, right) = (section.sites[gap].well, section.sites[gap + 1].well)
  linked = reach(links)
  fill.bands(
    if left.is_short { left.layers } else { left.layers[..linked.left] },
    if right.is_short { right.layers } else { right.layers[..linked.right] },
    links,
  )
}

spec fn depth_given(well: Well, linked_count: Int) -> Int {
  count = if well.is_short { well.layers.size } else { linked_count }
  well.layers.get(count - 1)?.bottom else 0
}

// What the pair would give by themselves, without the top bands that the upper part has taken over.
pub fn lower_bands(section: Section, pair: Ends) -> List<Band> {
  proved require is_pair(section.sites, pair.left, pair.right)
  spec near = section.sites[pair.left]
  spec last_links = section.sites[pair.right - 1].links
  spec alone = fill.bands(near.well.layers, section.sites[pair.right].well.layers, near.pair_links)
  spec skipped = alone.size - result.size
  claim skipped >= 0 and result == alone[skipped..]
  claim every at in 0..skipped { has_links_below(alone[at], near.links, last_links) }
  claim if result.first() is some(top) { not has_links_below(top, near.links, last_links) }

  (left, right) = (section.sites[pair.left], section.sites[pair.right])
  linked = Reach {
    left: reach(left.links).left,
    right: reach(section.sites[pair.right - 1].links).right,
  }

  bands = fill.bands(left.well.layers, right.well.layers, left.pair_links)
  first = bands.find_where(band => not is_above_lowest_links(band, linked)) else bands.size
  bands[first..]
}

// Each layer that the band comes from is above one that's linked to its well's short neighbor.
spec fn has_links_below(band: Band, first_links: [Link], last_links: [Link]) -> Bool {
  match band.source {
    :linked(own) => first_links.any(link => link.left > own.left)
      and last_links.any(link => link.right > own.right)
    :left_only(at) => first_links.any(link => link.left > at)
    :right_only(at) => last_links.any(link => link.right > at)
  }
}

fn is_above_lowest_links(band: Band, linked: Reach) -> Bool {
  match band.source {
    :linked(link) => link.left < linked.left - 1 and link.right < linked.right - 1
    :left_only(at) => at < linked.left - 1
    :right_only(at) => at < linked.right - 1
  }
}

// The part of these bands that's below a depth. The first band reaches up to it, if need be.
pub fn beneath(depth: Size, bands: [Band], pair_way: PairWay) -> List<Stratum> {
  claim is_stacked_from(result, depth)
  claim every stratum in result { is_cut_from_next(stratum, bands, pair_way) }
  claim every band in bands {
    pair_way.bottom_of(band) <= max(depth, depth_after(result, result.size))
  }

  var strata = List<Stratum>(), top = depth
  for band in bands {
    bottom = pair_way.bottom_of(band)
    if bottom <= top { continue }
    strata.push(Stratum { material: band.material, top, bottom, taper: taper_of(band) })
    top = bottom
  }

  strata
}

// The stratum is what's left of the first band that goes below its top.
spec fn is_cut_from_next(stratum: Stratum, bands: [Band], pair_way: PairWay) -> Bool {
  any at in 0..bands.size {
    stratum.material == bands[at].material
      and stratum.taper == taper_of(bands[at])
      and not stratum.is_below_hole
      and stratum.bottom == pair_way.bottom_of(bands[at])
      and every earlier in 0..at { pair_way.bottom_of(bands[earlier]) <= stratum.top }
  }
}

// What's expected beneath a well's hole, which is nothing unless it's a short well between a pair.
pub fn below_hole(section: Section, place: Size) -> List<Stratum> {
  spec is_between_pair = any left in 0..place {
    any right in place + 1..section.sites.size { is_pair(section.sites, left, right) }
  }

  claim is_between_pair or result.is_empty()

  // It's the lower part of whichever pair is around the well. `lower_bands` and `beneath` say what
  // that holds, and this ties their claims to the answer.
  claim every pair: Ends {
    if is_pair(section.sites, pair.left, pair.right) and pair.left < place < pair.right {
      short = section.sites[place].well
      (first, last) = (section.sites[pair.left].well, section.sites[pair.right].well)
      pair_way = PairWay.between(first, last, short.position, short.ground)
      lower = beneath(short.depth(), lower_bands(section, pair), pair_way)
      result == lower.map(stratum => Stratum { ..stratum, is_below_hole: true })
    }
  }

  well = section.sites[place].well
  if not well.is_short { return [] }
  pair = pair_around(section.sites, place) else return []
  (first, last) = (section.sites[pair.left].well, section.sites[pair.right].well)
  pair_way = PairWay.between(first, last, well.position, well.ground)
  beneath(well.depth(), lower_bands(section, pair), pair_way)
    .map(stratum => Stratum { ..stratum, is_below_hole: true })
}

// Where the parts meet in one material and neither layer thins, that's one layer.
pub fn joined(upper: [Stratum], lower: [Stratum]) -> List<Stratum> {
  proved require is_stacked_from(upper, 0), is_stacked_from(lower, depth_after(upper, upper.size))
  spec meet_as_one = upper.last() is some(last)
    and lower.first() is some(first)
    and last.material == first.material
    and last.taper is none
    and first.taper is none
  claim is_stacked_from(result, 0)
  claim if meet_as_one {
    seam = upper.size - 1
    result.size == upper.size + lower.size - 1
      and result[..seam] == upper[..seam]
      and result[seam] == Stratum { ..upper[seam], bottom: lower[0].bottom }
      and result[seam + 1..] == lower[1..]
  } else {
    result == upper + lower
  }

  (some(above), some(below)) = (upper.last(), lower.first()) else return upper + lower
  is_one = above.material == below.material and above.taper is none and below.taper is none
  if not is_one { return upper + lower }
  upper[..upper.size - 1] + [Stratum { ..above, bottom: below.bottom }] + lower[1..]
}
