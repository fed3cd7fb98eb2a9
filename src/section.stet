// The line of wells and the links between them: everything that the mechanic has said about the
// ground.
import json { Json }
import ./chain { Crossing, first_crossing }
import ./length { Position }
import ./link { Link, none_cross, none_repeat }
import ./site { Ends, Site, can_link, links_between, partner }
import ./well { Layer, Well }

pub type Section { pub readonly sites: List<Site> = [] }
  // allow(slow-guard): even a thousand wells are checked in a moment, once, as the file is read.
  claim every later in 0..@sites.size {
    every earlier in 0..later { @sites[earlier].well.position < @sites[later].well.position }
  },
    "the wells must be in order along the line, each at its own position"
  claim every gap in 0..@sites.size {
    every link in @sites[gap].links {
      gap + 1 < @sites.size and link.fits(@sites[gap].well.layers, @sites[gap + 1].well.layers)
    }
  },
    "a link must join two layers of one material in neighboring wells"
  claim every left in 0..@sites.size {
    every link in @sites[left].pair_links {
      partner(@sites, left) is some(right)
        and link.fits(@sites[left].well.layers, @sites[right].well.layers)
    }
  },
    "a pair's link must join two layers of one material in full wells with short ones between"
  claim every site in @sites { none_cross(site.links) and none_cross(site.pair_links) },
    "links must not cross"
  claim first_crossing(@sites) is none, "a pair's link must not cross a chain through short wells"
  claim every site in @sites { none_repeat(site.links) and none_repeat(site.pair_links) },
    "a link must be listed only once"

pub Section is Json

pub data PositionTaken { name: Text }

pub type LinkRefusal = different_materials | crosses(Link) | crosses_chain(Crossing)

pub fn Section.new() -> Section { Section {} }

pub fn Section.well_at(self, position: Position) -> Size? {
  @sites.find_where(site => site.well.position == position)
}

pub fn Section.links(self, ends: Ends) -> [Link] { links_between(@sites, ends) }

pub fn Section.link_count(self) -> Int {
  @sites.sum(site => site.links.size + site.pair_links.size)
}

spec fn wells_of(sites: [Site]) -> [Well] { sites.map(site => site.well) }

// Nothing differs but the links between these two wells.
pub spec fn differs_only_between(before: [Site], after: [Site], ends: Ends) -> Bool {
  after.size == before.size and every at in 0..before.size {
    after[at].well == before[at].well
      and (after[at].links == before[at].links or (at == ends.left and ends.are_neighbors()))
      and (after[at].pair_links == before[at].pair_links
        or (at == ends.left and not ends.are_neighbors()))
  }
}

// Where the well at this place was, before one was taken from `removed` and one was put at `added`.
// A place beyond the end of the line stands for no well.
spec fn earlier_place(at: Int, removed: Int, added: Int) -> Int {
  rank = if at > added { at - 1 } else { at }
  if rank >= removed { rank + 1 } else { rank }
}

// Any two of the other wells that can still be linked have just the links that they had.
spec fn others_keep_links(before: [Site], after: [Site], removed: Int, added: Int) -> Bool {
  every ends: Ends {
    if can_link(after, ends) and ends.left != added and ends.right != added {
      every earlier: Ends {
        if earlier.left == earlier_place(ends.left, removed, added)
            and earlier.right == earlier_place(ends.right, removed, added) {
          links_between(after, ends) == links_between(before, earlier)
        }
      }
    }
  }
}

// Returns the new well's place in the line.
pub fn Section.add(edit self, take well: Well) -> Size {
  claim fails == (old @sites).any(site => site.well.position == (old well).position)
  claim if fails { identical(self, old self) }
  claim if succeeds {
    result < @sites.size
      and @sites.size == (old @sites).size + 1
      and @sites[result].well == old well
      and wells_of(@sites).without(result) == wells_of(old @sites)
  }

  claim if succeeds {
    others_keep_links(old @sites, @sites, (old @sites).size, result)
  }

  claim if succeeds {
    every ends: Ends {
      if ends.left == result or ends.right == result { @links(ends).is_empty() }
    }
  }

  var line = @as_placed()
  at = insert(edit line, Placed { well, was_at: none })
  self = @rearranged(line)
  at
}

pub fn Section.remove(edit self, at: Size) {
  require at < @sites.size
  claim @sites.size == (old @sites).size - 1
  claim wells_of(@sites) == wells_of(old @sites).without(at)
  claim others_keep_links(old @sites, @sites, at, @sites.size)

  var line = @as_placed()
  _ = line.remove(at)
  self = @rearranged(line)
}

// Corrects a well's record, and returns its place in the line. With each well that it can still be
// linked to, it keeps the links of each layer that can still be recognized.
pub fn Section.correct(edit self, at: Size, well: Well) -> Size {
  require at < @sites.size
  claim fails == any other in 0..(old @sites).size {
    other != at and (old @sites)[other].well.position == well.position
  }

  claim if fails { identical(self, old self) }
  claim if succeeds {
    result < @sites.size
      and @sites[result].well == well
      and wells_of(@sites).without(result) == wells_of(old @sites).without(at)
  }

  claim if succeeds { others_keep_links(old @sites, @sites, at, result) }

  var line = @as_placed()
  _ = line.remove(at)
  new_at = insert(edit line, Placed { well, was_at: at })
  self = @rearranged(line)
  new_at
}

pub fn Section.link(edit self, ends: Ends, link: Link) {
  require can_link(@sites, ends)
  require link.left < @sites[ends.left].well.layers.size
  require link.right < @sites[ends.right].well.layers.size
  spec left = (old @sites)[ends.left].well.layers[link.left]
  spec right = (old @sites)[ends.right].well.layers[link.right]
  spec before = (old self).links(ends)
  claim fails
    == (left.material != right.material
      or before.any(other => link.crosses(other))
      or first_crossing(with_link(old @sites, ends, link)) is not none)
  claim if fails { identical(self, old self) }
  claim differs_only_between(old @sites, @sites, ends)
  claim if succeeds {
    @links(ends) == if before.has(link) { before } else { before + [link] }
  }

  if not link.fits(@sites[ends.left].well.layers, @sites[ends.right].well.layers) {
    fail LinkRefusal.different_materials
  }

  if @links(ends).first_where(other => link.crosses(other)) is some(crossed) {
    fail LinkRefusal.crosses(crossed)
  }

  linked = with_link(@sites, ends, link)
  if first_crossing(linked) is some(crossing) { fail LinkRefusal.crosses_chain(crossing) }
  @sites = linked
}

fn with_link(take sites: List<Site>, ends: Ends, link: Link) -> List<Site> {
  proved require can_link(sites, ends)
  spec before = links_between(old sites, ends)
  claim differs_only_between(old sites, result, ends)
  claim links_between(result, ends) == if before.has(link) { before } else { before + [link] }

  edit site = sites[ends.left]
  edit links = if ends.are_neighbors() { site.links } else { site.pair_links }
  links.push_unique(link)
  sites
}

pub fn Section.unlink(edit self, ends: Ends, link: Link) {
  require can_link(@sites, ends)
  claim differs_only_between(old @sites, @sites, ends)

  // The other branches of a layer that splits stay linked.
  claim every other: Link {
    @links(ends).has(other) == (other != link and (old self).links(ends).has(other))
  }

  edit site = @sites[ends.left]
  edit links = if ends.are_neighbors() { site.links } else { site.pair_links }
  links.retain(other => other != link)
  prove chain.has_no_new_links(@sites, old @sites)
  prove every crossing: Crossing { not chain.is_crossing(@sites, crossing) } by {
    chain.crossing_was_there(@sites, old @sites, crossing)
  }
}

// A well in a line that's being rearranged, and its place before that, unless it's new.
data Placed { well: Well, was_at: Size? }

spec fn is_in_order(line: [Placed]) -> Bool {
  every later in 0..line.size {
    every earlier in 0..later { line[earlier].well.position < line[later].well.position }
  }
}

fn Section.as_placed(self) -> List<Placed> {
  List.filled_by(@sites.size, at => Placed { well: @sites[at].well, was_at: at })
}

// Returns its place in the line.
fn insert(edit line: List<Placed>, take new: Placed) -> Size {
  if line.first_where(other => other.well.position == new.well.position) is some(other) {
    fail PositionTaken { name: other.well.name }
  }

  at = line.find_where(other => other.well.position > new.well.position) else line.size
  line.insert(at, new)
  at
}

// Two wells that are still neighbors or a pair, in the same order, keep their links.
fn Section.rearranged(self, line: [Placed]) -> Section {
  proved require is_in_order(line)
  claim result.sites.size == line.size
  claim every at in 0..line.size { result.sites[at].well == line[at].well }
  claim every ends: Ends {
    if can_link(result.sites, ends) {
      result.links(ends) == @kept_links(line[ends.left], line[ends.right])
    }
  }

  bare = line.map(placed => Site { well: placed.well })
  sites = List.filled_by(line.size, at => Site {
    well: line[at].well,
    links: if at + 1 < line.size { @kept_links(line[at], line[at + 1]) } else { [] },
    pair_links: if partner(bare, at) is some(far) { @kept_links(line[at], line[far]) } else { [] },
  })

  if first_crossing(sites) is not none {
    panic("an edit completes no chain, and reorders no layers")
  }

  Section { sites }
}

fn Section.kept_links(self, left: Placed, right: Placed) -> List<Link> {
  claim every link in result { link.fits(left.well.layers, right.well.layers) }
  claim none_cross(result) and none_repeat(result)

  (some(left_at), some(right_at)) = (left.was_at, right.was_at) else return []
  links = @links(Ends { left: left_at, right: right_at })
  (left_before, right_before) = (@sites[left_at].well.layers, @sites[right_at].well.layers)
  if left.well.layers == left_before and right.well.layers == right_before { return links }

  kept = links.filter_map(link => Link {
    left: try find_again(left_before, left.well.layers, link.left),
    right: try find_again(right_before, right.well.layers, link.right),
  })

  all_fit = kept.all(link => link.fits(left.well.layers, right.well.layers))
  if not (all_fit and none_cross(kept) and none_repeat(kept)) {
    panic("a correction keeps the layers' order and materials")
  }

  kept
}

// Finds where a layer is after a correction. If only depths changed, it hasn't moved. Otherwise
// it's known by its material and its bottom, since a guess could put a link on the wrong layer.
fn find_again(before: [Layer], after: [Layer], at: Size) -> Size? {
  if before.map(layer => layer.material) == after.map(layer => layer.material) { return at }
  after.find(before[at])
}
