// The line of wells and the links between them: everything that the mechanic has said about the
// ground.
import json { Json }
import ./length { Position }
import ./link { Link, none_cross, none_repeat }
import ./well { Layer, Well }

// A well, and its links to the next well along the line.
pub data Site { well: Well, links: List<Link> = [] }

// The gap numbered n lies between sites n and n + 1.
pub type Section { pub readonly sites: List<Site> = [] }
  // allow(slow-guard): even a thousand wells are checked in a moment, once, as the file is read.
  claim every later in 0..@sites.size {
    every earlier in 0..later { @sites[earlier].well.position < @sites[later].well.position }
  },
    "the wells must be in order along the line, each at its own position"
  claim every gap in 0..@sites.size {
    every link in @sites[gap].links {
      gap + 1 < @sites.size and link.fits(@sites[gap].well.layers, @sites[gap + 1].well.layers)
    }
  },
    "a link must join two layers of one material in neighboring wells"
  claim every site in @sites { none_cross(site.links) }, "links must not cross"
  claim every site in @sites { none_repeat(site.links) }, "a link must be listed only once"

pub Section is Json

pub data PositionTaken { name: Text }

pub type LinkRefusal = different_materials | crosses(Link)

pub fn Section.new() -> Section { Section {} }

pub fn Section.well_at(self, position: Position) -> Size? {
  @sites.find_where(site => site.well.position == position)
}

pub fn Section.link_count(self) -> Int { @sites.sum(site => site.links.size) }

// The same sites, except that the gap before this place in the line has no links.
spec fn opened_before(sites: [Site], at: Int) -> [Site] {
  if not 0 < at <= sites.size { return sites }
  sites.with_item_at(at - 1, Site { well: sites[at - 1].well })
}

spec fn wells_of(sites: [Site]) -> [Well] { sites.map(site => site.well) }

// Nothing differs but the links in this gap.
pub spec fn differs_only_in_gap(before: [Site], after: [Site], gap: Int) -> Bool {
  after.size == before.size and every at in 0..before.size {
    after[at].well == before[at].well and (at == gap or after[at].links == before[at].links)
  }
}

// Returns the new well's place in the line. If it stands between two wells, those are no longer
// neighbors, so their links to each other go.
pub fn Section.add(edit self, take well: Well) -> Size {
  claim fails == (old @sites).any(site => site.well.position == (old well).position)
  claim if fails { identical(self, old self) }
  claim if succeeds {
    result < @sites.size
      and @sites.size == (old @sites).size + 1
      and @sites[result].well == old well
  }

  claim if succeeds {
    @sites[result].links.is_empty() and @sites.without(result) == opened_before(old @sites, result)
  }

  if @well_at(well.position) is some(other) { fail PositionTaken { name: @sites[other].well.name } }
  at = @sites.find_where(site => site.well.position > well.position) else @sites.size
  if at > 0 { @sites[at - 1].links.clear() }
  @sites.insert(at, Site { well })
  at
}

pub fn Section.remove(edit self, at: Size) {
  require at < @sites.size
  claim @sites.size == (old @sites).size - 1
  claim @sites == opened_before(old @sites, at).without(at)

  if at > 0 { @sites[at - 1].links.clear() }
  _ = @sites.remove(at)
}

pub fn Section.link(edit self, gap: Size, link: Link) {
  require gap + 1 < @sites.size
  require link.left < @sites[gap].well.layers.size, link.right < @sites[gap + 1].well.layers.size
  spec left = (old @sites)[gap].well.layers[link.left]
  spec right = (old @sites)[gap + 1].well.layers[link.right]
  spec before = (old @sites)[gap].links
  claim fails == (left.material != right.material or before.any(other => link.crosses(other)))
  claim if fails { identical(self, old self) }
  claim differs_only_in_gap(old @sites, @sites, gap)
  claim if succeeds {
    @sites[gap].links == if before.has(link) { before } else { before + [link] }
  }

  if not link.fits(@sites[gap].well.layers, @sites[gap + 1].well.layers) {
    fail LinkRefusal.different_materials
  }

  if @sites[gap].links.first_where(other => link.crosses(other)) is some(crossed) {
    fail LinkRefusal.crosses(crossed)
  }

  @sites[gap].links.push_unique(link)
}

pub fn Section.unlink(edit self, gap: Size, link: Link) {
  require gap < @sites.size
  claim differs_only_in_gap(old @sites, @sites, gap)

  // The other branches of a layer that splits stay linked.
  claim every other: Link {
    @sites[gap].links.has(other) == (other != link and (old @sites)[gap].links.has(other))
  }

  @sites[gap].links.retain(other => other != link)
}

// Corrects a well's record, and returns its place in the line. If it has the same neighbors, it
// keeps the links of each layer that can still be recognized.
pub fn Section.correct(edit self, at: Size, well: Well) -> Size {
  require at < @sites.size
  claim fails == any other in 0..(old @sites).size {
    other != at and (old @sites)[other].well.position == well.position
  }

  claim if fails { identical(self, old self) }
  claim if succeeds {
    result < @sites.size
      and @sites[result].well == well
      and wells_of(@sites).without(result) == wells_of(old @sites).without(at)
  }

  claim if succeeds and result == at {
    every gap in 0..@sites.size {
      gap == at - 1 or gap == at or @sites[gap].links == (old @sites)[gap].links
    }
  }

  var corrected = copy self
  corrected.remove(at)
  new_at = corrected.add(well)
  if new_at == at {
    before = @sites[at].well.layers
    for link in @sites[at].links {
      left = find_again(before, well.layers, link.left) else continue
      corrected.restore_link(at, Link { ..link, left })
    }

    if at > 0 {
      for link in @sites[at - 1].links {
        right = find_again(before, well.layers, link.right) else continue
        corrected.restore_link(at - 1, Link { ..link, right })
      }
    }
  }

  self = corrected
  new_at
}

fn Section.restore_link(edit self, gap: Size, link: Link) {
  claim differs_only_in_gap(old @sites, @sites, gap)

  @link(gap, link) catch _ { panic("a correction keeps the layers' order and materials") }
}

// Finds where a layer is after a correction. If only depths changed, it hasn't moved. Otherwise
// it's known by its material and its bottom, since a guess could put a link on the wrong layer.
fn find_again(before: [Layer], after: [Layer], at: Size) -> Size? {
  if before.map(layer => layer.material) == after.map(layer => layer.material) { return at }
  after.find(before[at])
}
