// A well's place in the line, and which other wells it can be linked to.
import ./link { Link }
import ./well { Well }

// A well, its links to the next well along the line, and its links to the far well of the pair that
// it begins.
pub data Site { well: Well, links: List<Link> = [], pair_links: List<Link> = [] }

// Two wells, by their places in the line.
pub data Ends { left: Size, right: Size }

// The gap numbered n lies between sites n and n + 1.
pub fn Ends.of_gap(gap: Size) -> Ends { Ends { left: gap, right: gap + 1 } }

pub fn Ends.are_neighbors(self) -> Bool { @right == @left + 1 }

// The position is between this gap's two wells, and isn't at either.
pub spec fn is_in_gap(sites: [Site], gap: Int, position: Int) -> Bool {
  0 <= gap < sites.size - 1 and sites[gap].well.position < position < sites[gap + 1].well.position
}

// Two full wells, with one or more wells between them that are all short.
pub spec fn is_pair(sites: [Site], left: Int, right: Int) -> Bool {
  0 <= left
    and left + 1 < right < sites.size
    and not sites[left].well.is_short
    and not sites[right].well.is_short
    and every between in left + 1..right { sites[between].well.is_short }
}

// The far well of the pair that begins at this one.
pub fn partner(sites: [Site], left: Size) -> Size? {
  claim if result is some(right) { is_pair(sites, left, right) }
  claim every right in 0..sites.size {
    if is_pair(sites, left, right) { result == right }
  }

  if left >= sites.size or sites[left].well.is_short { return none }
  short_count = try sites[left + 1..].find_where(site => not site.well.is_short)
  if short_count == 0 { none } else { left + 1 + short_count }
}

// The pair that this gap is between.
pub fn pair_around(sites: [Site], gap: Size) -> Ends? {
  require gap < sites.size
  claim if result is some(pair) {
    is_pair(sites, pair.left, pair.right) and pair.left <= gap < pair.right
  }

  claim every pair: Ends {
    if is_pair(sites, pair.left, pair.right) and pair.left <= gap < pair.right { result == pair }
  }

  left = try sites[..gap + 1].find_last_where(site => not site.well.is_short)
  Ends { left, right: try partner(sites, left) }
}

// Every two wells that can be linked, along the line. A pair comes after its last gap.
pub fn all_ends(sites: [Site]) -> List<Ends> {
  var found = List<Ends>()
  for gap in 0..sites.size - 1 {
    found.push(Ends.of_gap(gap))
    if pair_around(sites, gap) is some(pair) and pair.right == gap + 1 { found.push(pair) }
  }

  found
}

pub fn can_link(sites: [Site], ends: Ends) -> Bool {
  claim result
    == (ends.left + 1 == ends.right < sites.size or is_pair(sites, ends.left, ends.right))

  ends.right < sites.size and (ends.are_neighbors() or partner(sites, ends.left) == ends.right)
}

// Wells that are neither neighbors nor a pair, in this order, have none.
pub fn links_between(sites: [Site], ends: Ends) -> [Link] {
  if not can_link(sites, ends) { return [] }
  if ends.are_neighbors() { sites[ends.left].links } else { sites[ends.left].pair_links }
}
