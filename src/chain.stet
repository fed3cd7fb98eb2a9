// Chains of links through the short wells between a pair. A chain says that the layers at its two
// ends are the same, so the pair's own links can't cross it.
import ./link { Link }
import ./site { Ends, Site, is_pair, partner }

// `chain` gives the layers at the chain's two ends.
pub data Crossing { pair: Ends, link: Link, chain: Link }

// One link in each gap leads from layer `from` of the well `left` to layer `to` of the well
// `right`.
pub spec fn is_chained(sites: [Site], left: Int, from: Int, right: Int, to: Int) -> Bool {
  claim if result and left != right {
    0 <= left < sites.size and any first in sites[left].links { first.left == from }
  }

  if not 0 <= left < right <= sites.size { return left == right and from == to }
  any link in sites[right - 1].links {
    link.right == to and is_chained(sites, left, from, right - 1, link.left)
  }
}

pub spec fn is_crossing(sites: [Site], crossing: Crossing) -> Bool {
  (pair, chain) = (crossing.pair, crossing.chain)
  is_pair(sites, pair.left, pair.right)
    and sites[pair.left].pair_links.has(crossing.link)
    and is_chained(sites, pair.left, chain.left, pair.right, chain.right)
    and crossing.link.crosses(chain)
}

// The same wells, and no link that `more` doesn't have.
pub spec fn has_no_new_links(fewer: [Site], more: [Site]) -> Bool {
  fewer.size == more.size and every at in 0..more.size {
    fewer[at].well == more[at].well
      and (every link in fewer[at].links { more[at].links.has(link) })
      and every link in fewer[at].pair_links { more[at].pair_links.has(link) }
  }
}

proof fn chain_was_there(fewer: [Site], more: [Site], left: Int, from: Int, right: Int, to: Int) {
  require has_no_new_links(fewer, more)
  claim if is_chained(fewer, left, from, right, to) { is_chained(more, left, from, right, to) }

  if 0 <= left < right <= fewer.size {
    prove every link in fewer[right - 1].links {
      not is_chained(fewer, left, from, right - 1, link.left)
        or is_chained(more, left, from, right - 1, link.left)
    } by {
      chain_was_there(fewer, more, left, from, right - 1, link.left)
    }
  }
}

// Taking links away makes no new crossing.
pub proof fn crossing_was_there(fewer: [Site], more: [Site], crossing: Crossing) {
  require has_no_new_links(fewer, more)
  claim if is_crossing(fewer, crossing) { is_crossing(more, crossing) }

  (pair, chain) = (crossing.pair, crossing.chain)
  chain_was_there(fewer, more, pair.left, chain.left, pair.right, chain.right)
}

pub fn first_crossing(sites: [Site]) -> Crossing? {
  claim never panics
  claim terminates
  claim if result is some(found) { is_crossing(sites, found) }
  claim if result is none {
    every crossing: Crossing { not is_crossing(sites, crossing) }
  }

  for left, site in sites {
    invariant every crossing: Crossing {
      crossing.pair.left >= left or not is_crossing(sites, crossing)
    }

    if site.pair_links.is_empty() { continue }
    pair = Ends { left, right: partner(sites, left) else continue }
    for tried, first in site.links {
      invariant every crossing: Crossing {
        if crossing.pair == pair and is_crossing(sites, crossing) {
          every earlier in 0..tried { site.links[earlier].left != crossing.chain.left }
        }
      }

      for last in chain_ends(sites, pair, first.left) {
        chain = Link { left: first.left, right: last }
        if site.pair_links.first_where(own => own.crosses(chain)) is some(link) {
          return Crossing { pair, link, chain }
        }
      }
    }
  }

  none
}

// The layers of the pair's right well that chains reach from this layer of its left well.
fn chain_ends(sites: [Site], pair: Ends, from: Size) -> List<Size> {
  proved require pair.left <= pair.right <= sites.size
  claim every to: Size {
    result.has(to) == is_chained(sites, pair.left, from, pair.right, to)
  }

  var reached: List<Size> = [from]
  for gap in pair.left..pair.right {
    reached = sites[gap].links.filter(link => reached.has(link.left)).map(link => link.right)
  }

  reached
}
