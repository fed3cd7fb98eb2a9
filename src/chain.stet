// Chains of links through the short wells between a pair. A chain says that the layers at its two
// ends are the same, so the pair's own links can't cross it.
import ./link { Link }
import ./site { Ends, Site, is_pair, partner }

// `chain` gives the layers at the chain's two ends.
pub data Crossing { pair: Ends, link: Link, chain: Link }

// One link in each gap leads from layer `from` of the well `left` to layer `to` of the well
// `right`.
pub spec fn is_chained(sites: [Site], left: Int, from: Int, right: Int, to: Int) -> Bool {
  claim if result and left != right {
    0 <= left < sites.size and any first in sites[left].links { first.left == from }
  }

  if not 0 <= left < right <= sites.size { return left == right and from == to }
  any link in sites[right - 1].links {
    link.right == to and is_chained(sites, left, from, right - 1, link.left)
  }
}

pub spec fn is_crossing(sites: [Site], crossing: Crossing) -> Bool {
  (pair, chain) = (crossing.pair, crossing.chain)
  is_pair(sites, pair.left, pair.right)
    and sites[pair.left].pair_links.has(crossing.link)
    and is_chained(sites, pair.left, chain.left, pair.right, chain.right)
    and crossing.link.crosses(chain)
}

pub fn first_crossing(sites: [Site]) -> Crossing? {
  claim if result is some(found) { is_crossing(sites, found) }
  claim if result is none {
    every crossing: Crossing { not is_crossing(sites, crossing) }
  }

  for left, site in sites {
    invariant every crossing: Crossing {
      crossing.pair.left >= left or not is_crossing(sites, crossing)
    }

    if site.pair_links.is_empty() { continue }
    pair = Ends { left, right: partner(sites, left) else continue }
    for tried, first in site.links {
      invariant every crossing: Crossing {
        if crossing.pair == pair and is_crossing(sites, crossing) {
          every earlier in 0..tried { site.links[earlier].left != crossing.chain.left }
        }
      }

      for last in chain_ends(sites, pair, first.left) {
        chain = Link { left: first.left, right: last }
        if site.pair_links.first_where(own => own.crosses(chain)) is some(link) {
          return Crossing { pair, link, chain }
        }
      }
    }
  }

  none
}

// The layers of the pair's right well that chains reach from this layer of its left well.
fn chain_ends(sites: [Site], pair: Ends, from: Size) -> List<Size> {
  proved require pair.left <= pair.right <= sites.size
  claim every to: Size {
    result.has(to) == is_chained(sites, pair.left, from, pair.right, to)
  }

  var reached: List<Size> = [from]
  for gap in pair.left..pair.right {
    invariant every to: Size {
      reached.has(to) == is_chained(sites, pair.left, from, gap, to)
    }

    reached = sites[gap].links.filter(link => reached.has(link.left)).map(link => link.right)
  }

  reached
}
