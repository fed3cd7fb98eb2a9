import ./section { Section }
import ./test_helpers/samples { crowded, well_at }

const pair = Ends { left: 0, right: 3 }

// A pair, and a chain from its left well's middle layer that splits on its way to the right well's.
fn chained() -> Section {
  var section = Section.new()
  for at, log in ["", ", short", ", short", ""] {
    _ = section.add(well_at(at * 100, "sand 1, sand 2, sand 3{log}"))
  }

  for (gap, left, right) in [(0, 1, 0), (1, 0, 0), (1, 0, 2), (2, 2, 1)] {
    section.link(Ends.of_gap(gap), Link { left, right })
  }

  section
}

test "a pair's link can share an end with a chain, but not cross it" {
  var section = chained()
  link = Link { left: each(0..3), right: each(0..3) }
  if (link.left - link.right).abs() == 2 {
    expect section.link(pair, link) fails :crosses_chain(crossing)
      and crossing == Crossing { pair, link, chain: Link { left: 1, right: 1 } }
    expect section == chained()
  } else {
    section.link(pair, link)
  }
}

test "the link that would complete a chain across a pair's link is refused, in any gap" {
  (gap, left, right): (Size, Size, Size) = each((0, 1, 0), (1, 0, 2), (2, 2, 1))
  var section = chained()
  section.unlink(Ends.of_gap(gap), Link { left, right })
  section.link(pair, Link { left: 0, right: 2 })
  before = copy section
  expect section.link(Ends.of_gap(gap), Link { left, right }) fails :crosses_chain(_)
  expect section == before
}

// Joins the links of one gap after another, end to end.
fn joined(gaps: [List<Link>]) -> List<Link> {
  if gaps.size == 1 { return gaps[0] }
  rest = joined(gaps[1..])
  gaps[0].flat_map(first => {
    rest.filter(next => next.left == first.right).map(next => Link { ..next, left: first.left })
  })
}

fn has_any_crossing(sites: [Site]) -> Bool {
  full = List.filled_by(sites.size, at => at).filter(at => not sites[at].well.is_short)
  for at in 1..full.size {
    (left, right) = (full[at - 1], full[at])
    chains = joined(sites[left..right].map(site => copy site.links))
    if sites[left].pair_links.any(link => chains.any(chain => link.crosses(chain))) { return true }
  }

  sites.any(site => not link.none_cross(site.links) or not link.none_cross(site.pair_links))
}

test "any link of one material is refused just when something would then cross" (seed: u32) {
  section = crowded(seed)
  for at, site in section.sites[..section.sites.size - 1] {
    for far in [at + 1, partner(section.sites, at) else at + 1] {
      for left in 0..site.well.layers.size {
        for right in 0..section.sites[far].well.layers.size {
          new = Link { left, right }
          if not new.fits(site.well.layers, section.sites[far].well.layers) { continue }

          var forced = copy section.sites, linked = copy section, is_refused = false
          if far == at + 1 { forced[at].links.push(new) } else { forced[at].pair_links.push(new) }
          linked.link(Ends { left: at, right: far }, new) catch _ { is_refused = true }
          expect is_refused == has_any_crossing(forced)
        }
      }
    }
  }
}
