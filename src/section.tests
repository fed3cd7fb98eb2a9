import random
import ./example
import ./test_helpers/samples { Sketch, build, crowded, neighbors, random_well, well_at }

fn links_of(section: Section, gap: Size) -> List<(Size, Size)> {
  section.sites[gap].links.map(link => (link.left, link.right))
}

fn linked_neighbors() -> Section {
  neighbors("clay 4, sand 9, rock 20", "clay 2, sand 12, rock 15", [(0, 0), (1, 1), (2, 2)])
}

test "wells stand in order along the line, and no two share a spot" {
  var section = neighbors("clay 1", "clay 1")
  expect section.add(well_at(-5, "sand 1")) == 0
  expect section.add(well_at(100, "sand 1")) fails PositionTaken { name: "W100" }
  expect section.sites.map(site => site.well.name) == ["W-5", "W0", "W100"]
}

test "a link that would cross another is refused" {
  var section = neighbors("clay 4, sand 9", "sand 3, clay 8", [(0, 1)])
  expect section.link(Ends.of_gap(0), Link { left: 1, right: 0 }) fails :crosses(Link {
    left: 0,
    right: 1,
  })

  section.unlink(Ends.of_gap(0), Link { left: 0, right: 1 })
  section.link(Ends.of_gap(0), Link { left: 1, right: 0 })
  expect links_of(section, 0) == [(1, 0)]
}

test "clay can't be the same layer as sand" {
  expect neighbors("clay 4", "sand 3", [(0, 0)]) fails :different_materials
}

test "one layer can split in two" {
  expect links_of(neighbors("sand 9", "sand 3, clay 5, sand 9", [(0, 0), (0, 2)]), 0).size == 2
}

test "unlinking one branch of a split layer keeps the other" {
  var section = neighbors("sand 9", "sand 3, clay 5, sand 9", [(0, 0), (0, 2)])
  section.unlink(Ends.of_gap(0), Link { left: 0, right: 0 })
  expect links_of(section, 0) == [(0, 2)]

  section = neighbors("sand 3, clay 5, sand 9", "sand 9", [(0, 0), (2, 0)])
  section.unlink(Ends.of_gap(0), Link { left: 2, right: 0 })
  expect links_of(section, 0) == [(0, 0)]
}

test "wells that stop being neighbors lose their links" {
  var section = linked_neighbors()
  _ = section.add(well_at(200, "clay 3"))
  expect section.link_count() == 3
  _ = section.add(well_at(50, "clay 3"))
  expect section.link_count() == 0

  section = linked_neighbors()
  section.remove(each(0, 1))
  expect section.link_count() == 0
}

test "correcting depths or a position keeps the links" {
  var section = linked_neighbors()
  expect section.correct(0, well_at(10, "clay 5, sand 8, rock 21")) == 0
  expect section.correct(1, well_at(90, "clay 1, sand 2, rock 3")) == 1
  expect links_of(section, 0) == [(0, 0), (1, 1), (2, 2)]
}

test "links follow their layers when layers are added or taken out" {
  var section = linked_neighbors()
  _ = section.correct(0, well_at(0, "sand 1, clay 4, sand 9, rock 20"))
  expect links_of(section, 0) == [(1, 0), (2, 1), (3, 2)]
  _ = section.correct(1, well_at(100, "sand 12, rock 15"))
  expect links_of(section, 0) == [(2, 0), (3, 1)]
}

test "a layer that may not be the same one after a correction loses its links" {
  var section = linked_neighbors()
  _ = section.correct(0, well_at(0, "clay 4, sand 10, clay 12, rock 20"))
  expect links_of(section, 0) == [(0, 0), (3, 2)]
  _ = section.correct(1, well_at(100, "sand 2, sand 12, rock 15"))
  expect links_of(section, 0) == [(3, 2)]
}

test "a well that moves past its neighbor loses its links" {
  var section = linked_neighbors()
  expect section.correct(0, well_at(150, "clay 4, sand 9, rock 20")) == 1
  expect section.link_count() == 0
}

test "a well that moves past its neighbor leaves the links in other gaps" {
  var section = example.village()
  expect section.correct(0, well_at(200, "clay 4")) == 1
  expect section.sites.map(site => site.links.size) == [0, 0, 3, 0]
}

test "a well can't be moved onto another" {
  var section = linked_neighbors()
  expect section.correct(0, well_at(100, "clay 4")) fails PositionTaken { .. }
  expect section == linked_neighbors()
}

test "a correction changes only that well" (sketches: List<Sketch>, new: Sketch) {
  before = build(sketches)
  for at, site in before.sites {
    var section = copy before
    _ = section.correct(at, site.well)
    expect section == before

    well = Well { ..new.well(), position: site.well.position }
    _ = section.correct(at, well)
    for other, each_site in section.sites {
      expect each_site.well == if other == at { well } else { before.sites[other].well }
    }
  }
}

test "a pair keeps its links while short wells come and go between them" {
  var section = linked_neighbors()
  _ = section.add(well_at(50, "clay 3, short"))
  _ = section.add(well_at(70, "clay 3, short"))
  expect section.links(Ends { left: 0, right: 3 }) == linked_neighbors().sites[0].links
  expect section.sites.all(site => site.links.is_empty())

  _ = section.correct(1, well_at(-50, "clay 3, short"))
  section.remove(2)
  section.remove(0)
  expect section == linked_neighbors()
}

test "a pair loses its links when a full well comes between them, or one of them is made short" {
  var section = linked_neighbors()
  _ = section.add(well_at(50, "clay 3, short"))
  (at, well) =
    each((1, well_at(50, "clay 3")), (2, well_at(100, "clay 2, sand 12, rock 15, short")))
  _ = section.correct(at, well)
  expect section.link_count() == 0
}

test "correcting a full well's depths keeps its pair's links, and they follow added layers" {
  var section = linked_neighbors()
  _ = section.add(well_at(50, "clay 3, short"))
  _ = section.correct(0, well_at(0, "clay 5, sand 8, rock 21"))
  _ = section.correct(2, well_at(100, "rock 1, clay 2, sand 13, rock 15"))
  expect section.sites[0].pair_links == [Link { left: 0, right: 1 }, Link { left: 2, right: 3 }]
}

// Every two wells that can be linked: neighbors, or full wells with only short ones between them.
// This is a slow model, so it doesn't use site.stet.
fn linkable(section: Section) -> List<Ends> {
  wells = section.sites.map(site => site.well)
  var found = List<Ends>()
  for left in 0..wells.size {
    for right in left + 1..wells.size {
      are_full = not wells[left].is_short and not wells[right].is_short
      if right == left + 1 or (are_full and wells[left + 1..right].all(well => well.is_short)) {
        found.push(Ends { left, right })
      }
    }
  }

  found
}

test "Tab's order has every gap, and each pair after its last gap" (seed: u32) {
  section = crowded(seed)
  expect site.all_ends(section.sites)
    == linkable(section).sorted_by(ends => (ends.right, -ends.left))
}

// A layer as the mechanic knows it: by its well's name, its material and its bottom.
type Named = (Text, Layer)

fn named_links(section: Section) -> List<(Named, Named)> {
  linkable(section).flat_map(ends => {
    (left, right) = (section.sites[ends.left].well, section.sites[ends.right].well)
    section.links(ends)
      .map(link => ((left.name, left.layers[link.left]), (right.name, right.layers[link.right])))
  })
}

test "after any edit, a link is kept just if its layers are, and its wells can still be linked" (
  seed: u32,
) {
  before = crowded(seed)
  var rng = random.new(seed + u64(1)), after = copy before
  at = rng.below(before.sites.size)
  var well = copy before.sites[at].well
  position = rng.below(before.sites[before.sites.size - 1].well.position + 9000) - 3000
  if before.well_at(position) is not none { return }

  match each(0..6) {
    0 => _ = after.add(random_well(edit rng, position))
    1 => after.remove(at)
    2 => _ = after.correct(at, Well { ..well, position })
    3 => _ = after.correct(at, Well { ..well, is_short: not well.is_short })
    4 => _ = after.correct(at, Well { ..well, position, is_short: not well.is_short })
    else => {
      if well.layers.size > 1 { _ = well.layers.remove(rng.below(well.layers.size)) }
      _ = after.correct(at, well)
    }
  }

  expected = named_links(before).filter(((from, to)) => linkable(after).any(ends => {
    (left, right) = (after.sites[ends.left].well, after.sites[ends.right].well)
    (left.name, right.name) == (from.0, to.0) and left.layers.has(from.1) and right.layers.has(to.1)
  }))

  expect after.link_count() == expected.size
  expect expected.all(link => named_links(after).has(link))
}
