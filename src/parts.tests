import ./length { Position, max_depth, max_position }
import ./site { pair_around }
import ./stratum { Taper }
import ./test_helpers/samples { Sketch, build, crowded, found_at, spots_between, well_at }
import ./well { Material, Well }

// A layer of the slow model. The model follows "Short wells" in README.md and "Layers" in NOTES.md,
// and rounds nothing.
data Bed { material: Material, taper: Taper?, bottom: F64 }

fn blend(left: Well, right: Well, position: Position, from: Int, to: Int) -> F64 {
  share = F64(position - left.position) / F64(right.position - left.position)
  F64(from) + F64(to - from) * share
}

fn bed(band: Band, bottom: F64) -> Bed {
  taper: Taper? = match band.source {
    :linked(_) => none
    :left_only(_) => :to_right
    :right_only(_) => :to_left
  }

  Bed { material: band.material, taper, bottom }
}

fn upper_beds(section: Section, gap: Size, position: Position) -> List<Bed> {
  (left, right) = (section.sites[gap].well, section.sites[gap + 1].well)
  links = section.sites[gap].links
  var on_left: List<well.Layer> = copy left.layers, on_right: List<well.Layer> = copy right.layers
  while not left.is_short
      and on_left.size > 0
      and links.all(link => link.left != on_left.size - 1) {
    _ = on_left.pop()
  }

  while not right.is_short
      and on_right.size > 0
      and links.all(link => link.right != on_right.size - 1) {
    _ = on_right.pop()
  }

  fill.bands(on_left, on_right, links)
    .map(band => bed(band, blend(left, right, position, band.left.bottom, band.right.bottom)))
}

fn lower_beds(section: Section, pair: Ends, position: Position, ground: F64) -> List<Bed> {
  (left, right) = (section.sites[pair.left].well, section.sites[pair.right].well)
  var bands = fill.bands(left.layers, right.layers, section.sites[pair.left].pair_links)
  loop {
    (on_left, on_right): (Size?, Size?) = match bands[0].source {
      :linked(link) => (some(link.left), some(link.right))
      :left_only(at) => (some(at), none)
      :right_only(at) => (none, some(at))
    }

    if on_left is some(at) and section.sites[pair.left].links.all(link => link.left <= at) { break }
    if on_right is some(at) and section.sites[pair.right - 1].links.all(link => link.right <= at) {
      break
    }

    _ = bands.remove(0)
  }

  bands.map(band => {
    (from, to) = (left.ground - band.left.bottom, right.ground - band.right.bottom)
    bed(band, ground - blend(left, right, position, from, to))
  })
}

// At each depth, the ground is the first of the beds that ends below it. That's tried a centimetre
// inside both ends of every bed and of every stratum.
fn check_strata(strata: [Stratum], beds: [Bed]) {
  var top = 0
  for stratum in strata {
    expect stratum.top == top and stratum.bottom > top
    expect beds.any(each => (each.bottom - F64(stratum.bottom)).abs() <= 1.0)
    top = stratum.bottom
  }

  expect beds.all(each => each.bottom <= F64(top) + 1.0)
  edges = [0.0] + beds.map(each => each.bottom) + strata.map(stratum => F64(stratum.bottom))
  for depth in edges.flat_map(edge => [edge - 1.001, edge + 1.001][..]) {
    if depth < 0.0 or beds.any(each => (each.bottom - depth).abs() <= 1.0) { continue }
    expected = beds.first_where(each => depth < each.bottom)
    found = strata.first_where(stratum => depth < F64(stratum.bottom))
    expect found?.material == expected?.material
    if found is some(stratum) and expected is some(each) { expect stratum.taper == each.taper }
  }
}

fn check_short_well(section: Section, pair: Ends, short: Well) {
  strata = found_at(section, short.position).strata
  record = short.layers.map(layer => Bed {
    material: layer.material,
    taper: none,
    bottom: F64(layer.bottom),
  })

  check_strata(strata, record + lower_beds(section, pair, short.position, F64(short.ground)))
  expect strata
      .filter(stratum => not stratum.is_below_hole)
      .map(stratum => (stratum.material, stratum.bottom))
    == short.layers.map(layer => (layer.material, Size(layer.bottom)))
}

fn check_pairs(section: Section) {
  for gap in 0..section.sites.size - 1 {
    pair = pair_around(section.sites, gap) else continue
    (left, right) = (section.sites[gap].well, section.sites[gap + 1].well)
    if left.is_short { check_short_well(section, pair, left) }
    for position in spots_between(left, right) {
      ground = blend(left, right, position, left.ground, right.ground)
      check_strata(
        found_at(section, position).strata,
        upper_beds(section, gap, position) + lower_beds(section, pair, position, ground),
      )
    }
  }
}

test "between any pair, the layers are stacked, and are the model's to within a centimetre" (
  seed: u32,
  sketches: List<Sketch>,
) {
  check_pairs(crowded(seed))
  check_pairs(build(sketches))
}

// Two full wells of 40 m on level ground, and a short one halfway between them.
fn trio(short_log: Str, short_ground: Int) -> Section {
  var section = samples.neighbors("sand 20, rock 40", "sand 20, rock 40", [(0, 0), (1, 1)])
  _ = section.add(Well { ..well_at(50, short_log), ground: short_ground })
  section
}

test "a short well that's deeper than the pair hides their layers" {
  expect found_at(trio("clay 50, short", 0), 4500).strata
    == [Stratum { material: :clay, top: 0, bottom: 4500, taper: :to_left }]
}

test "layers that would be in the open air above a valley are left out" {
  expect found_at(trio("clay 1, short", -6000), 2500).strata == [
    Stratum { material: :clay, top: 0, bottom: 50, taper: :to_left },
    Stratum { material: :rock, top: 50, bottom: 1000 },
  ]
}

test "the parts meet in one layer of sand, unless the lower sand thins" {
  var section = trio("sand 10, short", 0)
  section.link(Ends.of_gap(0), Link { left: 0, right: 0 })
  expect found_at(section, 2500).strata.map(stratum => stratum.bottom) == [2000, 4000]

  _ = section.correct(2, well_at(100, "rock 1, rock 2"))
  _ = section.correct(1, well_at(50, "sand 1, short"))
  expect found_at(section, 2500).strata.map(stratum => (stratum.bottom, stratum.taper))
    == [(1050, none), (1550, some(Taper.to_right)), (3050, some(Taper.to_right))]
}

test "under the highest hill, a layer can be deeper than any that's recorded" {
  var section = Section.new()
  for side in [-1, 1] {
    well = Well { ..well_at(0, "rock 20000"), position: side * max_position, ground: -max_depth }
    _ = section.add(well)
  }

  _ = section.add(Well { ..well_at(0, "clay 1, short"), ground: max_depth })
  expect found_at(section, 1).known_depth() == 3 * max_depth
}
