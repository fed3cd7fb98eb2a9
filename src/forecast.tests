import ./length { max_depth, max_position }
import ./test_helpers/samples { Sketch, build, found_at, neighbors, spots_between, well_at }
import ./well { Material, Water }

test "a quarter of the way across, depths are a quarter of the way between" {
  section = neighbors("clay 4, sand 12, rock 20", "clay 8, rock 16", [(0, 0), (2, 1)])
  expect found_at(section, 2500).strata == [
    Stratum { material: :clay, top: 0, bottom: 500 },
    Stratum { material: :sand, top: 500, bottom: 1100, taper: :to_right },
    Stratum { material: :rock, top: 1100, bottom: 1900 },
  ]
}

test "nothing is predicted beyond the outermost wells" {
  expect at(neighbors("clay 4", "clay 8"), each(-1, 10_001)) is none
  expect at(Section.new(), 0) is none

  var lone = Section.new()
  _ = lone.add(well_at(0, "clay 4"))
  expect at(lone, each(-1, 1)) is none and found_at(lone, 0).known_depth() == 400
}

test "the ground and the water slope between wells" {
  var section = Section.new()
  _ = section.add(Well {
    ..well_at(0, "sand 30"),
    ground: -300,
    water: Water { wet: 300, dry: 1000 },
  })

  _ = section.add(Well {
    ..well_at(90, "sand 30"),
    ground: 600,
    water: Water { wet: 600, dry: 1001 },
  })

  _ = section.add(Well { ..well_at(200, "sand 30"), water: Water { wet: 600 } })
  expect found_at(section, 3000).ground == 0
  expect found_at(section, 3000).water == Levels { wet: 400, dry: :at(1001) }
  expect found_at(section, 9001).water == Levels { wet: 600, dry: :unknown }
}

test "beside a well that dries up, the water's least depth is rounded to the deeper side" {
  var section = Section.new()
  _ = section.add(Well { ..well_at(0, "sand 12"), water: Water { dries_up: true } })
  _ = section.add(Well { ..well_at(90, "sand 30"), water: Water { dry: 1201 } })
  _ = section.add(Well { ..well_at(-90, "sand 30"), water: Water { dry: 300 } })
  expect found_at(section, 1).water.dry == :over(1201)
  expect found_at(section, -3001).water.dry == :over(900)
  expect found_at(section, 0).water.dry == :dries_up
  expect found_at(section, 9000).water.dry == :at(1201)
}

test "the largest numbers don't overflow" {
  var section = Section.new()
  for side in [-1, 1] {
    _ = section.add(Well {
      ..well_at(0, "rock 20000"),
      position: side * max_position,
      ground: side * max_depth,
      water: Water { wet: max_depth, dry: max_depth },
    })
  }

  found = found_at(section, max_position - 1)
  expect found.ground == max_depth
    and found.known_depth() == max_depth
    and found.water.dry == :at(max_depth)
}

// However the layers are linked, the amount of each material changes evenly across a gap.
test "strata are stacked, and hold a blend of both wells' materials" (sketches: List<Sketch>) {
  section = build(sketches)
  for gap in 0..section.sites.size - 1 {
    // The ground between a pair follows another rule, which parts.tests checks.
    if pair_around(section.sites, gap) is not none { continue }
    (left, right) = (section.sites[gap].well, section.sites[gap + 1].well)
    for position in spots_between(left, right) {
      found = found_at(section, position)
      var depth = 0
      for stratum in found.strata {
        expect stratum.top == depth and stratum.bottom > depth
        depth = stratum.bottom
      }

      expect min(left.depth(), right.depth()) <= depth <= max(left.depth(), right.depth())
      expect found.water.is_in_order()

      share = F64(position - left.position) / F64(right.position - left.position)
      for material in Material.all {
        expected = amount(recorded(left), material) * (1.0 - share)
          + amount(recorded(right), material) * share

        // Rounding moves each band's thickness by less than a centimetre.
        expect (amount(found, material) - expected).abs()
          < F64(left.layers.size + right.layers.size)
      }
    }
  }
}

fn amount(found: Forecast, material: Material) -> F64 {
  F64(found.strata.sum(stratum => if stratum.material == material {
    stratum.bottom - stratum.top
  } else {
    0
  }))
}
