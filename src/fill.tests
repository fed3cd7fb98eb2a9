import ./section { Section }
import ./test_helpers/samples { neighbors }

// Each band's material, and its bottom at the left and right wells in metres.
fn outline(section: Section) -> List<(Material, Int, Int)> {
  bands(section.sites[0].well.layers, section.sites[1].well.layers, section.sites[0].links)
    .map(band => (band.material, band.left.bottom / 100, band.right.bottom / 100))
}

test "linked layers join" {
  section = neighbors("clay 4, rock 20", "clay 9, rock 15", [(1, 1), (0, 0)])
  expect outline(section) == [(:clay, 4, 9), (:rock, 20, 15)]
}

test "a layer that the next well doesn't have tapers to nothing there" {
  section = neighbors("clay 4, sand 10, rock 20", "clay 9, rock 15", [(0, 0), (2, 1)])
  expect outline(section) == [(:clay, 4, 9), (:sand, 10, 9), (:rock, 20, 15)]
}

test "layers with no links lie in order of depth, and the left one wins a tie" {
  expect outline(neighbors("clay 10, rock 20", "sand 4, rock 30"))
    == [(:sand, 0, 4), (:clay, 10, 4), (:rock, 20, 4), (:rock, 20, 30)]
  expect outline(neighbors("clay 5", "sand 5")) == [(:clay, 5, 0), (:sand, 5, 5)]
}

test "a link holds however far apart its layers are in depth" {
  section = neighbors("sand 2, rock 9", "clay 50, sand 60", [(0, 1)])
  expect outline(section) == [(:clay, 0, 50), (:sand, 2, 60), (:rock, 9, 60)]
}

test "a layer that splits in three is shared among all of its branches" {
  expect outline(neighbors("sand 12", "sand 1, sand 3, sand 6", [(0, 0), (0, 1), (0, 2)]))
    == [(:sand, 2, 1), (:sand, 6, 3), (:sand, 12, 6)]
}

test "a layer splits around a wedge, in proportion to its branches" {
  expect outline(neighbors("sand 12", "sand 2, clay 5, sand 9", [(0, 0), (0, 2)]))
    == [(:sand, 4, 2), (:clay, 4, 5), (:sand, 12, 9)]
  expect outline(neighbors("sand 2, clay 5, sand 9", "sand 12", [(0, 0), (2, 0)]))
    == [(:sand, 2, 4), (:clay, 5, 4), (:sand, 9, 12)]
}
