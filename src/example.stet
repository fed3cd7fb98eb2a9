// A made-up village, for a newcomer to explore. The school's pump is set too high, on purpose.
import ./link { Link }
import ./section { Section }
import ./site { Ends }
import ./well { Water, Well, parse_log }

pub fn village() -> Section {
  build() catch _ { panic("the example's wells and links are valid") }
}

fn build() -> Section {
  var section = Section.new()
  for well in wells() { _ = section.add(well) }

  links: List<List<(Size, Size)>> = [
    [(0, 0), (1, 1), (2, 2)],
    [(0, 0), (1, 1), (1, 3), (2, 4)],
    [(0, 0), (3, 1), (4, 2)],
  ]
  for gap, pairs in links {
    for (left, right) in pairs { section.link(Ends.of_gap(gap), Link { left, right }) }
  }

  section
}

fn wells() -> List<Well> {
  [
    Well {
      name: "School",
      position: 0,
      ground: 11_200,
      layers: parse_log("clay 9, sand 17.5, rock 36").0,
      water: Water { wet: 1000, dry: 1650 },
      intake: 1500,
    },
    Well {
      name: "Market",
      position: 14_000,
      ground: 10_750,
      layers: parse_log("clay 5, sand 21, rock 33").0,
      water: Water { wet: 650, dry: 1300 },
      intake: 1800,
    },
    Well {
      name: "Ford",
      position: 30_000,
      ground: 10_200,
      layers: parse_log("clay 2.5, sand 9, clay 14.25, sand 22, rock 27").0,
      water: Water { wet: 250, dry: 800 },
      intake: 1800,
    },
    Well {
      name: "Clinic",
      position: 42_000,
      ground: 10_600,
      layers: parse_log("clay 13, sand 19, rock 32").0,
      water: Water { wet: 700, dry: 1350 },
    },
  ]
}
