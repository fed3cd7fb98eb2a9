// Wells and sections for other modules' tests.
import ./length { Depth, Position }
import ./link { Link }
import ./section { Section }
import ./well { Layer, Material, Water, Well, parse_log }

// A well on level ground, whose position is in metres.
pub fn well_at(metres: Int, log: Str) -> Well {
  (layers, is_short) = parse_log(log)
  Well { name: "W{metres}", position: metres * 100, ground: 0, layers, is_short }
}

// Two wells, 100 m apart.
pub fn pair(left: Str, right: Str, links: [(Size, Size)] = []) -> Section {
  var section = Section.new()
  _ = section.add(well_at(0, left))
  _ = section.add(well_at(100, right))
  for (from, to) in links { section.link(0, Link { left: from, right: to }) }
  section
}

pub type Thickness = Int where 1 <= it <= 5000

// Wells 100 m apart, named W0, W100 and so on, with the same water and each with its own intake.
pub fn pumps(water: Water, intakes: [Depth?]) -> Section {
  var section = Section.new()
  for at, intake in intakes {
    _ = section.add(Well { ..well_at(at * 100, "sand 30"), water, intake })
  }

  section
}

pub type Season = wet | dry

// What a generated well and its links are made from. A generated Section seldom has any links.
pub data Sketch {
  position: Position,
  ground: i16,
  first: (Material, Thickness),
  rest: List<(Material, Thickness)>,
  is_short: Bool,
  water: (u16, u16)?,
  unmeasured: Season?,
  // Whether that's why it has no dry season level, if it has none.
  dries_up: Bool,
  intake: u16?,
  links: List<(u8, u8)>,
}

pub fn Sketch.well(self) -> Well {
  var layers: List<Layer> = [Layer { material: @first.0, bottom: @first.1 }]
  for (material, thickness) in @rest.first_items(12) {
    layers.push(Layer { material, bottom: layers[layers.size - 1].bottom + thickness })
  }

  var water = Water {}
  if @water is some((wet, fall)) {
    if @unmeasured != :wet { water.wet = Depth(wet) }
    if @unmeasured != :dry { water.dry = Int(wet) + fall }
  }

  if @dries_up and water.dry is none {
    bottom = layers[layers.size - 1].bottom
    water = Water { wet: water.wet.map(wet => min(wet, bottom)), dries_up: true }
  }

  intake: Depth? = if @intake is some(depth) { Depth(depth) } else { none }
  Well {
    name: "W{@position}",
    position: @position,
    ground: @ground,
    layers,
    is_short: @is_short,
    water,
    intake,
  }
}

// Adds every well and link that the section accepts.
pub fn build(sketches: [Sketch]) -> Section {
  var section = Section.new()
  for sketch in sketches.first_items(8) {
    _ = section.add(sketch.well()) catch _ { continue }
  }

  for gap in 0..section.sites.size - 1 {
    for (from, to) in sketches[gap].links {
      left = Int(from) % section.sites[gap].well.layers.size
      right = Int(to) % section.sites[gap + 1].well.layers.size
      section.link(gap, Link { left, right }) catch _ {}
    }
  }

  section
}
