// Wells and sections for other modules' tests.
import random
import ../example
import ../forecast { Forecast }
import ../length { Depth, Position }
import ../link { Link }
import ../section { Section }
import ../site { Ends, partner }
import ../survey { Survey, Trial }
import ../well { Layer, Material, Water, Well, parse_log }

pub fn example_survey() -> Survey { Survey { section: example.village() } }

// A well on level ground, whose position is in metres.
pub fn well_at(metres: Int, log: Str) -> Well {
  (layers, is_short) = parse_log(log)
  Well { name: "W{metres}", position: metres * 100, ground: 0, layers, is_short }
}

// A line of just two wells, 100 m apart.
pub fn neighbors(left: Str, right: Str, links: [(Size, Size)] = []) -> Section {
  var section = Section.new()
  _ = section.add(well_at(0, left))
  _ = section.add(well_at(100, right))
  for (from, to) in links { section.link(Ends.of_gap(0), Link { left: from, right: to }) }
  section
}

pub type Thickness = Int where 1 <= it <= 5000

// Wells 100 m apart, named W0, W100 and so on, with the same water and each with its own intake.
pub fn pumps(water: Water, intakes: [Depth?]) -> Section {
  var section = Section.new()
  for at, intake in intakes {
    _ = section.add(Well { ..well_at(at * 100, "sand 30"), water, intake })
  }

  section
}

pub type Season = wet | dry

// What a generated well and its links are made from. A generated Section seldom has any links.
pub data Sketch {
  position: Position,
  ground: i16,
  first: (Material, Thickness),
  rest: List<(Material, Thickness)>,
  is_short: Bool,
  water: (u16, u16)?,
  unmeasured: Season?,
  // Whether that's why it has no dry season level, if it has none.
  dries_up: Bool,
  intake: u16?,
  links: List<(u8, u8)>,
  pair_links: List<(u8, u8)>,
}

pub fn Sketch.well(self) -> Well {
  var layers: List<Layer> = [Layer { material: @first.0, bottom: @first.1 }]
  for (material, thickness) in @rest.first_items(12) {
    layers.push(Layer { material, bottom: layers[layers.size - 1].bottom + thickness })
  }

  var water = Water {}
  if @water is some((wet, fall)) {
    if @unmeasured != :wet { water.wet = Depth(wet) }
    if @unmeasured != :dry { water.dry = Int(wet) + fall }
  }

  if @dries_up and water.dry is none {
    bottom = layers[layers.size - 1].bottom
    water = Water { wet: water.wet.map(wet => min(wet, bottom)), dries_up: true }
  }

  intake: Depth? = if @intake is some(depth) { Depth(depth) } else { none }
  Well {
    name: "W{@position}",
    position: @position,
    ground: @ground,
    layers,
    is_short: @is_short,
    water,
    intake,
  }
}

// Adds every well and link that the section accepts.
pub fn build(sketches: [Sketch]) -> Section {
  var section = Section.new()
  for sketch in sketches.first_items(8) {
    _ = section.add(sketch.well()) catch _ { continue }
  }

  for gap in 0..section.sites.size - 1 {
    try_links(edit section, Ends.of_gap(gap), sketches[gap].links)
    if partner(section.sites, gap) is some(right) {
      try_links(edit section, Ends { left: gap, right }, sketches[gap].pair_links)
    }
  }

  section
}

pub fn try_links(edit section: Section, ends: Ends, links: [(u8, u8)]) {
  for (from, to) in links {
    left = Int(from) % section.sites[ends.left].well.layers.size
    right = Int(to) % section.sites[ends.right].well.layers.size
    section.link(ends, Link { left, right }) catch _ {}
  }
}

// A line of wells that's crowded with pairs and links, which `build` seldom makes. The outermost
// wells are full, and all are of like size.
pub fn crowded(seed: u32) -> Section {
  var rng = random.new(seed), section = Section.new(), position = 0
  count = 3 + rng.below(4)
  for at in 0..count {
    position += 1 + rng.below(30_000)
    well = random_well(edit rng, position)
    _ = section.add(Well { ..well, is_short: well.is_short and 0 < at < count - 1 })
  }

  for _ in 0..rng.below(40 * count) {
    left = rng.below(count - 1)
    right = if rng.below(2) == 0 { left + 1 } else { partner(section.sites, left) else left + 1 }
    try_links(edit section, Ends { left, right }, [(u8(rng.below(60)), u8(rng.below(60)))])
  }

  section
}

pub fn random_well(edit rng: random.Rng, position: Position) -> Well {
  is_short = rng.below(3) > 0
  var layers = List<Layer>(), bottom = 0
  for _ in 0..=rng.below(if is_short { 4 } else { 6 }) {
    bottom += 1 + rng.below(if rng.below(5) == 0 { 3 } else { 1200 })
    layers.push(Layer { material: Material.all[rng.below(2 + rng.below(2))], bottom })
  }

  wet = rng.below(1000)
  water = Water { wet, dry: wet + rng.below(1000) }
  ground = rng.below(2000) - 1000
  Well { name: "W{position}", position, ground, layers, is_short, water, intake: rng.below(4000) }
}

// The forecast at a spot that's known to be among the wells.
pub fn found_at(section: Section, position: Position) -> Forecast {
  forecast.at(section, position) else panic("there's no forecast at {position}")
}

// The spots to try in a gap: right beside each well, and two further in.
pub fn spots_between(left: Well, right: Well) -> List<Position> {
  width = right.position - left.position
  [1, width / 3, width / 2, width - 1][..]
    .filter(step => 0 < step < width)
    .map(step => Position(left.position + step))
}

// A trial well at one of the outermost wells, or some tenths of the way between them.
pub fn trial_along(section: Section, tenths: u8, pipes: u8?) -> Trial? {
  (first, last) = ((try section.sites.first()).well, (try section.sites.last()).well)
  Trial {
    position: first.position + (last.position - first.position) * (tenths % 11) / 10,
    pipes: pipes.map(count => Size(count) + 1),
  }
}
