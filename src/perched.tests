import random
import ./length { Depth, Position, max_depth, max_position }
import ./section { Section }
import ./survey { Survey, Trial }
import ./test_helpers/samples { Sketch, build, crowded, found_at, spots_between, well_at }
import ./well { Water, Well }

// The slow model follows "Short wells" in README.md. This is the first whole depth that isn't above
// the straight line between two depths.
fn depth_on_line(left: Well, right: Well, position: Position, from: Int, to: Int) -> Int {
  width = right.position - left.position
  var depth = from + (to - from) * (position - left.position) / width - 2
  while (depth - from) * width < (to - from) * (position - left.position) { depth += 1 }
  depth
}

fn noted_level(well: Well, season: samples.Season) -> Depth? {
  if season is :wet { return well.water.wet }
  if well.water.dries_up { well.layers.last()?.bottom } else { well.water.dry }
}

// The neighbors' line, and then the full wells' if the wells include a pair. A line is none if
// either of its wells leaves the season blank.
fn model_lines(
  wells: [Well],
  position: Position,
  ground: Int,
  season: samples.Season,
) -> List<Int?> {
  List.filled_by(wells.size / 2, line => {
    (left, right) = (wells[2 * line], wells[2 * line + 1])
    (from, to) = (try noted_level(left, season), try noted_level(right, season))
    if line == 0 { return depth_on_line(left, right, position, from, to) }
    depth_on_line(left, right, position, ground - left.ground + from, ground - right.ground + to)
  })
}

fn deepest(lines: [Int?]) -> Int? { lines.filter_map(line => line).max() }

fn model_level(lines: [Int?]) -> Level? {
  if lines.has(none) { none } else { Level(try deepest(lines)) }
}

fn model_water(section: Section, gap: Size, position: Position, ground: Int) -> Levels {
  line = section.sites.map(site => copy site.well)
  var wells: List<Well> = [line[gap], line[gap + 1]]
  if wells.any(well => well.is_short)
      and line[..gap + 1].last_where(well => not well.is_short) is some(first)
      and line[gap + 1..].first_where(well => not well.is_short) is some(last) {
    wells += [first, last]
  }

  wet_lines = model_lines(wells, position, ground, :wet)
  dry_lines = model_lines(wells, position, ground, :dry)
  wet = model_level(wet_lines)
  if model_level(dry_lines) is some(dry) {
    is_bound = wells.any(well => well.water.dries_up)
    return Levels { wet, dry: if is_bound { :over(dry) } else { :at(dry) } }
  }

  if wells.size == 4 and deepest(wet_lines + dry_lines) is some(least) and least > 0 {
    return Levels { wet, dry: :over(least) }
  }

  Levels { wet }
}

fn check_against_model(section: Section) {
  for site in section.sites {
    expect found_at(section, site.well.position).water == site.well.water.levels()
  }

  for gap in 0..section.sites.size - 1 {
    for position in spots_between(section.sites[gap].well, section.sites[gap + 1].well) {
      found = found_at(section, position)
      expect found.water == model_water(section, gap, position, found.ground)
    }
  }
}

// Leaves some levels blank, and makes some wells dry up.
fn with_patchy_water(take section: Section, seed: u32) -> Section {
  var rng = random.new(seed)
  for at in 0..section.sites.size {
    var well = copy section.sites[at].well
    well.water = match rng.below(8) {
      0 => Water { wet: well.water.wet }
      1 => Water { dry: well.water.dry }
      2 => Water { wet: well.water.wet.map(wet => min(wet, well.depth())), dries_up: true }
      3 => Water {}
      else => well.water
    }

    _ = section.correct(at, well)
  }

  section
}

test "in any section, the water is the model's to the centimetre" (
  seed: u32,
  water_seed: u32,
  sketches: List<Sketch>,
) {
  check_against_model(crowded(seed))
  check_against_model(with_patchy_water(crowded(seed), water_seed))
  check_against_model(build(sketches))
}

// Two full wells at the ends of the longest line, and a short one in the middle.
fn widest_pair(full_ground: Int, short_ground: Int) -> Section {
  var section = Section.new()
  for side in [-1, 1] {
    _ = section.add(Well {
      ..well_at(0, "rock 20000"),
      position: side * max_position,
      ground: full_ground,
      water: Water { wet: 0, dry: max_depth },
    })
  }

  water = Water { wet: 0, dry: 0 }
  _ = section.add(Well { ..well_at(0, "clay 1, short"), ground: short_ground, water })
  section
}

test "under the highest hill, the water is deeper than any that's recorded, and pipes reach it" {
  survey = Survey { section: widest_pair(-max_depth, max_depth) }
  outlook = survey.outlook(Trial { position: each(-1, 1) })
  expect outlook?.found.water == Levels { wet: 2 * max_depth, dry: :at(3 * max_depth) }
  expect outlook?.pipes_needed == 20_001
}

test "in the deepest valley, the full wells' water is in the open air, and the neighbors' is used" {
  expect found_at(widest_pair(max_depth, -max_depth), 1).water == Levels { wet: 0, dry: :at(1) }
}
