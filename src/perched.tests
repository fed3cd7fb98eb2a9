import random
import ./forecast { Forecast }
import ./length { Position, max_depth, max_position }
import ./samples { Sketch, build, crowded, well_at }
import ./section { Section }
import ./survey { Survey, Trial }
import ./well { Water }

fn found_at(section: Section, position: Position) -> Forecast {
  forecast.at(section, position) else panic("there's no forecast at {position}")
}

// The slow model follows the ticket's words. This is the first whole depth that isn't above the
// straight line between two depths.
fn depth_on_line(left: Well, right: Well, position: Position, from: Int, to: Int) -> Int {
  width = right.position - left.position
  var depth = from + (to - from) * (position - left.position) / width - 2
  while (depth - from) * width < (to - from) * (position - left.position) { depth += 1 }
  depth
}

fn noted_level(well: Well, season: samples.Season) -> Depth? {
  if season is :wet { return well.water.wet }
  if well.water.dries_up { well.layers.last()?.bottom } else { well.water.dry }
}

// The wells are the two neighbors, and then the two full wells if they're a pair.
fn model_level(wells: [Well], position: Position, ground: Int, season: samples.Season) -> Level? {
  levels = wells.filter_map(well => noted_level(well, season))
  if levels.size < wells.size { return none }
  near = depth_on_line(wells[0], wells[1], position, levels[0], levels[1])
  if wells.size == 2 { return near }
  (from, to) = (wells[2].ground - levels[2], wells[3].ground - levels[3])
  max(near, depth_on_line(wells[2], wells[3], position, ground - from, ground - to))
}

fn model_water(section: Section, gap: Size, position: Position, ground: Int) -> Levels {
  line = section.sites.map(site => copy site.well)
  var wells: List<Well> = [line[gap], line[gap + 1]]
  if wells.any(well => well.is_short)
      and line[..gap + 1].last_where(well => not well.is_short) is some(first)
      and line[gap + 1..].first_where(well => not well.is_short) is some(last) {
    wells += [first, last]
  }

  wet = model_level(wells, position, ground, :wet)
  dry = model_level(wells, position, ground, :dry) else return Levels { wet }
  Levels { wet, dry: if wells.any(well => well.water.dries_up) { :over(dry) } else { :at(dry) } }
}

fn check_water(section: Section) {
  for site in section.sites {
    expect found_at(section, site.well.position).water == site.well.water.levels()
  }

  for gap in 0..section.sites.size - 1 {
    (left, right) = (section.sites[gap].well, section.sites[gap + 1].well)
    width = right.position - left.position
    for step in [1, width / 3, width / 2, width - 1][..].filter(step => 0 < step < width) {
      found = found_at(section, left.position + step)
      expect found.water == model_water(section, gap, left.position + step, found.ground)
    }
  }
}

// Leaves some levels blank, and makes some wells dry up.
fn with_patchy_water(take section: Section, seed: u32) -> Section {
  var rng = random.new(seed)
  for at in 0..section.sites.size {
    var well = copy section.sites[at].well
    well.water = match rng.below(8) {
      0 => Water { wet: well.water.wet }
      1 => Water { dry: well.water.dry }
      2 => Water { wet: well.water.wet.map(wet => min(wet, well.depth())), dries_up: true }
      else => well.water
    }

    _ = section.correct(at, well)
  }

  section
}

test "in any section, the water is the model's to the centimetre" (
  seed: u32,
  water_seed: u32,
  sketches: List<Sketch>,
) {
  check_water(crowded(seed))
  check_water(with_patchy_water(crowded(seed), water_seed))
  check_water(build(sketches))
}

// Two full wells at the ends of the longest line, and a short one in the middle.
fn widest_pair(full_ground: Int, short_ground: Int) -> Section {
  var section = Section.new()
  for side in [-1, 1] {
    _ = section.add(Well {
      ..well_at(0, "rock 20000"),
      position: side * max_position,
      ground: full_ground,
      water: Water { wet: 0, dry: max_depth },
    })
  }

  water = Water { wet: 0, dry: 0 }
  _ = section.add(Well { ..well_at(0, "clay 1, short"), ground: short_ground, water })
  section
}

test "under the highest hill, the water is deeper than any that's recorded, and pipes reach it" {
  survey = Survey { section: widest_pair(-max_depth, max_depth) }
  outlook = survey.outlook(Trial { position: each(-1, 1) })
  expect outlook?.found.water == Levels { wet: 2 * max_depth, dry: :at(3 * max_depth) }
  expect outlook?.pipes_needed == 20_001
}

test "in the deepest valley, the full wells' water is in the open air, and the neighbors' is used" {
  expect found_at(widest_pair(max_depth, -max_depth), 1).water == Levels { wet: 0, dry: :at(1) }
}
