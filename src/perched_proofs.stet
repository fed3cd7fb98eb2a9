// Two proofs that a short well's perched water does no harm to a pump in a gap between a pair.
// Nothing here runs. Both are about `Survey.outlook`.
part of survey

import ./length { Depth }
import ./pair_way { PairWay }
import ./perched
import ./site { Ends, is_in_gap, pair_around }
import ./way { Way }

// However high a short well's water is perched, the pipes needed in a gap between a pair end at
// least a centimetre below the full wells' dry season water, and so does any intake that's judged
// to be safe.
pub proof fn perched_water_shortens_no_pipes(
  survey: Survey,
  trial: Trial,
  gap: Size,
  outlook: Outlook,
  pair: Ends,
) {
  spec sites = survey.section.sites

  require is_in_gap(sites, gap, trial.position), pair_around(sites, gap) == pair
  require survey.outlook(trial) == outlook

  spec first = sites[pair.left].well
  spec last = sites[pair.right].well
  spec pair_way = PairWay.between(first, last, trial.position, outlook.found.ground)
  claim if outlook.pipes_needed is some(needed) {
    pair_way.reaches(needed * survey.pipework.pipe_length - 1, first.water.dry, last.water.dry)
  }

  claim if outlook.pump is some(fitted) and fitted.verdict == :safe {
    pair_way.reaches(fitted.intake - 1, first.water.dry, last.water.dry)
  }

  spec full_wells = pair_way.water(first, last)
  prove if outlook.found.water.dry is :at(level) { full_wells.dry is :at(line) and line <= level }
  if outlook.pipes_needed is some(needed) {
    prove perched.reaches_levels(needed * survey.pipework.pipe_length - 1, full_wells)
    below_full_wells(needed * survey.pipework.pipe_length - 1, first, last, pair_way)
  }

  if outlook.pump is some(fitted) { below_full_wells(fitted.intake - 1, first, last, pair_way) }
}

// In a gap between a pair, an intake that's above the neighbors' water or the full wells', in
// either season, is flagged, whatever else is blank.
pub proof fn no_blank_hides_a_flag(
  survey: Survey,
  trial: Trial,
  gap: Size,
  outlook: Outlook,
  pair: Ends,
  fitted: Pump,
) {
  spec sites = survey.section.sites

  require is_in_gap(sites, gap, trial.position), pair_around(sites, gap) == pair
  require survey.outlook(trial) == outlook, outlook.pump == fitted

  spec left = sites[gap].well
  spec right = sites[gap + 1].well
  spec way = Way.between(left, right, trial.position)
  claim if is_above_neighbors(fitted.intake, left.water.wet, right.water.wet, way)
      or is_above_neighbors(fitted.intake, left.dry_figure(), right.dry_figure(), way) {
    fitted.verdict == :above_water
  }

  spec first = sites[pair.left].well
  spec last = sites[pair.right].well
  spec pair_way = PairWay.between(first, last, trial.position, outlook.found.ground)
  claim if is_above_pair(fitted.intake, first.water.wet, last.water.wet, pair_way)
      or is_above_pair(fitted.intake, first.dry_figure(), last.dry_figure(), pair_way) {
    fitted.verdict == :above_water
  }

  spec least = outlook.found.water.dry.figure() else 0
  prove perched.reaches_levels(least, way.water(left, right))
  prove perched.reaches_levels(least, pair_way.water(first, last))
  prove fitted.verdict == :above_water or least <= fitted.intake
  below_neighbors(fitted.intake, left, right, way)
  below_full_wells(fitted.intake, first, last, pair_way)
}

// A depth that reaches the levels that two neighbors give isn't above either of their lines.
proof fn below_neighbors(depth: Int, left: Well, right: Well, way: Way) {
  spec water = way.water(left, right)
  claim if perched.reaches_levels(depth, water) {
    not is_above_neighbors(depth, left.water.wet, right.water.wet, way)
      and not is_above_neighbors(depth, left.dry_figure(), right.dry_figure(), way)
  }
}

// The same goes for the full wells.
proof fn below_full_wells(depth: Int, first: Well, last: Well, pair_way: PairWay) {
  spec water = pair_way.water(first, last)
  claim if perched.reaches_levels(depth, water) {
    not is_above_pair(depth, first.water.wet, last.water.wet, pair_way)
      and not is_above_pair(depth, first.dry_figure(), last.dry_figure(), pair_way)
  }
}

spec fn is_above_neighbors(intake: Int, left: Depth?, right: Depth?, way: Way) -> Bool {
  left is not none and right is not none and not way.reaches(intake, left, right)
}

spec fn is_above_pair(intake: Int, first: Depth?, last: Depth?, pair_way: PairWay) -> Bool {
  first is not none and last is not none and not pair_way.reaches(intake, first, last)
}
