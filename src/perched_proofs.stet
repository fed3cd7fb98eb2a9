// Two proofs that a short well's perched water does no harm to a pump in a gap between a pair.
// Nothing here runs. Both are about `Survey.outlook`.
part of survey

import ./length { Depth }
import ./pair_way { PairWay }
import ./perched
import ./site { Ends, is_in_gap, pair_around }
import ./way { Way }

// However high a short well's water is perched, the pipes needed in a gap between a pair end at
// least a centimetre below the full wells' dry season water, and so does any intake that's judged
// to be safe.
pub proof fn perched_water_shortens_no_pipes(
  survey: Survey,
  trial: Trial,
  gap: Size,
  outlook: Outlook,
  pair: Ends,
) {
  spec sites = survey.section.sites

  require is_in_gap(sites, gap, trial.position), pair_around(sites, gap) == pair
  require survey.outlook(trial) == outlook

  spec first = sites[pair.left].well
  spec last = sites[pair.right].well
  spec pair_way = PairWay.between(first, last, trial.position, outlook.found.ground)
  claim if outlook.pipes_needed is some(needed) {
    pair_way.reaches(needed * survey.pipework.pipe_length - 1, first.water.dry, last.water.dry)
  }

  claim if outlook.pump is some(fitted) and fitted.verdict == :safe {
    pair_way.reaches(fitted.intake - 1, first.water.dry, last.water.dry)
  }

  spec full_wells = pair_way.water(first, last)
  if outlook.found.water.dry is :at(level) {
    prove full_wells.dry is :at(line) and line <= level
    spec on_line = full_wells.dry.figure() else 0
    prove pair_way.reaches(on_line, first.water.dry, last.water.dry)
    prove every depth: Int {
      if depth >= on_line { pair_way.reaches(depth, first.water.dry, last.water.dry) }
    }
  }
}

// In a gap between a pair, an intake that's above the neighbors' water or the full wells', in
// either season, is flagged, whatever else is blank.
pub proof fn no_blank_hides_a_flag(
  survey: Survey,
  trial: Trial,
  gap: Size,
  outlook: Outlook,
  pair: Ends,
  fitted: Pump,
) {
  spec sites = survey.section.sites

  require is_in_gap(sites, gap, trial.position), pair_around(sites, gap) == pair
  require survey.outlook(trial) == outlook, outlook.pump == fitted

  spec left = sites[gap].well
  spec right = sites[gap + 1].well
  spec way = Way.between(left, right, trial.position)
  claim if is_above_neighbors(fitted.intake, left.water.wet, right.water.wet, way)
      or is_above_neighbors(fitted.intake, left.dry_figure(), right.dry_figure(), way) {
    fitted.verdict == :above_water
  }

  spec first = sites[pair.left].well
  spec last = sites[pair.right].well
  spec pair_way = PairWay.between(first, last, trial.position, outlook.found.ground)
  claim if is_above_pair(fitted.intake, first.water.wet, last.water.wet, pair_way)
      or is_above_pair(fitted.intake, first.dry_figure(), last.dry_figure(), pair_way) {
    fitted.verdict == :above_water
  }

  spec least = outlook.found.water.dry.figure() else 0
  prove perched.reaches_levels(least, way.water(left, right))
  prove perched.reaches_levels(least, pair_way.water(first, last))
  prove fitted.verdict == :above_water or least <= fitted.intake
  if least <= fitted.intake {
    mul_monotonic(least, fitted.intake, way.whole)
    mul_monotonic(least, fitted.intake, pair_way.along.whole)
    prove not is_above_neighbors(least, left.water.wet, right.water.wet, way)
    prove not is_above_neighbors(least, left.dry_figure(), right.dry_figure(), way)
    prove not is_above_pair(least, first.water.wet, last.water.wet, pair_way)
    prove not is_above_pair(least, first.dry_figure(), last.dry_figure(), pair_way)
  }
}

spec fn is_above_neighbors(intake: Int, left: Depth?, right: Depth?, way: Way) -> Bool {
  left is not none and right is not none and not way.reaches(intake, left, right)
}

spec fn is_above_pair(intake: Int, first: Depth?, last: Depth?, pair_way: PairWay) -> Bool {
  first is not none and last is not none and not pair_way.reaches(intake, first, last)
}
