// The mechanic's work on one line of wells, and the trial well that he slides along it.
import json { Json }
import ./forecast { Forecast }
import ./length { Depth, Position }
import ./pair_way { PairWay }
import ./perched
import ./pump { Pipework, Verdict }
import ./section { Section }
import ./site { Ends, pair_around }
import ./way { Way }
import ./well { Well }

pub data Survey { section: Section = Section.new(), pipework: Pipework = Pipework {} }

pub Survey is Json { is_saved = true }

// `pipes` is a number that the mechanic wants to try. Without it, he gets as many as are needed.
pub data Trial { position: Position = 0, pipes: Size? = none }

pub data Pump { pipes: Size, intake: Int, verdict: Verdict }

pub data Outlook {
  found: Forecast,
  // This is none unless the dry season level is known exactly.
  pipes_needed: Size?,
  pump: Pump?,
}

// Returns none beyond the outermost wells.
pub fn Survey.outlook(self, trial: Trial) -> Outlook? {
  claim (result is none) == (forecast.at(@section, trial.position) is none)
  claim if result is some(outlook) { outlook.found == forecast.at(@section, trial.position) }
  claim if result is some(outlook) and outlook.found.water.dry is :at(level) {
    outlook.pipes_needed is some(needed)
      and needed >= 1
      and needed * @pipework.pipe_length > level
      and @pipework.is_deep_enough(needed * @pipework.pipe_length, level)
      and not @pipework.is_deep_enough((needed - 1) * @pipework.pipe_length, level)
      and outlook.pump is some(fitted)
      and fitted.pipes == (trial.pipes else needed)
  }

  // With no dry season level, nothing is suggested, but he can still try a number of pipes.
  claim if result is some(outlook) and outlook.found.water.dry is not :at(_) {
    outlook.pipes_needed is none and outlook.pump?.pipes == trial.pipes
  }

  claim if result is some(outlook) and outlook.pump is some(fitted) {
    fitted.intake == fitted.pipes * @pipework.pipe_length
      and fitted.verdict == @pipework.judge(fitted.intake, outlook.found.water)
      and (fitted.verdict == :above_water) == pump.is_left_dry(fitted.intake, outlook.found.water)
  }

  claim if result is some(outlook) and outlook.pump is some(fitted) and trial.pipes is none {
    fitted.verdict == :safe
  }

  // Nobody knows how far the water falls at a well that dries up, or in a gap beside it.
  claim every site in @section.sites {
    if site.well.water.dries_up and site.well.position == trial.position {
      result is some(outlook)
        and suggests_nothing(outlook)
        and outlook.pump?.verdict == if trial.pipes is none { none } else { Verdict.above_water }
    }
  }

  claim every gap in 0..@section.sites.size - 1 {
    left = @section.sites[gap].well
    right = @section.sites[gap + 1].well
    if left.position < trial.position < right.position
        and (left.water.dries_up or right.water.dries_up) {
      result is some(outlook) and suggests_nothing(outlook)
    }
  }

  found = try forecast.at(@section, trial.position)
  pipes_needed = found.water.dry.exact().map(level => @pipework.pipes_needed(level))
  fitted = (trial.pipes else pipes_needed).map(pipes => {
    intake = pipes * @pipework.pipe_length
    Pump { pipes, intake, verdict: @pipework.judge(intake, found.water) }
  })

  Outlook { found, pipes_needed, pump: fitted }
}

// However high a short well's water is perched, the pipes needed in a gap between a pair end at
// least a centimetre below the full wells' dry season water, and so does any intake that's judged
// to be safe.
pub proof fn perched_water_shortens_no_pipes(
  survey: Survey,
  trial: Trial,
  gap: Size,
  outlook: Outlook,
  pair: Ends,
) {
  spec sites = survey.section.sites

  require gap + 1 < sites.size
  require sites[gap].well.position < trial.position < sites[gap + 1].well.position
  require pair_around(sites, gap) == pair, survey.outlook(trial) == outlook

  spec first = sites[pair.left].well
  spec last = sites[pair.right].well
  spec pair_way = PairWay.between(first, last, trial.position, outlook.found.ground)
  claim if outlook.pipes_needed is some(needed) {
    pair_way.reaches(needed * survey.pipework.pipe_length - 1, first.water.dry, last.water.dry)
  }

  claim if outlook.pump is some(fitted) and fitted.verdict == :safe {
    pair_way.reaches(fitted.intake - 1, first.water.dry, last.water.dry)
  }

  spec full_wells = pair_way.water(first, last)
  if outlook.found.water.dry is :at(level) {
    prove full_wells.dry is :at(line) and line <= level
    spec on_line = full_wells.dry.figure() else 0
    prove pair_way.reaches(on_line, first.water.dry, last.water.dry)
    prove every depth: Int {
      if depth >= on_line { pair_way.reaches(depth, first.water.dry, last.water.dry) }
    }
  }
}

// In a gap between a pair, an intake that's above the neighbors' water or the full wells', in
// either season, is flagged, whatever else is blank.
pub proof fn no_blank_hides_a_flag(
  survey: Survey,
  trial: Trial,
  gap: Size,
  outlook: Outlook,
  pair: Ends,
  fitted: Pump,
) {
  spec sites = survey.section.sites

  require gap + 1 < sites.size
  require sites[gap].well.position < trial.position < sites[gap + 1].well.position
  require pair_around(sites, gap) == pair, survey.outlook(trial) == outlook, outlook.pump == fitted

  spec left = sites[gap].well
  spec right = sites[gap + 1].well
  spec way = Way.between(left, right, trial.position)
  claim if is_above_neighbors(fitted.intake, left.water.wet, right.water.wet, way)
      or is_above_neighbors(fitted.intake, left.dry_figure(), right.dry_figure(), way) {
    fitted.verdict == :above_water
  }

  spec first = sites[pair.left].well
  spec last = sites[pair.right].well
  spec pair_way = PairWay.between(first, last, trial.position, outlook.found.ground)
  claim if is_above_pair(fitted.intake, first.water.wet, last.water.wet, pair_way)
      or is_above_pair(fitted.intake, first.dry_figure(), last.dry_figure(), pair_way) {
    fitted.verdict == :above_water
  }

  spec least = outlook.found.water.dry.figure() else 0
  prove perched.reaches_levels(least, way.water(left, right))
  prove perched.reaches_levels(least, pair_way.water(first, last))
  prove fitted.verdict == :above_water or least <= fitted.intake
  if least <= fitted.intake {
    mul_monotonic(least, fitted.intake, way.whole)
    mul_monotonic(least, fitted.intake, pair_way.along.whole)
    prove not is_above_neighbors(least, left.water.wet, right.water.wet, way)
    prove not is_above_neighbors(least, left.dry_figure(), right.dry_figure(), way)
    prove not is_above_pair(least, first.water.wet, last.water.wet, pair_way)
    prove not is_above_pair(least, first.dry_figure(), last.dry_figure(), pair_way)
  }
}

spec fn is_above_neighbors(intake: Int, left: Depth?, right: Depth?, way: Way) -> Bool {
  left is not none and right is not none and not way.reaches(intake, left, right)
}

spec fn is_above_pair(intake: Int, first: Depth?, last: Depth?, pair_way: PairWay) -> Bool {
  first is not none and last is not none and not pair_way.reaches(intake, first, last)
}

spec fn suggests_nothing(outlook: Outlook) -> Bool {
  outlook.pipes_needed is none and outlook.pump?.verdict is not some(:safe | :within_margin)
}

pub spec fn has_dry_intake(well: Well) -> Bool {
  well.intake is some(intake) and pump.is_left_dry(intake, well.water.levels())
}

// The place in the line of each real well whose intake is above the dry season level.
pub fn Survey.flagged_wells(self) -> List<Size> {
  claim result
    == range_list(0, @section.sites.size).filter(at => has_dry_intake(@section.sites[at].well))

  claim every at in 0..@section.sites.size {
    well = @section.sites[at].well
    if well.water.dries_up and well.intake is not none { result.has(at) }
  }

  var flagged = List<Size>()
  for at, site in @section.sites {
    if site.well.intake is some(intake)
        and @pipework.judge(intake, site.well.water.levels()) is :above_water {
      flagged.push(at)
    }
  }

  flagged
}

// The name of each pump whose intake is above the dry season level, wherever it is on the line.
pub fn Survey.flagged_names(self, trial: Trial) -> List<Text> {
  spec wells = range_list(0, @section.sites.size)
    .filter(at => has_dry_intake(@section.sites[at].well))
    .map(at => @section.sites[at].well.name)
  spec is_trial_dry = trial.pipes is some(pipes)
    and forecast.at(@section, trial.position) is some(found)
    and pump.is_left_dry(pipes * @pipework.pipe_length, found.water)
  claim result == if is_trial_dry { ["trial well"] + wells } else { wells }

  var names = @flagged_wells().map(at => copy @section.sites[at].well.name)
  if @outlook(trial)?.pump?.verdict == :above_water { names.insert(0, "trial well") }
  names
}
