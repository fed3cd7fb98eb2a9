// The mechanic's work on one line of wells, and the trial well that he slides along it.
part perched_proofs

import json { Json }
import ./forecast { Forecast }
import ./length { Position }
import ./pump { Pipework, Verdict }
import ./section { Section }
import ./well { Well }

pub data Survey { section: Section = Section.new(), pipework: Pipework = Pipework {} }

pub Survey is Json { is_saved = true }

// `pipes` is a number that the mechanic wants to try. Without it, he gets as many as are needed.
pub data Trial { position: Position = 0, pipes: Size? = none }

pub data Pump { pipes: Size, intake: Int, verdict: Verdict }

pub data Outlook {
  found: Forecast,
  // This is none unless the dry season level is known exactly.
  pipes_needed: Size?,
  pump: Pump?,
}

// Returns none beyond the outermost wells.
pub fn Survey.outlook(self, trial: Trial) -> Outlook? {
  claim (result is none) == (forecast.at(@section, trial.position) is none)
  claim if result is some(outlook) { outlook.found == forecast.at(@section, trial.position) }
  claim if result is some(outlook) and outlook.found.water.dry is :at(level) {
    outlook.pipes_needed is some(needed)
      and needed >= 1
      and needed * @pipework.pipe_length > level
      and @pipework.is_deep_enough(needed * @pipework.pipe_length, level)
      and not @pipework.is_deep_enough((needed - 1) * @pipework.pipe_length, level)
      and outlook.pump is some(fitted)
      and fitted.pipes == (trial.pipes else needed)
  }

  // With no dry season level, nothing is suggested, but he can still try a number of pipes.
  claim if result is some(outlook) and outlook.found.water.dry is not :at(_) {
    outlook.pipes_needed is none and outlook.pump?.pipes == trial.pipes
  }

  claim if result is some(outlook) and outlook.pump is some(fitted) {
    fitted.intake == fitted.pipes * @pipework.pipe_length
      and fitted.verdict == @pipework.judge(fitted.intake, outlook.found.water)
      and (fitted.verdict == :above_water) == pump.is_left_dry(fitted.intake, outlook.found.water)
  }

  claim if result is some(outlook) and outlook.pump is some(fitted) and trial.pipes is none {
    fitted.verdict == :safe
  }

  // Nobody knows how far the water falls at a well that dries up, or in a gap beside it.
  claim every site in @section.sites {
    if site.well.water.dries_up and site.well.position == trial.position {
      result is some(outlook)
        and suggests_nothing(outlook)
        and outlook.pump?.verdict == if trial.pipes is none { none } else { Verdict.above_water }
    }
  }

  claim every gap in 0..@section.sites.size - 1 {
    left = @section.sites[gap].well
    right = @section.sites[gap + 1].well
    if left.position < trial.position < right.position
        and (left.water.dries_up or right.water.dries_up) {
      result is some(outlook) and suggests_nothing(outlook)
    }
  }

  found = try forecast.at(@section, trial.position)
  pipes_needed = found.water.dry.exact().map(level => @pipework.pipes_needed(level))
  fitted = (trial.pipes else pipes_needed).map(pipes => {
    intake = pipes * @pipework.pipe_length
    Pump { pipes, intake, verdict: @pipework.judge(intake, found.water) }
  })

  Outlook { found, pipes_needed, pump: fitted }
}

spec fn suggests_nothing(outlook: Outlook) -> Bool {
  outlook.pipes_needed is none and outlook.pump?.verdict is not some(:safe | :within_margin)
}

pub spec fn has_dry_intake(well: Well) -> Bool {
  well.intake is some(intake) and pump.is_left_dry(intake, well.water.levels())
}

// The place in the line of each real well whose intake is above the dry season level.
pub fn Survey.flagged_wells(self) -> List<Size> {
  claim result
    == range_list(0, @section.sites.size).filter(at => has_dry_intake(@section.sites[at].well))

  claim every at in 0..@section.sites.size {
    well = @section.sites[at].well
    if well.water.dries_up and well.intake is not none { result.has(at) }
  }

  var flagged = List<Size>()
  for at, site in @section.sites {
    if site.well.intake is some(intake)
        and @pipework.judge(intake, site.well.water.levels()) is :above_water {
      flagged.push(at)
    }
  }

  flagged
}

// The name of each pump whose intake is above the dry season level, wherever it is on the line.
pub fn Survey.flagged_names(self, trial: Trial) -> List<Text> {
  spec wells = range_list(0, @section.sites.size)
    .filter(at => has_dry_intake(@section.sites[at].well))
    .map(at => @section.sites[at].well.name)
  spec is_trial_dry = trial.pipes is some(pipes)
    and forecast.at(@section, trial.position) is some(found)
    and pump.is_left_dry(pipes * @pipework.pipe_length, found.water)
  claim result == if is_trial_dry { ["trial well"] + wells } else { wells }

  var names = @flagged_wells().map(at => copy @section.sites[at].well.name)
  if @outlook(trial)?.pump?.verdict == :above_water { names.insert(0, "trial well") }
  names
}
