// Which remarks an intake and the pipes needed get, and in what order. panel.stet has their words.
import ./forecast { Forecast }
import ./pump { Pipework, is_left_dry }

pub type Remark =
  | above_water
  | level_unknown
  | at_dry_level
  | within_margin
  | under_water_all_year
  | below_known_layers
  | may_be_perched
  | longer_than_known_layers

// What's wrong with its water level comes first, then its depth, and then perched water. An intake
// is called under water all year only if there's nothing else to say.
pub fn on_intake(intake: Int, found: Forecast, pipework: Pipework) -> List<Remark> {
  claim result.has(:above_water) == is_left_dry(intake, found.water)
  claim if result.has(:under_water_all_year) {
    found.water.dry is :at(level)
      and pipework.is_deep_enough(intake, level)
      and intake <= found.hole_depth()
      and not found.may_be_perched
  }

  verdict = pipework.judge(intake, found.water)
  var remarks: List<Remark> = match verdict {
    :above_water => [:above_water]
    :level_unknown => [:level_unknown]
    :within_margin => if pipework.margin == 0 { [:at_dry_level] } else { [:within_margin] }
    :safe => []
  }

  if is_too_deep(intake, found) { remarks.push(:below_known_layers) }
  if found.may_be_perched and verdict is not :above_water { remarks.push(:may_be_perched) }
  if remarks.is_empty() { remarks.push(:under_water_all_year) }
  remarks
}

pub fn on_pipes_needed(count: Size, found: Forecast, pipework: Pipework) -> Remark? {
  if is_too_deep(count * pipework.pipe_length, found) { :longer_than_known_layers } else { none }
}

// At a short well this goes by the hole, and not by the layers that are expected below it.
fn is_too_deep(depth: Int, found: Forecast) -> Bool { depth > found.hole_depth() }
