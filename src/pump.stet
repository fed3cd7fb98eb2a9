// How many pipes a pump needs, and whether its intake stays under water.
import json { Json }
import ./length { Depth }
import ./levels { Level, Levels }

pub type PipeLength = Depth where it > 0

pub data Pipework {
  pipe_length: PipeLength = 300,
  // How far below the dry season level to set the intake, since pumping lowers the water.
  margin: Depth = 300,
}

pub Pipework is Json {
  pipe_length as "pipe_length_cm"
  margin as "margin_cm"
}

// An intake at this depth reaches the margin, and is under water even if the margin is 0.
pub spec fn Pipework.is_deep_enough(self, intake: Int, dry_level: Int) -> Bool {
  intake >= dry_level + @margin and intake > dry_level
}

fn Pipework.safe_depth(self, dry_level: Level) -> Size { dry_level + max(@margin, 1) }

pub fn Pipework.pipes_needed(self, dry_level: Level) -> Size {
  claim result >= 1 and @is_deep_enough(result * @pipe_length, dry_level)
  claim not @is_deep_enough((result - 1) * @pipe_length, dry_level)
  claim @judge(result * @pipe_length, Levels { dry: :at(dry_level) }) == :safe

  // Whatever the settings, the pump doesn't draw air.
  claim result * @pipe_length > dry_level

  @safe_depth(dry_level).ceil_div(@pipe_length)
}

pub type Verdict = above_water | level_unknown | within_margin | safe

// The water is never higher in the dry season, so an intake above the wet season level is above the
// dry one too, even if nobody has measured that.
pub spec fn is_left_dry(intake: Int, water: Levels) -> Bool {
  water.dry is :dries_up
    or (water.dry is :at(dry) and intake < dry)
    or (water.dry is :over(least) and intake <= least)
    or (water.wet is some(wet) and intake < wet)
}

pub fn Pipework.judge(self, intake: Int, water: Levels) -> Verdict {
  claim (result == :above_water) == is_left_dry(intake, water)
  claim if result == :safe { water.dry is :at(level) and @is_deep_enough(intake, level) }
  claim (result == :level_unknown) == (water.dry is not :at(_) and not is_left_dry(intake, water))

  if water.wet is some(wet) and intake < wet { return :above_water }
  match water.dry {
    :unknown => :level_unknown
    :dries_up => :above_water
    :over(least) => if intake <= least { :above_water } else { :level_unknown }
    :at(level) if intake < level => :above_water
    :at(level) => if intake < @safe_depth(level) { :within_margin } else { :safe }
  }
}

test "a part of a pipe counts as a whole one" {
  expect Pipework {}.pipes_needed(1200) == 5
  expect Pipework {}.pipes_needed(1201) == 6
  expect Pipework { margin: 0 }.pipes_needed(0) == 1
}

test "pipes are counted for water that's deeper than any record" {
  expect Pipework {}.pipes_needed(6_000_000) == 20_001
}

test "with no margin, the pipes still go below the water" {
  expect Pipework { margin: 0 }.pipes_needed(1199) == 4
  expect Pipework { margin: 0 }.pipes_needed(1200) == 5
  expect Pipework { margin: 0 }.judge(1200, Levels { dry: :at(1200) }) == :within_margin
  expect Pipework { margin: 0 }.judge(1201, Levels { dry: :at(1200) }) == :safe
}

test "an intake is judged to the centimetre" {
  expect Pipework {}.judge(1199, Levels { dry: :at(1200) }) == :above_water
  expect Pipework {}.judge(each(1200, 1499), Levels { dry: :at(1200) }) == :within_margin
  expect Pipework {}.judge(1500, Levels { dry: :at(1200) }) == :safe
  expect Pipework {}.judge(9000, Levels {}) == :level_unknown
}

test "an intake above the wet season level is flagged without a dry season level" {
  expect Pipework {}.judge(599, Levels { wet: 600 }) == :above_water
  expect Pipework {}.judge(600, Levels { wet: 600 }) == :level_unknown
}

test "an intake at or above the water's least depth is flagged, and none is safe" {
  expect Pipework {}.judge(each(1699, 1700), Levels { dry: :over(1700) }) == :above_water
  expect Pipework {}.judge(each(1701, 9000), Levels { dry: :over(1700) }) == :level_unknown
}
