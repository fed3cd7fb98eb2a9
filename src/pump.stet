// How many pipes a pump needs, and whether its intake stays under water.
import json { Json }
import ./length { Depth }

pub type PipeLength = Depth where it > 0

pub data Pipework {
  pipe_length: PipeLength = 300,
  // How far below the dry season level to set the intake, since pumping lowers the water.
  margin: Depth = 300,
}

pub Pipework is Json {
  pipe_length as "pipe_length_cm"
  margin as "margin_cm"
}

pub fn Pipework.pipes_needed(self, dry_level: Depth) -> Size {
  claim result >= 1 and result * @pipe_length >= dry_level + @margin
  claim result == 1 or (result - 1) * @pipe_length < dry_level + @margin
  claim @judge(result * @pipe_length, dry_level) == :safe

  max((dry_level + @margin).ceil_div(@pipe_length), 1)
}

pub type Verdict = above_water | level_unknown | within_margin | safe

pub fn Pipework.judge(self, intake: Int, dry_level: Depth?) -> Verdict {
  claim (result == :above_water) == (dry_level is some(level) and intake < level)
  claim (result == :safe) == (dry_level is some(level) and intake >= level + @margin)
  claim (result == :level_unknown) == (dry_level is none)

  level = dry_level else return :level_unknown
  if intake < level { return :above_water }
  if intake < level + @margin { :within_margin } else { :safe }
}

test "a part of a pipe counts as a whole one" {
  expect Pipework {}.pipes_needed(1200) == 5
  expect Pipework {}.pipes_needed(1201) == 6
  expect Pipework { margin: 0 }.pipes_needed(0) == 1
}

test "an intake is judged to the centimetre" {
  expect Pipework {}.judge(1199, 1200) == :above_water
  expect Pipework {}.judge(each(1200, 1499), 1200) == :within_margin
  expect Pipework {}.judge(1500, 1200) == :safe
  expect Pipework {}.judge(9000, none) == :level_unknown
}
