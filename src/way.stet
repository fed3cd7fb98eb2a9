// The straight lines that heights, depths and water levels follow between two wells.
import ./length { Depth, Position }
import ./levels { DryLevel, Level, Levels }
import ./well { Well }

// How far a spot is on the way from one well to another.
pub data Way { done: Size, whole: Size } where 0 < done < whole

pub fn Way.between(left: Well, right: Well, position: Position) -> Way {
  // Other claims call this too, so they couldn't catch a slip in it.
  claim result.done == position - left.position and result.whole == right.position - left.position

  Way { done: position - left.position, whole: right.position - left.position }
}

// The straight line from one well's value to the other's, times `whole` so that it's exact.
pub spec fn Way.line(self, from: Int, to: Int) -> Int { from * @whole + (to - from) * @done }

// The value is within half a centimetre of that line.
pub spec fn Way.is_on_line(self, value: Int, from: Int, to: Int) -> Bool {
  -@whole <= 2 * (value * @whole - @line(from, to)) <= @whole
}

// The level is on that line, or less than a centimetre deeper. It's unknown if either well's is.
pub spec fn Way.is_level(self, level: Level?, left: Depth?, right: Depth?) -> Bool {
  (some(from), some(to)) = (left, right) else return level is none
  level is some(depth) and @line(from, to) <= depth * @whole < @line(from, to) + @whole
}

// Both wells' levels are known, and the depth is on their line or anywhere below it.
pub spec fn Way.reaches(self, depth: Int, left: Depth?, right: Depth?) -> Bool {
  left is some(from) and right is some(to) and @line(from, to) <= depth * @whole
}

fn Way.weighted_sum(self, from: Int, to: Int) -> Int { from * (@whole - @done) + to * @done }

pub fn Way.nearest(self, from: Int, to: Int) -> Int {
  claim @is_on_line(result, from, to)

  (@weighted_sum(from, to) + @whole / 2).floor_div(@whole)
}

pub fn Way.rounded_down(self, from: Int, to: Int) -> Int {
  claim result * @whole <= @line(from, to) < (result + 1) * @whole

  @weighted_sum(from, to).floor_div(@whole)
}

// A water level is rounded to the deeper side, so that rounding never hides a dry intake.
fn Way.level(self, from: Depth?, to: Depth?) -> Depth? {
  claim @is_level(result, from, to)

  @weighted_sum(try from, try to).ceil_div(@whole)
}

pub fn Way.water(self, left: Well, right: Well) -> Levels {
  claim @is_level(result.wet, left.water.wet, right.water.wet)
  claim @is_level(result.dry.figure(), left.dry_figure(), right.dry_figure())
  claim is_bound_if_one_dries_up(result.dry, left, right)
  claim result.is_in_order()

  dry = @level(left.least_dry_level(), right.least_dry_level())
  Levels { wet: @level(left.water.wet, right.water.wet), dry: dry_level(dry, left, right) }
}

// A dry season figure is only a bound if one of its line's wells dries up, and is otherwise exact.
pub spec fn is_bound_if_one_dries_up(level: DryLevel, left: Well, right: Well) -> Bool {
  match level {
    :unknown => true
    :at(_) => not left.water.dries_up and not right.water.dries_up
    :over(_) => left.water.dries_up or right.water.dries_up
    :dries_up => false
  }
}

// What a depth on the line between these wells' least dry levels says of the dry season water.
pub fn dry_level(on_line: Level?, left: Well, right: Well) -> DryLevel {
  depth = on_line else return :unknown
  if left.water.dries_up or right.water.dries_up { :over(depth) } else { :at(depth) }
}
