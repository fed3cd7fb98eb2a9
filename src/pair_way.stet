// The straight lines that the deep layers and the water follow from one well of a pair to the
// other. They keep their heights, whatever the short wells between do to the ground.
import ./fill { Band }
import ./length { Depth, Height, Position }
import ./levels { Level, Levels }
import ./way { Way, dry_level, is_bound_if_one_dries_up }
import ./well { Well }

// How far a spot is along the way from a pair's first well to its last. `ground` is the spot's own.
pub data PairWay { along: Way, first_ground: Height, last_ground: Height, ground: Height }

pub fn PairWay.between(first: Well, last: Well, position: Position, ground: Height) -> PairWay {
  // Other claims call this too, so they couldn't catch a slip in it.
  claim result.first_ground == first.ground and result.last_ground == last.ground
  claim result.ground == ground
  claim result.along.done == position - first.position
  claim result.along.whole == last.position - first.position

  along = Way.between(first, last, position)
  PairWay { along, first_ground: first.ground, last_ground: last.ground, ground }
}

// The depth at which one of the pair's bands ends. It's negative where that's in the open air.
pub fn PairWay.bottom_of(self, band: Band) -> Int {
  claim @along.is_on_line(
    @ground - result,
    @first_ground - band.left.bottom,
    @last_ground - band.right.bottom,
  )

  @ground - @along.nearest(@first_ground - band.left.bottom, @last_ground - band.right.bottom)
}

// Both wells' levels are known, and the depth is on the line between their heights, or below it.
pub spec fn PairWay.reaches(self, depth: Int, first: Depth?, last: Depth?) -> Bool {
  first is some(from)
    and last is some(to)
    and (@ground - depth) * @along.whole <= @along.line(@first_ground - from, @last_ground - to)
}

// The level is the first centimetre, from the ground down, that reaches that line. It's unknown if
// either well's is.
spec fn PairWay.is_level(self, level: Level?, first: Depth?, last: Depth?) -> Bool {
  if first is none or last is none { return level is none }
  level is some(depth)
    and @reaches(depth, first, last)
    and (depth == 0 or not @reaches(depth - 1, first, last))
}

// In a valley, the line can be in the open air. The level is then at the ground, where it's never
// deeper than the neighbors'.
fn PairWay.level(self, first: Depth?, last: Depth?) -> Level? {
  claim @is_level(result, first, last)

  max(@ground - @along.rounded_down(@first_ground - try first, @last_ground - try last), 0)
}

// The water that the full wells give at this spot.
pub fn PairWay.water(self, first: Well, last: Well) -> Levels {
  claim @is_level(result.wet, first.water.wet, last.water.wet)
  claim @is_level(result.dry.figure(), first.dry_figure(), last.dry_figure())
  claim is_bound_if_one_dries_up(result.dry, first, last)
  claim result.is_in_order()

  dry = @level(first.least_dry_level(), last.least_dry_level())
  Levels { wet: @level(first.water.wet, last.water.wet), dry: dry_level(dry, first, last) }
}
