// The straight lines that the deep layers and the water follow from one well of a pair to the
// other. They keep their heights, whatever the short wells between do to the ground.
import ./fill { Band }
import ./length { Height, Position }
import ./way { Way }
import ./well { Well }

// How far a spot is along the way between a pair, and the ground's height at its first well, at its
// last, and at the spot itself.
pub data PairWay { along: Way, first: Height, last: Height, ground: Height }

pub fn PairWay.between(first: Well, last: Well, position: Position, ground: Height) -> PairWay {
  // Other claims call this too, so they couldn't catch a slip in it.
  claim result.first == first.ground and result.last == last.ground and result.ground == ground
  claim result.along.done == position - first.position
  claim result.along.whole == last.position - first.position

  along = Way.between(first, last, position)
  PairWay { along, first: first.ground, last: last.ground, ground }
}

// The depth at which one of the pair's bands ends. It's negative where that's in the open air.
pub fn PairWay.bottom_of(self, band: Band) -> Int {
  claim @along.is_on_line(@ground - result, @first - band.left.bottom, @last - band.right.bottom)

  @ground - @along.nearest(@first - band.left.bottom, @last - band.right.bottom)
}
