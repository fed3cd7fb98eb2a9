// Which spot on the line each column of the picture shows, and which heights each row shows.
import ./length { Position }

// A real well is drawn as its bore with a strip of its layers on each side.
pub const strip = 1
const min_gap_columns = 8
const margin_columns = 4

pub data Mark { position: Position, column: Int }

// Wells are spaced to scale, except that close ones are moved apart, so each has its own columns.
pub type Columns { pub readonly wells: List<Mark> }

// If the wells don't all fit, the picture scrolls to keep `focus` in sight.
pub fn Columns.fit(positions: [Position], width: Size, focus: Position) -> Columns {
  require positions.size > 0

  room = width - 1 - 2 * margin_columns
  var wells: List<Mark> = [Mark { position: positions[0], column: 0 }]
  for at, gap in gap_widths(positions, room) {
    wells.push(Mark { position: positions[at + 1], column: wells[at].column + gap })
  }

  spare = room - wells[wells.size - 1].column
  centered = room / 2 - Columns { wells }.column_of(focus)
  shift = margin_columns + if spare >= 0 { spare / 2 } else { centered.clamp(spare, 0) }
  Columns { wells: wells.map(well => Mark { ..well, column: well.column + shift }) }
}

// Shrinks the scale until the gaps fit in `room`, or are all as narrow as they can be.
fn gap_widths(positions: [Position], room: Int) -> List<Int> {
  count = positions.size - 1
  length = positions[count] - positions[0]
  narrowest = List.filled(count, min_gap_columns)
  if narrowest.sum() >= room { return narrowest }

  for columns in reverse 1..=room {
    widths = List.filled_by(
      count,
      at => max((positions[at + 1] - positions[at]) * columns / length, min_gap_columns),
    )
    if widths.sum() <= room { return widths }
  }

  narrowest
}

// Returns none beyond the outermost wells.
pub fn Columns.position_at(self, column: Int) -> Position? {
  next = try @wells.find_where(well => well.column + strip >= column)
  right = @wells[next]
  if column >= right.column - strip { return right.position }
  left = try @wells.get(next - 1)
  columns = right.column - left.column - 2 * strip
  left.position + (right.position - left.position) * (column - left.column - strip) / columns
}

// Only a real well's own position gets one of that well's columns.
pub fn Columns.column_of(self, position: Position) -> Int {
  next = @wells.find_where(well => well.position >= position)
    else return @wells[@wells.size - 1].column + margin_columns - 1
  right = @wells[next]
  if right.position == position { return right.column }
  left = @wells.get(next - 1) else return right.column - margin_columns + 1

  free_columns = right.column - left.column - 2 * strip - 1
  left.column
    + strip
    + 1
    + (position - left.position) * free_columns / (right.position - left.position)
}

// `top` is the height of the first row's upper edge, and `step` is the height of each row.
pub data Rows { top: Int, step: Size, count: Size } where step > 0

// Chooses round numbers for `count` rows that cover these heights.
pub fn Rows.fit(highest: Int, lowest: Int, count: Size) -> Rows {
  require count >= 2, highest >= lowest
  claim result.count == count
  claim result.top >= highest and result.top - count * result.step < lowest

  // Rounding the top up can use most of a row.
  step = round_step((highest - lowest + 1).ceil_div(count - 1))
  Rows { top: highest.ceil_div(step) * step, step, count }
}

// The next of 1, 2, … 20, 25, … 100, 110, … 200, 250 and so on.
fn round_step(length: Size) -> Size {
  var power = 1
  while length > power * 100 { power *= 10 }
  length.round_up(if length <= power * 20 { power } else { power * 5 })
}

pub fn Rows.top_of(self, row: Int) -> Int { @top - row * @step }

// The row that holds this height, which may be off the picture.
pub fn Rows.row_of(self, height: Int) -> Int {
  claim @top - (result + 1) * @step < height <= @top - result * @step

  (@top - height).floor_div(@step)
}
