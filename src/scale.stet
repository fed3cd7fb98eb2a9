// Which spot on the line each column of the picture shows, and which heights each row shows.
import ./length { Position }

// A real well is drawn as its bore with a strip of its layers on each side.
pub const strip = 1
const min_gap_columns = 8
const margin_columns = 4

pub data Mark { position: Position, column: Int }

// Wells are spaced to scale, except that close ones are moved apart, so each has its own columns.
pub type Columns { pub readonly wells: List<Mark> }

// If the wells don't all fit, the picture scrolls to keep `focus` in sight.
pub fn Columns.fit(positions: [Position], width: Size, focus: Position) -> Columns {
  require positions.size > 0

  room = width - 1 - 2 * margin_columns
  var wells: List<Mark> = [Mark { position: positions[0], column: 0 }]
  for at, gap in gap_widths(positions, room) {
    wells.push(Mark { position: positions[at + 1], column: wells[at].column + gap })
  }

  spare = room - wells[wells.size - 1].column
  centered = room / 2 - Columns { wells }.column_of(focus)
  shift = margin_columns + if spare >= 0 { spare / 2 } else { centered.clamp(spare, 0) }
  Columns { wells: wells.map(well => Mark { ..well, column: well.column + shift }) }
}

// Shrinks the scale until the gaps fit in `room`, or are all as narrow as they can be.
fn gap_widths(positions: [Position], room: Int) -> List<Int> {
  count = positions.size - 1
  length = positions[count] - positions[0]
  narrowest = List.filled(count, min_gap_columns)
  if narrowest.sum() >= room { return narrowest }

  for columns in reverse 1..=room {
    widths = List.filled_by(
      count,
      at => max((positions[at + 1] - positions[at]) * columns / length, min_gap_columns),
    )
    if widths.sum() <= room { return widths }
  }

  narrowest
}

// Returns none beyond the outermost wells.
pub fn Columns.position_at(self, column: Int) -> Position? {
  next = try @wells.find_where(well => well.column + strip >= column)
  right = @wells[next]
  if column >= right.column - strip { return right.position }
  left = try @wells.get(next - 1)
  columns = right.column - left.column - 2 * strip
  left.position + (right.position - left.position) * (column - left.column - strip) / columns
}

// Only a real well's own position gets one of that well's columns.
pub fn Columns.column_of(self, position: Position) -> Int {
  next = @wells.find_where(well => well.position >= position)
    else return @wells[@wells.size - 1].column + margin_columns - 1
  right = @wells[next]
  if right.position == position { return right.column }
  left = @wells.get(next - 1) else return right.column - margin_columns + 1

  free_columns = right.column - left.column - 2 * strip - 1
  left.column
    + strip
    + 1
    + (position - left.position) * free_columns / (right.position - left.position)
}

// The rows' edges are numbered upward from a height of 0, and `top_edge` is the first row's upper
// one.
pub data Rows { top_edge: Int, ruler: Ruler, count: Size }

// Every so many rows, an edge is at a multiple of `interval`, and gets a label.
pub data Ruler { interval: Size, rows: Size } where 0 < rows <= interval

// From the thinnest rows to the thickest. They repeat with intervals that are ten times as long.
const rulers: List<Ruler> = [
  Ruler { interval: 2, rows: 2 },
  Ruler { interval: 5, rows: 4 },
  Ruler { interval: 5, rows: 3 },
  Ruler { interval: 10, rows: 5 },
  Ruler { interval: 5, rows: 2 },
  Ruler { interval: 10, rows: 3 },
  Ruler { interval: 20, rows: 5 },
  Ruler { interval: 10, rows: 2 },
  Ruler { interval: 20, rows: 3 },
  Ruler { interval: 50, rows: 6 },
]

// An edge is rounded to a centimetre, which would make thin rows visibly uneven.
fn Ruler.is_even(self) -> Bool { @interval % @rows == 0 or @interval >= 100 }

fn Ruler.edge_at_or_above(self, height: Int) -> Int { (height * @rows).ceil_div(@interval) }

// The thinnest `count` rows that cover these heights, and have two labels if there's room for two.
pub fn Rows.fit(highest: Int, lowest: Int, count: Size) -> Rows {
  require count >= 2, highest >= lowest
  claim result.count == count
  claim result.edge(0) >= highest and result.edge(count) < lowest

  var power = 1
  loop {
    for base in rulers {
      ruler = Ruler { ..base, interval: base.interval * power }
      if not ruler.is_even() or ruler.rows > max(count / 2, 2) { continue }
      rows = Rows { top_edge: ruler.edge_at_or_above(highest), ruler, count }
      if rows.top_of(count) < lowest { return rows }
    }

    power *= 10
  }
}

// The height of a row's upper edge, for any row at all.
spec fn Rows.edge(self, row: Int) -> Int {
  ((@top_edge - row) * @ruler.interval).floor_div(@ruler.rows)
}

pub fn Rows.top_of(self, row: Int) -> Int {
  claim result == @edge(row)

  ((@top_edge - row) * @ruler.interval).floor_div(@ruler.rows)
}

// Whether the row's upper edge is at a round height.
pub fn Rows.has_label(self, row: Int) -> Bool {
  claim if result { @edge(row) % @ruler.interval == 0 }

  spec intervals = (@top_edge - row) / @ruler.rows
  prove if (@top_edge - row) % @ruler.rows == 0 { @edge(row) == intervals * @ruler.interval }
  (@top_edge - row) % @ruler.rows == 0
}

// The row that holds this height, which may be off the picture.
pub fn Rows.row_of(self, height: Int) -> Int {
  claim @edge(result + 1) < height <= @edge(result)

  @top_edge - @ruler.edge_at_or_above(height)
}
