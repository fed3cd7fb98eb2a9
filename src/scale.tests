test "wells are spaced to scale" {
  expect Columns.fit([0, 100, 400], 49, 0).wells.map(well => well.column) == [4, 14, 44]
}

test "close wells are moved apart, and a lone well is in the middle" {
  expect Columns.fit([0, 1, 90_000], 49, 0).wells.map(well => well.column) == [4, 12, 44]
  expect Columns.fit([70], 49, 0).wells[0].column == 24
}

test "a far well is drawn far from a cluster of close ones" {
  expect Columns.fit([0, 2000, 4000, 90_000], 43, 0).wells.map(well => well.column)
    == [4, 12, 20, 38]
}

test "the wells fill the width, and each gap is to scale unless that would be too narrow" (
  spots: List<Position>,
  extra: u8,
) {
  positions = Set.of(spots).keys().sorted()
  count = positions.size - 1
  if count < 1 { return }

  // The screen is wide enough that it needn't scroll.
  room = count * min_gap_columns + Int(extra)
  wells = Columns.fit(positions, room + 1 + 2 * margin_columns, 0).wells
  lengths = List.filled_by(count, at => positions[at + 1] - positions[at])
  widths = List.filled_by(count, at => wells[at + 1].column - wells[at].column)

  // Rounding takes less than a column from each gap.
  expect room - count < widths.sum() <= room
  for at, width in widths {
    expect width >= min_gap_columns
    if width == min_gap_columns { continue }
    for other in 0..count {
      expect width * lengths[other] < (widths[other] + 1) * lengths[at]
    }
  }
}

test "each well has three columns of its own, and the focus is in sight" (
  spots: List<Position>,
  focus: Position,
  extra: u8,
) {
  var positions = spots.sorted()
  positions.dedup()
  if positions.is_empty() { return }

  width = 10 + Int(extra)
  columns = Columns.fit(positions, width, focus)
  expect 0 <= columns.column_of(focus) < width
  expect columns.position_at(columns.wells[0].column - 2) is none
  expect columns.position_at(columns.wells[positions.size - 1].column + 2) is none
  if positions[0] < focus < positions[positions.size - 1] {
    column = columns.column_of(focus)
    expect columns.position_at(column - 1) is some(before) and before <= focus
    expect columns.position_at(column + 1) is some(after) and after >= focus
  }

  for at, well in columns.wells {
    for side in -1..=1 {
      expect columns.position_at(well.column + side) == positions[at]
    }

    expect ((columns.column_of(focus) - well.column).abs() <= 1) == (focus == well.position)
  }
}

test "rows have round heights" {
  rows = Rows.fit(11_200, 7400, 18)
  expect rows.top_of(0) == 11_250 and rows.top_of(18) == 11_250 - 18 * 250
  expect not rows.has_label(0) and rows.has_label(1)
}

test "the rows cover the highest and the lowest point" (lowest: i32, range: u32, extra: u8) {
  highest = Int(lowest) + Int(range)
  rows = Rows.fit(highest, lowest, 2 + Int(extra))
  expect rows.row_of(highest) == 0 and rows.row_of(lowest) < rows.count
}

test "round labels leave most of the rows for the ground" (lowest: i32, range: u32, extra: u8) {
  (count, height) = (12 + Int(extra), Int(range) + 10_000)
  rows = Rows.fit(Int(lowest) + height, lowest, count)
  expect 3 * (rows.top_of(0) - rows.top_of(count - 1)) <= 4 * height + 3
}
