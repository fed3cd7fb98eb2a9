import ./length { Position }
import ./levels { Levels }
import ./site { all_ends }
import ./survey { Survey, Trial }
import ./test_helpers/samples {
  Sketch, build, crowded, example_survey, found_at, neighbors, pumps, well_at,
}
import ./test_helpers/screen { Shown, cells_of }
import ./well { Material, Water }

// `cells` leaves out the axis, and the rows of labels above and below the ground.
data Drawing {
  cells: List<List<Shown>>,
  axis: List<Text>,
  rows: Rows,
  well_columns: List<Int>,
  trial_column: Int,
  text: Text,
}

fn drawing(app: App, size: (Int, Int)) -> Drawing {
  var frame = Frame.new(size)
  draw(edit frame, app)

  (highest, lowest) = heights_shown(app)
  rows = Rows.fit(highest, lowest, size.1 - rows_above - rows_below)
  var scratch = Frame.new(size)
  axis_width = draw_axis(edit scratch, rows)
  positions = app.survey.section.sites.map(site => site.well.position)
  columns = Columns.fit(positions, size.0 - axis_width, focus(app))

  var cells = List<List<Shown>>(), axis = List<Text>()
  for row in cells_of(frame)[rows_above..][..rows.count] {
    cells.push(copy row[axis_width..])
    axis.push(row[..axis_width].map(shown => "{shown.glyph}").join("").trim())
  }

  well_columns = columns.wells.map(well => well.column)
  trial_column = columns.column_of(app.trial.position)
  Drawing { cells, axis, rows, well_columns, trial_column, text: frame.text() }
}

// The height of a row's upper edge. `check_axis` makes sure that the screen says the same.
fn Drawing.height(self, row: Int) -> Int { @rows.top_of(row) }

// The depths of a row's upper and lower edges.
fn Drawing.depths(self, row: Int, ground: Int) -> (Int, Int) {
  (ground - @height(row), ground - @height(row + 1))
}

fn check_axis(drawn: Drawing) {
  var heights = List<Int>()
  for row, label in drawn.axis {
    if label.is_empty() { continue }
    expect label == "{metres(drawn.height(row))}‾"
    heights.push(drawn.height(row))
  }

  expect heights.size >= if drawn.axis.size >= 4 { 2 } else { 1 }
  [first, second, ..] = heights else return

  // The labels are the multiples of a round length, and none is missing.
  interval = first - second
  expect "{interval}".trim_chars("0") is "1" | "2" | "5" and first % interval == 0
  expect heights == List.filled_by(heights.size, at => first - at * interval)
  expect drawn.height(0) < first + interval
  expect drawn.height(drawn.axis.size - 1) > first - heights.size * interval

  // The rows are evenly spaced, to well within an eighth of one.
  first_row = drawn.rows.row_of(first)
  apart = drawn.rows.row_of(second) - first_row
  for row in 0..=drawn.axis.size {
    expect ((first - drawn.height(row)) * apart - (row - first_row) * interval).abs() * 16
      < interval
  }
}

// The color that the eye sees in one eighth of a cell, counted from the top.
fn Shown.color(self, eighth: Int) -> Color {
  filled = "▁▂▃▄▅▆▇".char_list().find(@glyph).map(at => at + 1) else 0
  if (eighth >= 8 - filled) != @style.reverse { @style.color } else { @style.background }
}

fn Shown.material(self, eighth: Int) -> Material? {
  color = @color(eighth)
  at = try Material.all.find_where(material => palette.shade(material, none) == color)
  Material.all[at]
}

// What the driller met at a depth that's given in eighths of a centimetre.
fn noted(well: Well, depth: Int) -> Material? {
  if depth < 0 { return none }
  well.layers.first_where(layer => depth < layer.bottom * 8)?.material
}

fn check_cell(shown: Shown, well: Well, from: Int, step: Int) {
  edges = well.layers.map(layer => Int(layer.bottom)) + [0]
  expect (shown.glyph == '≡') == (edges.count(edge => from < edge < from + step) > 1)
  if shown.glyph == '≡' { return }

  // Both ends of the cell are exact, and a boundary is off by less than an eighth.
  expect shown.material(0) == noted(well, from * 8)
  expect shown.material(7) == noted(well, (from + step) * 8 - 1)
  for eighth in 0..8 {
    top = from * 8 + eighth * step
    expect shown.material(eighth) == noted(well, top)
      or shown.material(eighth) == noted(well, top + step - 1)
  }
}

// The record is drawn as if nothing were below it, and nothing there has a record's color or
// texture.
fn check_strip(shown: Shown, well: Well, found: Forecast, from: Int, to: Int) {
  check_cell(shown, well, from, to - from)
  if from >= well.depth() {
    expect shown.glyph is ' ' | '░' or shown.is_boundary()
    check_ground(shown, found, from, to)
  } else {
    expect shown.glyph != '░'
  }
}

// A row has water or a pipe in it if any of its depths does. The intake is checked separately.
fn check_bore(shown: Shown, well: Well, expected: Forecast, from: Int, to: Int) {
  if shown.glyph is '!' | '?' | '▼' { return }
  if to <= 0 or from >= well.depth() {
    expect shown.glyph is not '│' | '┃' | '┴' | '┸'
    if to <= 0 or from >= expected.known_depth() {
      expect shown.style.background == :usual
    } else {
      check_ground(shown, expected, from, to)
    }

    return
  }

  is_marked_end = to >= well.depth() and expected.known_depth() > well.depth()
  (empty, piped) = if is_marked_end { ('┴', '┸') } else { ('│', '┃') }
  expect shown.glyph == if well.intake is some(intake) and to <= intake { piped } else { empty }
  expect shown.style.background
    == if well.water.dry is some(dry) and dry < to {
      palette.lasting_water
    } else if well.water.wet is some(wet) and wet < to {
      palette.seasonal_water
    } else {
      palette.empty_bore
    }
}

fn check_wells(drawn: Drawing, section: Section) {
  for at, site in section.sites {
    column = drawn.well_columns[at]
    found = found_at(section, site.well.position)
    for row, cells in drawn.cells {
      (from, to) = drawn.depths(row, site.well.ground)
      if cells.get(column) is some(shown) { check_bore(shown, site.well, found, from, to) }
      for side in [-1, 1] {
        if cells.get(column + side) is some(shown) {
          check_strip(shown, site.well, found, from, to)
        }
      }
    }
  }

  // Nothing is drawn beyond the outermost wells.
  first = drawn.well_columns[0] - 1
  last = drawn.well_columns[drawn.well_columns.size - 1] + 1
  for cells in drawn.cells {
    for column, shown in cells {
      if not first <= column <= last { expect shown == Shown { glyph: ' ', style: Style {} } }
    }
  }
}

// Unless it's zoomed, no part of a well is off the top or the bottom.
fn check_whole_wells(drawn: Drawing, section: Section) {
  for site in section.sites {
    well = site.well
    expect drawn.height(0) >= well.ground
    for depth in [well.depth(), well.intake else 0, well.water.wet else 0, well.water.dry else 0] {
      expect drawn.height(drawn.cells.size) < well.ground - depth
    }
  }
}

// The color of the ground at a depth that's given in eighths of a centimetre.
fn color_at(found: Forecast, depth: Int) -> Color {
  stratum =
    found.strata.first_where(each => each.top * 8 <= depth < each.bottom * 8) else return :usual
  if stratum.is_below_hole { return palette.pale_shade(stratum.material, stratum.taper) }
  palette.shade(stratum.material, stratum.taper)
}

fn check_ground(shown: Shown, found: Forecast, from: Int, to: Int) {
  edges = ([0] + found.strata.map(stratum => Int(stratum.bottom))).filter(edge => from < edge < to)
  tops = [from] + edges
  thickness = List.filled_by(tops.size, at => (edges.get(at) else to) - tops[at])
  colors = List.filled_by(8, eighth => shown.color(eighth))

  // Nothing is shown that isn't there, and whatever fills most of the cell is shown.
  expect colors.all(color => tops.any(top => color_at(found, top * 8) == color))
  if thickness.find_where(each => each * 2 > to - from) is some(most) {
    expect colors.count(color => color == color_at(found, tops[most] * 8)) >= 4
  }

  // If one boundary has the cell to itself, it's at the nearest eighth.
  if edges.size > 1 or shown.glyph is '~' | '=' | '┊' | '┃' { return }
  for eighth, color in colors {
    middle = from * 8 + eighth * (to - from) + (to - from) / 2
    expect color == color_at(found, middle) or color == color_at(found, middle - 1)
  }
}

// A water symbol is only ever at its level. One is left out only where a boundary is shown instead.
fn check_water(shown: Shown, water: Levels, from: Int, to: Int) {
  has_wet = water.wet is some(wet) and from <= wet < to
  has_dry = water.dry is :at(dry) and from <= dry < to
  expect (shown.glyph is '~' | '=') == ((has_wet or has_dry) and not shown.is_boundary())
  expect (has_wet or shown.glyph != '~') and (has_dry or shown.glyph != '=')
}

fn Shown.is_boundary(self) -> Bool { @glyph is '▁'..='▇' }

// Follows a water line across a gap. It's never lost for more than four columns, and it only takes
// a boundary's cell after it has been missing for three.
fn check_water_line(drawn: Drawing, glyph: Char, spots: [(Int, Forecast)]) {
  var missing = 0
  for (column, found) in spots {
    level = if glyph == '~' { found.water.wet } else { found.water.dry.exact() }
    row = drawn.rows.row_of(found.ground - (level else return))
    shown = drawn.cells.get(row)?.get(column) else return
    if shown.glyph is '!' | '?' | '▼' | '┊' | '┃' { return }

    (from, to) = drawn.depths(row, found.ground)
    if shown.glyph == glyph and cell.between_depths(found, from, to, false).shows_boundary() {
      expect missing >= 3
    }

    missing = if shown.glyph == glyph { 0 } else { missing + 1 }
    expect missing <= 4
  }
}

// The columns of a gap go evenly from one well's strip to the other's.
fn check_gaps(drawn: Drawing, section: Section) {
  for gap in 0..section.sites.size - 1 {
    (left, right) = (section.sites[gap].well.position, section.sites[gap + 1].well.position)
    (first, last) = (drawn.well_columns[gap] + 1, drawn.well_columns[gap + 1] - 1)
    var spots = List<(Int, Forecast)>()
    for column in max(first + 1, 0)..min(last, drawn.cells[0].size) {
      position = left + (right - left) * (column - first) / (last - first)
      found = found_at(section, position)
      if position != left { spots.push((column, found)) }
      for row, cells in drawn.cells {
        (shown, (from, to)) = (cells[column], drawn.depths(row, found.ground))
        if shown.glyph is '!' | '?' | '▼' { continue }
        if shown.glyph is '┊' | '┃' {
          check_ground(shown, found, from, to)
        } else if position == left {
          // In a gap that has more columns than centimetres, the first few are still the well's.
          check_strip(shown, section.sites[gap].well, found, from, to)
        } else {
          check_ground(shown, found, from, to)
          check_water(shown, found.water, from, to)
        }
      }
    }

    for glyph in "~=".chars { check_water_line(drawn, glyph, spots) }
  }
}

data Marker { column: Int, height: Int, glyph: Char }

fn marker(column: Int, ground: Int, intake: Int, water: Levels) -> Marker {
  glyph = match water.dry {
    :unknown => if intake < (water.wet else 0) { '!' } else { '?' }
    :dries_up => '!'
    :over(least) => if intake <= least { '!' } else { '?' }
    :at(level) => if intake < level { '!' } else { '▼' }
  }

  Marker { column, height: ground - intake, glyph }
}

// Every intake is at its height, and there are no others. One that's flagged isn't covered, and
// only zooming can put it off the picture.
fn check_intakes(drawn: Drawing, app: App) {
  var markers = List<Marker>()
  for at, site in app.survey.section.sites {
    intake = site.well.intake else continue
    markers.push(marker(drawn.well_columns[at], site.well.ground, intake, site.well.water.levels()))
  }

  is_at_well = app.survey.section.sites.any(site => site.well.position == app.trial.position)
  if app.mode is :browsing
      and app.outlook() is some(outlook)
      and outlook.pump is some(pump)
      and (app.trial.pipes is not none or not is_at_well) {
    markers.push(marker(drawn.trial_column, outlook.found.ground, pump.intake, outlook.found.water))
  }

  if not app.is_zoomed {
    expect markers.all(each => each.glyph != '!' or each.height > drawn.height(drawn.cells.size))
  }

  for row, cells in drawn.cells {
    in_row = markers.filter(each => drawn.height(row + 1) < each.height <= drawn.height(row))
    for column, shown in cells {
      glyphs = in_row.filter(each => each.column == column).map(each => each.glyph)
      expect (shown.glyph == '!' and shown.style == palette.alarm) == glyphs.has('!')
      expect if shown.glyph is '!' | '?' | '▼' {
        glyphs.has(shown.glyph)
      } else {
        glyphs.is_empty()
      }
    }
  }
}

// A trial well between real ones has a pipe down to its intake, and is dotted through the rest.
fn check_trial_bore(drawn: Drawing, app: App) {
  outlook = app.outlook() else return
  if app.selected_well() is not none { return }
  intake = outlook.pump?.intake else 0
  for row, cells in drawn.cells {
    (from, to) = drawn.depths(row, outlook.found.ground)
    glyph = cells[drawn.trial_column].glyph
    expect (glyph == '┃') == (0 < to <= intake)
    if intake < from < outlook.found.known_depth() { expect glyph == '┊' }
  }
}

// Next to each well, there's a dot at the middle of each linked or chosen layer, and nowhere else.
// While a pair is being linked, only its gaps have dots, and only for its own links.
fn check_links(drawn: Drawing, section: Section, linker: Linker) {
  (first, last) = (linker.ends.left, linker.ends.right)
  is_pair = last > first + 1
  for gap in 0..section.sites.size - 1 {
    var links = if is_pair { List<Link>() } else { copy section.sites[gap].links }
    if first <= gap < last {
      if is_pair { links = section.sites[first].pair_links }
      links.push(linker.chosen)
    }

    (left, right) = (section.sites[gap].well, section.sites[gap + 1].well)
    if not first < gap < last {
      check_dots(drawn, drawn.well_columns[gap] + 2, left, links.map(link => link.left))
    }

    if not first < gap + 1 < last {
      check_dots(drawn, drawn.well_columns[gap + 1] - 2, right, links.map(link => link.right))
    }
  }
}

fn check_dots(drawn: Drawing, column: Int, well: Well, layers: [Size]) {
  middles =
    layers.map(at => ((well.layers.get(at - 1)?.bottom else 0) + well.layers[at].bottom) / 2)
  for row, cells in drawn.cells {
    shown = cells.get(column) else return
    (from, to) = drawn.depths(row, well.ground)
    expect (shown.glyph is '•' | '●' | '○') == middles.any(middle => from <= middle < to)
  }
}

fn check_drawing(app: App, size: (Int, Int)) {
  (drawn, section) = (drawing(app, size), app.survey.section)
  check_axis(drawn)
  check_wells(drawn, section)
  check_intakes(drawn, app)
  if app.mode is :linking(linker) {
    check_links(drawn, section, linker)
  } else {
    check_gaps(drawn, section)
    check_trial_bore(drawn, app)
  }

  if not app.is_zoomed { check_whole_wells(drawn, section) }
}

test "the example is drawn as its notes say, wherever the trial well is" {
  var app = App.new(example_survey())
  app.trial.position = each(-500, 0, 1, 13_999, 22_000, 42_001)
  app.trial.pipes = each(none, some(4))
  app.is_zoomed = each(false, true)
  check_drawing(app, each((48, 20), (30, 6), (150, 60)))
}

test "any section is drawn as its notes say" (
  sketches: List<Sketch>,
  position: Position,
  pipes: u8?,
  is_zoomed: Bool,
  layer: u8,
  size: (u8, u8),
) {
  section = build(sketches)
  if section.sites.is_empty() { return }

  var app = App { ..App.new(Survey { section }), is_zoomed, layer: Size(layer % 3) }
  app.trial = Trial { position, pipes: pipes.map(count => Size(count) + 1) }
  check_drawing(app, (25 + Int(size.0) % 50, 5 + Int(size.1) % 20))
}

test "any pair is drawn as its notes say, and so are the short wells between" (
  seed: u32,
  layer: u8?,
  size: (u8, u8),
) {
  var app = App.new(Survey { section: crowded(seed) })
  app.jump_to_well(:right)
  (app.is_zoomed, app.layer) = (layer is not none, Size((layer else 0) % 6))
  check_drawing(app, (25 + Int(size.0) % 50, 5 + Int(size.1) % 20))
}

test "the example's links are drawn between their layers" {
  var app = App.new(example_survey())
  app.mode = :linking(Linker { ends: Ends.of_gap(each(0..3)), chosen: Link { left: 2, right: 0 } })
  check_drawing(app, each((48, 20), (30, 6), (150, 60)))
}

test "any section's links are drawn between their layers" (sketches: List<Sketch>, size: (u8, u8)) {
  var app = App.new(Survey { section: build(sketches) })
  if app.survey.section.sites.size < 2 { return }

  app.start_linking()
  check_drawing(app, (25 + Int(size.0) % 50, 5 + Int(size.1) % 20))
}

test "a pair's links are drawn alone while it's being linked, and otherwise hidden" (seed: u32) {
  var app = App.new(Survey { section: crowded(seed) })
  for ends in all_ends(app.survey.section.sites) {
    app.mode = :linking(Linker { ends })
    check_drawing(app, (70, 16))
  }
}

test "the trial well's intake is flagged, doubted or safe, as a real one is" {
  (water, pipes, glyph): (Water, Size, Str) = each(
    (Water { wet: 600, dry: 1200 }, 3, "!"),
    (Water { wet: 600, dry: 1200 }, 4, "▼"),
    (Water { wet: 600 }, 1, "!"),
    (Water { wet: 600 }, 2, "?"),
  )
  var app = App.new(Survey { section: pumps(water, [none, none]) })
  app.trial = Trial { position: each(0, 5000), pipes }
  expect drawing(app, (48, 20)).text.count(glyph) == 1
  check_drawing(app, (48, 20))
}

test "beside a well that dries up, there's a wet season line and no dry one" {
  var section = pumps(Water { wet: 600, dry: 1200 }, [none, none])
  _ = section.correct(0, Well {
    ..section.sites[0].well,
    water: Water { wet: 600, dries_up: true },
  })

  var app = App.new(Survey { section })
  app.trial = Trial { position: each(0, 5000), pipes: each(7, 8, 40) }
  text = drawing(app, (48, 20)).text
  expect text.contains(palette.wet_line) and not text.contains(palette.dry_line)
  check_drawing(app, (48, 20))
}

test "a water line that runs along a boundary is dashed, and both can be followed" {
  (water, line): (Water, Str) = each(
    (Water { wet: 450 }, "▄│▄▄▄▄~▄▄▄~▄▄▄~▄▄│▄"),
    (Water { dry: 450 }, "▄│▄▄▄▄=▄▄▄=▄▄▄=▄▄│▄"),
    (Water { wet: 440, dry: 460 }, "▄│▄▄▄▄=~▄▄=~▄▄=~▄│▄"),
  )
  var section = Section.new()
  for metres in [0, 100] {
    _ = section.add(Well { ..well_at(metres, "clay 4.5, sand 11.5"), water })
  }

  section.link(Ends.of_gap(0), Link { left: 0, right: 0 })
  section.link(Ends.of_gap(0), Link { left: 1, right: 1 })
  expect drawing(App.new(Survey { section }), (29, 15)).text.contains(line)
}

test "where a real intake and a trial one share a cell, the flag is on top" {
  // Four pipes reach 12 m.
  (dry, recorded): (Depth, Depth) = each((1205, 1210), (1195, 1190))
  var app = App.new(Survey { section: pumps(Water { dry }, [recorded]) })
  app.trial.pipes = 4
  text = drawing(app, (48, 8)).text
  expect text.contains("!") and not text.contains("▼")
}

test "wells a centimetre apart are each drawn as their notes say" {
  var section = Section.new()
  _ = section.add(Well { ..well_at(0, "rock 0.01"), ground: 1 })
  _ = section.add(Well { ..well_at(0, "clay 0.02, sand 0.07, clay 0.11, rock 0.15"), position: 1 })
  check_drawing(App.new(Survey { section }), (25, 5))
}

test "a depth can be read from the axis" {
  var section = Section.new()
  _ = section.add(Well { ..well_at(0, "clay 2, sand 3.5, rock 5.75"), ground: 1000 })
  var frame = Frame.new((14, 10))
  draw(edit frame, App.new(Survey { section }))
  expect frame.text().lines() == [
    "       W0",
    " m      ▽",
    "10‾    -│-",
    "       -│-",
    " 8‾    ·│·",
    "       ▄│▄",
    " 6‾    +│+",
    "       ▂│▂",
    " 4‾",
    "       0 m",
  ]
}

test "the example's axis has round heights on a screen of any height" {
  drawn = drawing(App.new(example_survey()), (80, each(5..60)))
  check_axis(drawn)
  expect drawn.axis.all(label => not label.contains("."))
}

test "each well's name and position are written at its bore" {
  drawn = drawing(App.new(example_survey()), (100, 20))
  lines = drawn.text.lines()
  axis_width = 100 - drawn.cells[0].size
  for at, (name, position) in [
    ("School", "0 m"),
    ("Market", "140 m"),
    ("Ford", "300 m"),
    ("Clinic", "420 m"),
  ] {
    column = axis_width + drawn.well_columns[at]
    expect lines[0].find_bytes(name) == column - name.size / 2
    expect lines[19].find_bytes(position) == column - position.size / 2
  }
}

test "only a well whose pump runs dry has its name in red" {
  var frame = Frame.new((48, 20))
  draw(edit frame, App.new(Survey { section: pumps(Water { dry: 900 }, [900, 899, none]) }))
  flagged = frame.runs()[0].filter(run => run.style.background == palette.alarm.background)
  expect flagged.map(run => run.text) == ["W100"]
}

test "a layer that's too thin to draw is marked, and zooming shows it" {
  var app = App.new(Survey { section: neighbors("clay 20.01, sand 20.03, rock 90", "rock 90") })
  expect drawing(app, (48, 20)).text.contains("≡")
  (app.layer, app.is_zoomed) = (1, true)
  expect drawing(app, (48, 20)).text.contains("·") and not drawing(app, (48, 20)).text.contains("≡")
}

test "the water lines and the intakes are at their heights" {
  var app = App.new(example_survey())
  app.trial.position = 7000
  drawn = drawing(app, (120, 45))
  (school, market) = (drawn.well_columns[0], drawn.well_columns[1])
  expect drawn.cells[drawn.rows.row_of(11_200 - 1500)][school].glyph == '!'
  expect drawn.cells[drawn.rows.row_of(10_750 - 1800)][market].glyph == '▼'

  // In the column beside the market, both levels have risen by 3 cm toward the school's.
  expect drawn.cells[drawn.rows.row_of(10_750 - 650 + 3)][market - 2].glyph == '~'
  expect drawn.cells[drawn.rows.row_of(10_750 - 1300 + 3)][market - 2].glyph == '='

  // Halfway falls between two columns, and the trial well takes the one on the right.
  expect drawn.cells[drawn.rows.row_of(10_975 - 1800)][(school + market + 1) / 2].glyph == '▼'
}

test "beside a short well, the water lines run at the full wells' heights, and its bore has its own" {
  var section = pumps(Water { wet: 2000, dry: 2500 }, [none, none])
  water = Water { wet: 500, dry: 600 }
  _ = section.add(Well { ..well_at(50, "sand 10, short"), ground: 300, water })
  app = App.new(Survey { section })
  drawn = drawing(app, (60, 30))
  for column in [drawn.well_columns[1] - 2, drawn.well_columns[1] + 2] {
    expect drawn.cells[drawn.rows.row_of(-2000)][column].glyph == '~'
    expect drawn.cells[drawn.rows.row_of(-2500)][column].glyph == '='
  }

  check_drawing(app, (60, 30))
}
