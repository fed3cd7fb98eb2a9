import ./example
import ./length { Position }
import ./samples { Sketch, build, pair }
import ./survey { Survey }
import ./well { Material }

data Shown { glyph: Char, style: Style }

data Drawing { cells: List<List<Shown>>, rows: Rows, well_columns: List<Int>, text: Text }

fn drawing(app: App, size: (Int, Int)) -> Drawing {
  var frame = Frame.new(size)
  draw(edit frame, app)

  (highest, lowest) = heights_shown(app)
  rows = Rows.fit(highest, lowest, size.1 - rows_above - rows_below)
  var scratch = Frame.new(size)
  axis_width = draw_axis(edit scratch, rows)
  positions = app.survey.section.sites.map(site => site.well.position)
  columns = Columns.fit(positions, size.0 - axis_width, app.trial.position)

  var cells = List<List<Shown>>()
  for runs in frame.runs()[rows_above..][..rows.count] {
    var row =
      runs.flat_map(run => run.text.char_list().map(glyph => Shown { glyph, style: run.style }))
    row.grow_to(size.0, Shown { glyph: ' ', style: Style {} })
    cells.push(row.split_off(axis_width))
  }

  Drawing { cells, rows, well_columns: columns.wells.map(well => well.column), text: frame.text() }
}

// The material that the eye sees in one eighth of a cell, counted from the top.
fn Shown.material(self, eighth: Int) -> Material? {
  filled = "▁▂▃▄▅▆▇".char_list().find(@glyph).map(at => at + 1) else 0
  color = if (eighth >= 8 - filled) != @style.reverse { @style.color } else { @style.background }
  at = try Material.all.find_where(material => palette.shade(material, none) == color)
  Material.all[at]
}

// What the driller met at a depth that's given in eighths of a centimetre.
fn noted(well: Well, depth: Int) -> Material? {
  if depth < 0 { return none }
  well.layers.first_where(layer => depth < layer.bottom * 8)?.material
}

fn check_cell(shown: Shown, well: Well, from: Int, step: Int) {
  edges = well.layers.map(layer => Int(layer.bottom)) + [0]
  expect (shown.glyph == '≡') == (edges.count(edge => from < edge < from + step) > 1)
  if shown.glyph == '≡' { return }

  // Both ends of the cell are exact, and a boundary is off by less than an eighth.
  expect shown.material(0) == noted(well, from * 8)
  expect shown.material(7) == noted(well, (from + step) * 8 - 1)
  for eighth in 0..8 {
    top = from * 8 + eighth * step
    expect shown.material(eighth) == noted(well, top)
      or shown.material(eighth) == noted(well, top + step - 1)
  }
}

fn check_wells(app: App, size: (Int, Int)) {
  drawn = drawing(app, size)
  for at, site in app.survey.section.sites {
    for row, cells in drawn.cells {
      for side in [-1, 1] {
        shown = cells.get(drawn.well_columns[at] + side) else continue
        check_cell(shown, site.well, site.well.ground - drawn.rows.top_of(row), drawn.rows.step)
      }
    }
  }

  // Nothing is drawn beyond the outermost wells.
  first = drawn.well_columns[0] - 1
  last = drawn.well_columns[drawn.well_columns.size - 1] + 1
  for cells in drawn.cells {
    for column, shown in cells {
      if not first <= column <= last { expect shown == Shown { glyph: ' ', style: Style {} } }
    }
  }
}

test "the example is drawn as its notes say, wherever the trial well is" {
  var app = App.new(Survey { section: example.village() })
  app.trial.position = each(-500, 0, 1, 13_999, 22_000, 42_001)
  app.is_zoomed = each(false, true)
  check_wells(app, each((48, 20), (30, 6), (150, 60)))
}

test "any section is drawn as its notes say" (
  sketches: List<Sketch>,
  position: Position,
  is_zoomed: Bool,
  layer: u8,
  size: (u8, u8),
) {
  section = build(sketches)
  if section.sites.is_empty() { return }

  var app = App { ..App.new(Survey { section }), is_zoomed, layer: Size(layer % 3) }
  app.trial.position = position
  check_wells(app, (25 + Int(size.0) % 50, 5 + Int(size.1) % 20))
}

test "a layer that's too thin to draw is marked, and zooming shows it" {
  var app = App.new(Survey { section: pair("clay 20.01, sand 20.03, rock 90", "rock 90") })
  expect drawing(app, (48, 20)).text.contains("≡")
  (app.layer, app.is_zoomed) = (1, true)
  expect drawing(app, (48, 20)).text.contains("·") and not drawing(app, (48, 20)).text.contains("≡")
}

test "the water lines and the intakes are at their heights" {
  var app = App.new(Survey { section: example.village() })
  app.trial.position = 7000
  drawn = drawing(app, (120, 45))
  (school, market) = (drawn.well_columns[0], drawn.well_columns[1])
  expect drawn.cells[drawn.rows.row_of(11_200 - 1500)][school].glyph == '!'
  expect drawn.cells[drawn.rows.row_of(10_750 - 1800)][market].glyph == '▼'
  expect drawn.cells[drawn.rows.row_of(10_750 - 650)][market - 2].glyph == '~'
  expect drawn.cells[drawn.rows.row_of(10_750 - 1300)][market - 2].glyph == '='

  // Halfway falls between two columns, and the trial well takes the one on the right.
  expect drawn.cells[drawn.rows.row_of(10_975 - 1800)][(school + market + 1) / 2].glyph == '▼'
}
