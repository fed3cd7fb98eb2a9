// Draws the cross section.
import extra/tui { Color, Frame, Style }
import ./app { App, Linker }
import ./cell
import ./forecast { Forecast }
import ./length { Depth, Position, metres }
import ./levels { Level }
import ./link { Link }
import ./palette
import ./pump { Verdict }
import ./scale { Columns, Rows }
import ./section { Section }
import ./site { Ends }
import ./survey { Outlook }
import ./well { Well, top_of }

// The names and the wells' heads are above the ground, and the positions are below it.
const rows_above = 2
const rows_below = 1
const min_width = 10

// A water line gives way to a boundary for this many columns in a row, and then takes a cell.
const max_water_break = 3

// What one column shows.
data Spot { found: Forecast, is_real_well: Bool }

data Intake { column: Int, height: Int, verdict: Verdict }

// The part of the frame that's to the right of the axis. Columns beyond the outermost wells have no
// spot.
data Picture { frame: Frame, columns: Columns, rows: Rows, spots: List<Spot?> }

pub fn draw(edit frame: Frame, app: App) {
  section = app.survey.section
  row_count = frame.rows - rows_above - rows_below
  if row_count < 2 { return }

  (highest, lowest) = heights_shown(app)
  rows = Rows.fit(highest, lowest, row_count)
  axis_width = draw_axis(edit frame, rows)
  width = frame.columns - axis_width
  if width < min_width { return }

  columns = Columns.fit(section.sites.map(site => site.well.position), width, focus(app))
  spots = List.filled_by(
    width,
    column => columns.position_at(column).map(position => spot_at(section, position)),
  )
  var picture = Picture { frame: Frame.new((width, frame.rows)), columns, rows, spots }
  for column in 0..width { picture.draw_ground(column) }
  picture.draw_wells(app)

  // Links are hard to follow among the water lines, so they take their place.
  if app.mode is :linking(linker) {
    picture.draw_links(section, linker)
  } else {
    picture.draw_water()
    picture.draw_trial(app)
  }

  picture.draw_intakes(app)
  frame.put_frame(axis_width, 0, picture.frame)
}

fn spot_at(section: Section, position: Position) -> Spot {
  found = forecast.at(section, position) else panic("a column's position is among the wells")
  Spot { found, is_real_well: section.well_at(position) is not none }
}

// The position to keep in sight if the section is wider than the screen.
fn focus(app: App) -> Position {
  :linking(linker) = app.mode else return app.trial.position
  sites = app.survey.section.sites
  (sites[linker.ends.left].well.position + sites[linker.ends.right].well.position) / 2
}

// The whole section and every flag, or the selected layer with as much again above it and below it.
fn heights_shown(app: App) -> (Int, Int) {
  if app.is_zoomed
      and app.outlook() is some(outlook)
      and outlook.found.strata.get(app.layer) is some(stratum) {
    thickness = stratum.bottom - stratum.top
    ground = outlook.found.ground
    return (ground - max(stratum.top - thickness, 0), ground - stratum.bottom - thickness)
  }

  wells = app.survey.section.sites.map(
    site => (site.well.ground, site.well.ground - deepest_point(site.well))
  )
  var lowest = wells.map(well => well.1).min() else 0

  // In a well that dries up, the pipes being tried are flagged however far down they go.
  if trial_intake(app) is some((height, :above_water)) { lowest = min(lowest, height) }
  (wells.map(well => well.0).max() else 0, lowest)
}

fn deepest_point(well: Well) -> Depth {
  max(max(well.depth(), well.intake else 0), well.water.dry else well.water.wet else 0)
}

// Labels each upper edge that's at a round height, and returns the width that it used.
fn draw_axis(edit frame: Frame, rows: Rows) -> Size {
  labels = List.filled_by(rows.count, row => if rows.has_label(row) {
    "{metres(rows.top_of(row))}‾"
  } else {
    ""
  })

  width = labels.map(label => label.char_count()).max() else 0
  frame.put(0, rows_above - 1, "m ".pad_start(width), palette.muted)
  for row, label in labels {
    if label.is_empty() { continue }
    frame.put(0, rows_above + row, label.pad_start(width), palette.muted)
  }

  width
}

fn Picture.put(edit self, column: Int, row: Int, glyph: Str, style: Style) {
  if 0 <= row < @rows.count { @frame.put(column, rows_above + row, glyph, style) }
}

// The depths of a row's upper and lower edges, where the ground has this height.
fn Picture.depths_of(self, row: Int, ground: Int) -> (Int, Int) {
  (ground - @rows.top_of(row), ground - @rows.top_of(row + 1))
}

// Draws a symbol and keeps the ground's color behind it.
fn Picture.overlay(edit self, column: Int, row: Int, glyph: Str, ink: palette.Ink) {
  found = @spots[column]?.found else panic("symbols are only drawn among the wells")
  (from, to) = @depths_of(row, found.ground)
  background = cell.backdrop(found, from, to).background
  color = if background is :usual { ink.on_nothing } else { ink.on_ground }
  @put(column, row, glyph, Style { color, background, bold: true })
}

fn Picture.draw_ground(edit self, column: Int) {
  Spot { found, is_real_well } = copy @spots[column] else return
  for row in 0..@rows.count {
    (from, to) = @depths_of(row, found.ground)
    shown = cell.between_depths(found, from, to, is_real_well)
    @put(column, row, shown.glyph, shown.style)
  }
}

fn Picture.draw_water(edit self) {
  // For how many columns each line hasn't been drawn.
  var wet_break = 0, dry_break = 0
  for column in 0..@frame.columns {
    Spot { found, is_real_well } = copy @spots[column] else continue

    // Nothing may cover a real well's layers, so its water is shown in its bore.
    if is_real_well {
      (wet_break, dry_break) = (0, 0)
      continue
    }

    var wet_row = @water_row(found, found.water.wet, wet_break)
    var dry_row = @water_row(found, found.water.dry.exact(), dry_break)

    // Lines that share a row take turns.
    if wet_row == dry_row {
      if wet_break > dry_break { dry_row = none } else { wet_row = none }
    }

    if wet_row is some(row) { @overlay(column, row, palette.wet_line, :water) }
    if dry_row is some(row) { @overlay(column, row, palette.dry_line, :water) }
    wet_break = if wet_row is none { wet_break + 1 } else { 0 }
    dry_break = if dry_row is none { dry_break + 1 } else { 0 }
  }
}

// Returns none if the level is unknown, or if its line gives way to a boundary here.
fn Picture.water_row(self, found: Forecast, level: Level?, break_so_far: Int) -> Int? {
  depth = try level
  row = @rows.row_of(found.ground - depth)
  (from, to) = @depths_of(row, found.ground)
  is_boundary = cell.between_depths(found, from, to, false).shows_boundary()
  if is_boundary and break_so_far < max_water_break { none } else { row }
}

fn Picture.draw_wells(edit self, app: App) {
  flagged = app.survey.flagged_wells()
  for at, site in app.survey.section.sites {
    (well, column) = (site.well, @columns.wells[at].column)
    if not 0 <= column < @frame.columns { continue }
    @draw_bore(well, column)

    style = if flagged.has(at) { palette.alarm } else { palette.strong }
    @draw_label(at, 0, well.name, Style { ..style, underline: well.position == app.trial.position })
    @draw_label(at, @frame.rows - 1, "{metres(well.position)} m", palette.muted)
  }
}

// Centers the text on a well, as far as it can without running into a neighbor's or off the edge.
fn Picture.draw_label(edit self, at: Size, row: Int, text: Str, style: Style) {
  column = @columns.wells[at].column
  first = if @columns.wells.get(at - 1) is some(left) {
    max((left.column + column) / 2 + 1, 0)
  } else {
    0
  }

  end = if @columns.wells.get(at + 1) is some(right) {
    min((column + right.column) / 2, @frame.columns)
  } else {
    @frame.columns
  }

  label = tui.truncate(text, end - first)
  width = tui.display_width(label)
  @frame.put((column - width / 2).clamp(first, end - width), row, label, style)
}

fn Picture.draw_bore(edit self, well: Well, column: Int) {
  wet_row = well.water.wet.map(depth => @rows.row_of(well.ground - depth))
  dry_row = well.water.dry.map(depth => @rows.row_of(well.ground - depth))
  top = @rows.row_of(well.ground)
  bottom = @rows.row_of(well.ground - well.depth() + 1)
  has_ground_below = @spots[column] is some(spot) and spot.found.known_depth() > well.depth()
  for row in max(top, 0)..=min(bottom, @rows.count) {
    background: Color = if dry_row is some(level) and row >= level {
      palette.lasting_water
    } else if wet_row is some(level) and row >= level {
      palette.seasonal_water
    } else {
      palette.empty_bore
    }

    has_pipe = well.intake is some(intake) and row < @rows.row_of(well.ground - intake)
    is_end = row == bottom and has_ground_below
    @put(column, row, bore_glyph(has_pipe, is_end), Style {
      color: if has_pipe or is_end { palette.pipe } else { background },
      background,
    })
  }

  head = if well.intake is none { "╥" } else { "┲" }
  if 0 <= top < @rows.count {
    @frame.put(column, rows_above + top - 1, head, palette.strong)
  }
}

// The end is marked only where the picture goes on below it.
table bore_glyph(has_pipe: Bool, is_end: Bool) -> Str {
  false | false => "│"
  true  | false => "┃"
  false | true  => "┴"
  true  | true  => "┸"
}

fn Picture.draw_trial(edit self, app: App) {
  column = @columns.column_of(app.trial.position)
  outlook = app.outlook() else return @frame.put(column, rows_above - 1, "?", palette.caution)
  @frame.put(column, rows_above - 1, "▽", palette.caution)
  if app.selected_well() is none { @draw_trial_bore(column, outlook) }
}

fn Picture.draw_trial_bore(edit self, column: Int, outlook: Outlook) {
  found = outlook.found
  top = @rows.row_of(found.ground)
  intake_row = outlook.pump.map(pump => @rows.row_of(found.ground - pump.intake))
  bottom = max(@rows.row_of(found.ground - found.known_depth() + 1), intake_row else top)
  for row in 0..=min(bottom, @rows.count) {
    has_pipe = row >= top and intake_row is some(end) and row < end
    @overlay(column, row, if has_pipe { "┃" } else { "┊" }, :trial)
  }
}

// A pair's links would run through its gaps' own, so it's either one pair's or all the neighbors'.
fn Picture.draw_links(edit self, section: Section, linker: Linker) {
  links = section.links(linker.ends)
  if linker.ends.are_neighbors() {
    for gap, site in section.sites {
      for link in site.links { @draw_link(section, Ends.of_gap(gap), link, "•", :link) }
    }
  } else {
    for link in links { @draw_link(section, linker.ends, link, "•", :link) }
  }

  glyph = if links.has(linker.chosen) { "●" } else { "○" }
  @draw_link(section, linker.ends, linker.chosen, glyph, :chosen)
}

// A line from the middle of one layer to the middle of the other. It passes behind any short wells.
fn Picture.draw_link(
  edit self,
  section: Section,
  ends: Ends,
  link: Link,
  glyph: Str,
  ink: palette.Ink,
) {
  (left, right) = (section.sites[ends.left].well, section.sites[ends.right].well)
  (start, end) = (middle_height(left, link.left), middle_height(right, link.right))
  heights = section.sites[ends.left..ends.right + 1].map(site => {
    start + (end - start) * (site.well.position - left.position) / (right.position - left.position)
  })

  for gap in ends.left..ends.right {
    (from, to) = (heights[gap - ends.left], heights[gap - ends.left + 1])
    first = @columns.wells[gap].column + scale.strip + 1
    last = @columns.wells[gap + 1].column - scale.strip - 1
    for column in max(first, 0)..=min(last, @frame.columns - 1) {
      height = from + (to - from) * (column - first) / (last - first)
      @overlay(column, @rows.row_of(height), glyph, ink)
    }
  }
}

fn middle_height(well: Well, layer: Size) -> Int {
  well.ground - (top_of(well.layers, layer) + well.layers[layer].bottom) / 2
}

// Its height and its verdict. The trial well isn't drawn while layers are being linked.
fn trial_intake(app: App) -> (Int, Verdict)? {
  if app.mode is :linking(_) or not app.shows_trial_pump() { return none }
  outlook = try app.outlook()
  pump = try outlook.pump
  (outlook.found.ground - pump.intake, pump.verdict)
}

fn intakes(app: App, columns: Columns) -> List<Intake> {
  var found = List<Intake>()
  if trial_intake(app) is some((height, verdict)) {
    found.push(Intake { column: columns.column_of(app.trial.position), height, verdict })
  }

  for at, site in app.survey.section.sites {
    depth = site.well.intake else continue
    found.push(Intake {
      column: columns.wells[at].column,
      height: site.well.ground - depth,
      verdict: app.survey.pipework.judge(depth, site.well.water.levels()),
    })
  }

  found
}

// These come last, and the flagged ones last of all, so that nothing covers a flag.
fn Picture.draw_intakes(edit self, app: App) {
  for intake in intakes(app, @columns).sorted_by(each => each.verdict is :above_water) {
    (column, row) = (intake.column, @rows.row_of(intake.height))
    match intake.verdict {
      :above_water => @put(column, row, "!", palette.alarm)
      :level_unknown => @put(column, row, "?", palette.caution)
      // The bore's blue would make the hole look deeper than it is.
      :within_margin | :safe if @is_below_hole(column, row) => @overlay(column, row, "▼", :water)
      :within_margin | :safe => @put(column, row, "▼", palette.intake)
    }
  }
}

// Whether this cell shows ground that's only expected, beneath a short well.
fn Picture.is_below_hole(self, column: Int, row: Int) -> Bool {
  some(some(spot)) = @spots.get(column) else return false
  spot.found.hole_depth() <= @depths_of(row, spot.found.ground).0 < spot.found.known_depth()
}
