// What the screen shows, and what each key does.
import extra/term_ui as ui
import extra/tui { Run, Style }
import ./app { App, Linker }
import ./cell
import ./footer
import ./form { Form }
import ./form_view
import ./link_panel
import ./palette
import ./panel
import ./picture
import ./site { all_ends }
import ./well { Material }

const one_metre = 100

// This runs again after every key or timer, so change the state only inside a handler, such as
// `if ui.is_pressed(…)` or `if ui.every(…)`.
pub fn show(edit app: App) {
  ui.intercept_keys(_ => {
    app.notice.clear()
    false
  })

  // Nothing is drawn over the top row, so the flag can be seen whatever else is going on.
  if intake_flag(app) is some(flag) {
    ui.label(flag, style: palette.alarm)
  } else {
    ui.label("Between the Boreholes", style: palette.strong)
  }

  if app.save_problem is some(problem) { ui.text("NOT SAVED: {problem}", style: palette.alarm) }

  match copy app.mode {
    :browsing => if app.survey.section.sites.is_empty() {
      welcome(edit app)
    } else {
      browse(edit app)
    }
    :filling(form) => form_view.fill_in(edit app, form)
    :confirming_discard(form) => form_view.confirm_discard(edit app, form)
    :confirming_removal(at) => confirm_removal(edit app, at)
    :linking(linker) => link_layers(edit app, linker)
  }
}

// The count comes first, since a narrow screen cuts off the names.
fn intake_flag(app: App) -> Text? {
  names = app.survey.flagged_names(app.trial)
  if names.is_empty() { return none }
  "! {names.size.with_noun("INTAKE", "INTAKES")} ABOVE DRY SEASON WATER: {names.join(", ")}"
}

fn welcome(edit app: App) {
  ui.column(height: :fill, gap: 1, padding: (2, 1), () => {
    ui.text("There are no wells yet.")
    ui.text(
      "Add two or more from the drillers' notes, link the layers that you believe are the same, and then slide a trial well between them."
    )
  })

  footer.show(app.notice, [
    ("a", "add a well"),
    ("x", "try an example village"),
    ("u", "undo"),
    ("r", "redo"),
    ("q", "quit"),
  ])
  if ui.is_pressed(:char('a')) { app.start_adding() }
  if ui.is_pressed(:char('u')) { app.undo() }
  if ui.is_pressed(:char('r')) { app.redo() }
  if ui.is_pressed(:char('x')) { app.load_example() }
  if ui.is_pressed(:char('q')) { ui.quit() }
}

fn browse(edit app: App) {
  ui.row(height: :fill, () => {
    ui.canvas((edit frame) => picture.draw(edit frame, app))
    panel.show(edit app)
  })

  show_legend(app)
  footer.show(app.notice, [
    ("←→", "slide"),
    (",.", "1 m"),
    ("Tab", "next well"),
    ("g", "go to"),
    ("↑↓", "layer"),
    ("z", if app.is_zoomed { "zoom out" } else { "zoom" }),
    ("+-", "try pipes"),
    ("n", "as needed"),
    ("a", "add"),
    ("e", "edit"),
    ("d", "delete"),
    ("l", "link"),
    ("p", "pipes"),
    ("u", "undo"),
    ("r", "redo"),
    ("q", "quit"),
  ])

  if ui.is_pressed(:left) { app.slide(:left) }
  if ui.is_pressed(:right) { app.slide(:right) }
  if ui.is_pressed(:char(',')) { app.slide_by(:left, one_metre) }
  if ui.is_pressed(:char('.')) { app.slide_by(:right, one_metre) }
  if ui.is_pressed(:tab, mods: :shift) { app.jump_to_well(:left) }
  if ui.is_pressed(:tab) { app.jump_to_well(:right) }
  if ui.is_pressed(:char('+')) or ui.is_pressed(:char('=')) { app.try_more_pipes(1) }
  if ui.is_pressed(:char('-')) { app.try_more_pipes(-1) }
  if ui.is_pressed(:char('z')) { app.is_zoomed = not app.is_zoomed }
  if ui.is_pressed(:char('n')) { app.trial.pipes = none }
  if ui.is_pressed(:char('g')) { app.mode = :filling(Form.go_to()) }
  if ui.is_pressed(:char('p')) { app.mode = :filling(Form.for_pipework(app.survey.pipework)) }
  if ui.is_pressed(:char('a')) { app.start_adding() }
  if ui.is_pressed(:char('e')) { app.start_correcting() }
  if ui.is_pressed(:char('d')) { app.start_removing() }
  if ui.is_pressed(:char('l')) { app.start_linking() }
  if ui.is_pressed(:char('u')) { app.undo() }
  if ui.is_pressed(:char('r')) { app.redo() }
  if ui.is_pressed(:char('q')) { ui.quit() }
}

fn link_layers(edit app: App, take linker: Linker) {
  ui.row(height: :fill, () => {
    ui.canvas((edit frame) => picture.draw(edit frame, app))
    link_panel.show(app.survey.section, edit linker)
  })

  app.mode = :linking(linker)
  is_linked = app.survey.section.links(linker.ends).has(linker.chosen)
  show_legend(app)
  footer.show(app.notice, [
    ("←→", "well"),
    ("↑↓", "layer"),
    ("Space", if is_linked { "unlink" } else { "link" }),
    ("Tab", "next two wells"),
    ("Esc", "done"),
  ])

  if ui.is_pressed(:char(' ')) or ui.is_pressed(:enter) { app.toggle_link(linker) }
  if ui.is_pressed(:escape) or ui.is_pressed(:char('l')) { app.mode = :browsing }

  // Tab would otherwise move the focus.
  ui.intercept_keys(event => {
    :key(:tab, mods) = event else return false
    app.link_next_wells(linker, if mods.has_shift { :left } else { :right })
    true
  })
}

fn confirm_removal(edit app: App, at: Size) {
  ui.canvas((edit frame) => picture.draw(edit frame, app))
  ui.text("Delete {app.survey.section.sites[at].well.name} and its links?", style: palette.caution)
  footer.show(app.notice, [("y", "delete"), ("n", "keep")])
  if ui.is_pressed(:char('y')) { app.remove_well(at) }
  if ui.is_pressed(:char('n')) or ui.is_pressed(:escape) { app.mode = :browsing }
}

fn show_legend(app: App) {
  var legend = List<Run>()
  for material in Material.all {
    legend.push(palette.swatch(material))
    legend.push(Run { text: " {material.name}  " })
  }

  // Only a pair gives expected layers, and 80 columns have no room for them and the word "season".
  has_pair = all_ends(app.survey.section.sites).any(ends => not ends.are_neighbors())
  if has_pair { legend.push(Run { text: "{palette.expected} expected  " }) }
  season = if has_pair { "" } else { " season" }
  water = Style { color: palette.seasonal_water }
  legend.push(Run {
    text: "{palette.wet_line} wet{season}  {palette.dry_line} dry{season}  ",
    style: water,
  })

  legend.push(Run { text: "▼ intake  {cell.thin_layers} thin layer" })
  ui.styled_text(legend, wraps: false)
}
