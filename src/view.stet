// What the screen shows, and what each key does.
import extra/term_ui as ui
import extra/tui { Run, Style }
import ./app { App, Linker }
import ./cell
import ./form { Answer, Field, Form }
import ./link_panel
import ./palette
import ./panel
import ./picture
import ./site { all_ends }
import ./well { Material }

const one_metre = 100

// The usual reversed selection would spoil a layer's swatch.
pub const theme = ui.Theme {
  selection: Style { bold: true, underline: true },
  inactive_selection: Style { bold: true },
}

// This runs again after every key or timer, so change the state only inside a handler, such as
// `if ui.is_pressed(…)` or `if ui.every(…)`.
pub fn show(edit app: App) {
  ui.intercept_keys(_ => {
    app.notice.clear()
    false
  })

  // Nothing is drawn over the top row, so the flag can be seen whatever else is going on.
  if intake_flag(app) is some(flag) {
    ui.label(flag, style: palette.alarm)
  } else {
    ui.label("Between the Boreholes", style: palette.strong)
  }

  if app.save_problem is some(problem) { ui.text("NOT SAVED: {problem}", style: palette.alarm) }

  match copy app.mode {
    :browsing => if app.survey.section.sites.is_empty() {
      welcome(edit app)
    } else {
      browse(edit app)
    }
    :filling(form) => fill_in(edit app, form)
    :confirming_discard(form) => confirm_discard(edit app, form)
    :confirming_removal(at) => confirm_removal(edit app, at)
    :linking(linker) => link_layers(edit app, linker)
  }
}

// The count comes first, since a narrow screen cuts off the names.
fn intake_flag(app: App) -> Text? {
  names = app.survey.flagged_names(app.trial)
  if names.is_empty() { return none }
  "! {names.size.with_noun("INTAKE", "INTAKES")} ABOVE DRY SEASON WATER: {names.join(", ")}"
}

fn welcome(edit app: App) {
  ui.column(height: :fill, gap: 1, padding: (2, 1), () => {
    ui.text("There are no wells yet.")
    ui.text(
      "Add two or more from the drillers' notes, link the layers that you believe are the same, and then slide a trial well between them."
    )
  })

  footer(app, [
    ("a", "add a well"),
    ("x", "try an example village"),
    ("u", "undo"),
    ("r", "redo"),
    ("q", "quit"),
  ])
  if ui.is_pressed(:char('a')) { app.start_adding() }
  if ui.is_pressed(:char('u')) { app.undo() }
  if ui.is_pressed(:char('r')) { app.redo() }
  if ui.is_pressed(:char('x')) { app.load_example() }
  if ui.is_pressed(:char('q')) { ui.quit() }
}

fn browse(edit app: App) {
  ui.row(height: :fill, () => {
    ui.canvas((edit frame) => picture.draw(edit frame, app))
    panel.show(edit app)
  })

  show_legend(app)
  footer(app, [
    ("←→", "slide"),
    (",.", "1 m"),
    ("Tab", "next well"),
    ("g", "go to"),
    ("↑↓", "layer"),
    ("z", if app.is_zoomed { "zoom out" } else { "zoom" }),
    ("+-", "try pipes"),
    ("n", "as needed"),
    ("a", "add"),
    ("e", "edit"),
    ("d", "delete"),
    ("l", "link"),
    ("p", "pipes"),
    ("u", "undo"),
    ("r", "redo"),
    ("q", "quit"),
  ])

  if ui.is_pressed(:left) { app.slide(:left) }
  if ui.is_pressed(:right) { app.slide(:right) }
  if ui.is_pressed(:char(',')) { app.slide_by(:left, one_metre) }
  if ui.is_pressed(:char('.')) { app.slide_by(:right, one_metre) }
  if ui.is_pressed(:tab, mods: :shift) { app.jump_to_well(:left) }
  if ui.is_pressed(:tab) { app.jump_to_well(:right) }
  if ui.is_pressed(:char('+')) or ui.is_pressed(:char('=')) { app.try_more_pipes(1) }
  if ui.is_pressed(:char('-')) { app.try_more_pipes(-1) }
  if ui.is_pressed(:char('z')) { app.is_zoomed = not app.is_zoomed }
  if ui.is_pressed(:char('n')) { app.trial.pipes = none }
  if ui.is_pressed(:char('g')) { app.mode = :filling(Form.go_to()) }
  if ui.is_pressed(:char('p')) { app.mode = :filling(Form.for_pipework(app.survey.pipework)) }
  if ui.is_pressed(:char('a')) { app.start_adding() }
  if ui.is_pressed(:char('e')) { app.start_correcting() }
  if ui.is_pressed(:char('d')) { app.start_removing() }
  if ui.is_pressed(:char('l')) { app.start_linking() }
  if ui.is_pressed(:char('u')) { app.undo() }
  if ui.is_pressed(:char('r')) { app.redo() }
  if ui.is_pressed(:char('q')) { ui.quit() }
}

fn link_layers(edit app: App, take linker: Linker) {
  ui.row(height: :fill, () => {
    ui.canvas((edit frame) => picture.draw(edit frame, app))
    link_panel.show(app.survey.section, edit linker)
  })

  app.mode = :linking(linker)
  is_linked = app.survey.section.links(linker.ends).has(linker.chosen)
  show_legend(app)
  footer(app, [
    ("←→", "well"),
    ("↑↓", "layer"),
    ("Space", if is_linked { "unlink" } else { "link" }),
    ("Tab", "next two wells"),
    ("Esc", "done"),
  ])

  if ui.is_pressed(:char(' ')) or ui.is_pressed(:enter) { app.toggle_link(linker) }
  if ui.is_pressed(:escape) or ui.is_pressed(:char('l')) { app.mode = :browsing }

  // Tab would otherwise move the focus.
  ui.intercept_keys(event => {
    :key(:tab, mods) = event else return false
    app.link_next_wells(linker, if mods.has_shift { :left } else { :right })
    true
  })
}

fn confirm_removal(edit app: App, at: Size) {
  ui.canvas((edit frame) => picture.draw(edit frame, app))
  ui.text("Delete {app.survey.section.sites[at].well.name} and its links?", style: palette.caution)
  footer(app, [("y", "delete"), ("n", "keep")])
  if ui.is_pressed(:char('y')) { app.remove_well(at) }
  if ui.is_pressed(:char('n')) or ui.is_pressed(:escape) { app.mode = :browsing }
}

// The form stays on the screen, so that it keeps its focus and its cursor, but it gets no keys.
fn confirm_discard(edit app: App, take form: Form) {
  _ = form_panel(edit form)
  ui.text("Discard what you typed?", style: palette.caution)
  footer(app, [("y", "discard"), ("n", "keep")])
  ui.intercept_keys(event => {
    match event {
      :key(:char('y'), :plain) => app.mode = :browsing
      :key(:char('n') | :escape, :plain) => app.mode = :filling(form)
      :key(:char('c' | 'z' | 'l'), :ctrl) => return false  // These quit, suspend and redraw.
      else => {}
    }

    true
  })
}

fn fill_in(edit app: App, take form: Form) {
  replace_offered_position(edit form)
  is_submitted = form_panel(edit form)
  app.mode = :filling(form)
  footer(app, [
    ("Enter", "next, or finish"),
    ("↑↓", "move"),
    ("Ctrl-S", "finish"),
    ("Esc", "cancel"),
  ])
  if is_submitted or ui.is_pressed(:char('s'), mods: :ctrl) {
    if app.submit(form) is some(wrong) { ui.focus(wrong.name) }
  }

  if ui.is_pressed(:escape) { app.cancel(form) }

  // These would otherwise scroll the form.
  fields = form.answers.map(answer => answer.field)
  focused = fields.find_where(field => ui.has_focus(field.name)) else 0
  ui.intercept_keys(event => {
    :key(key, :plain) = event else return false
    if key is not :up | :down { return false }
    ui.focus(fields[(focused + if key is :up { -1 } else { 1 }).floor_mod(fields.size)].name)
    true
  })
}

// The first thing that's typed or pasted replaces a position that the program filled in, unless one
// of the input's keys has erased in it or moved its cursor. Every key still goes on to the input.
fn replace_offered_position(edit form: Form) {
  has_focus = ui.has_focus(Field.position.name)
  ui.intercept_keys(event => {
    if not (has_focus and form.is_position_offered) { return false }
    match event {
      :key(:char(_), :plain) | :paste(_) => form.clear_position()
      :key(:backspace | :delete | :left | :right | :home | :end, _) => {}
      :key(:char('a' | 'b' | 'e' | 'f' | 'h' | 'k' | 'u' | 'w'), :ctrl) => {}
      :key(:char('b' | 'd' | 'f'), :alt) => {}
      else => return false
    }

    form.is_position_offered = false
    false
  })
}

// Returns true when Enter is pressed in the last field.
fn form_panel(edit form: Form) -> Bool {
  fields = form.answers.map(answer => answer.field)
  var is_submitted = false
  ui.panel(
    form.title,
    height: :fill,
    padding: (1, 0),
    () => ui.scroll("form", takes_focus: false, () => {
      for at in 0..fields.size {
        if answer_row(edit form.answers[at]) {
          if fields.get(at + 1) is some(next) { ui.focus(next.name) } else { is_submitted = true }
        }
      }
    }),
  )

  is_submitted
}

// Returns true when Enter is pressed.
fn answer_row(edit answer: Answer) -> Bool {
  field = answer.field
  var is_entered = false
  ui.row(gap: 1, () => {
    style = if ui.has_focus(field.name) { theme.focus } else { Style {} }
    ui.label(field.label, style: style, width: :fixed(17))
    ui.column(width: :fill, () => {
      is_entered = ui.text_input(field.name, edit answer.text)
      ui.label(field.hint, style: palette.muted)
    })
  })

  is_entered
}

fn show_legend(app: App) {
  var legend = List<Run>()
  for material in Material.all {
    legend.push(palette.swatch(material))
    legend.push(Run { text: " {material.name}  " })
  }

  // Only a pair gives expected layers, and 80 columns have no room for them and the word "season".
  has_pair = all_ends(app.survey.section.sites).any(ends => not ends.are_neighbors())
  if has_pair { legend.push(Run { text: "{palette.expected} expected  " }) }
  season = if has_pair { "" } else { " season" }
  water = Style { color: palette.seasonal_water }
  legend.push(Run {
    text: "{palette.wet_line} wet{season}  {palette.dry_line} dry{season}  ",
    style: water,
  })

  legend.push(Run { text: "▼ intake  {cell.thin_layers} thin layer" })
  ui.styled_text(legend, wraps: false)
}

// Shows the notice, and then each key and what it does.
fn footer(app: App, keys: [(Str, Str)]) {
  // This row is kept even when it's blank, so that the picture doesn't jump.
  ui.text(if app.notice.is_empty() { " " } else { app.notice }, style: palette.caution)

  // A no-break space keeps each key on the same row as its words.
  var runs = List<Run>()
  for (key, action) in keys {
    runs.push(Run { text: key, style: palette.strong })
    runs.push(Run { text: "\u{a0}{action.replace(" ", "\u{a0}")}  ", style: palette.muted })
  }

  ui.styled_text(runs)
}
