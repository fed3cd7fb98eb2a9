// What an open form shows, and what each key does in it. form.stet reads its answers.
import extra/term_ui as ui
import extra/tui { Style }
import ./app { App }
import ./footer
import ./form { Answer, Field, Form }
import ./palette

pub fn fill_in(edit app: App, take form: Form) {
  replace_offered_position(edit form)
  is_submitted = form_panel(edit form)
  app.mode = :filling(form)
  footer.show(app.notice, [
    ("Enter", "next, or finish"),
    ("↑↓", "move"),
    ("Ctrl-S", "finish"),
    ("Esc", "cancel"),
  ])
  if is_submitted or ui.is_pressed(:char('s'), mods: :ctrl) {
    if app.submit(form) is some(wrong) { ui.focus(wrong.name) }
  }

  if ui.is_pressed(:escape) { app.cancel(form) }

  // These would otherwise scroll the form.
  fields = form.answers.map(answer => answer.field)
  focused = fields.find_where(field => ui.has_focus(field.name)) else 0
  ui.intercept_keys(event => {
    :key(key, :plain) = event else return false
    if key is not :up | :down { return false }
    ui.focus(fields[(focused + if key is :up { -1 } else { 1 }).floor_mod(fields.size)].name)
    true
  })
}

// The form stays on the screen, so that it keeps its focus and its cursor, but it gets no keys.
pub fn confirm_discard(edit app: App, take form: Form) {
  _ = form_panel(edit form)
  ui.text("Discard what you typed?", style: palette.caution)
  footer.show(app.notice, [("y", "discard"), ("n", "keep")])
  ui.intercept_keys(event => {
    match event {
      :key(:char('y'), :plain) => app.mode = :browsing
      :key(:char('n') | :escape, :plain) => app.mode = :filling(form)
      :key(:char('c' | 'z' | 'l'), :ctrl) => return false  // These quit, suspend and redraw.
      else => {}
    }

    true
  })
}

// The first thing that's typed or pasted replaces a position that the program filled in, unless one
// of the input's keys has erased in it or moved its cursor. Every key still goes on to the input.
fn replace_offered_position(edit form: Form) {
  has_focus = ui.has_focus(Field.position.name)
  ui.intercept_keys(event => {
    if not (has_focus and form.is_position_offered) { return false }
    match event {
      :key(:char(_), :plain) | :paste(_) => form.clear_position()
      :key(:backspace | :delete | :left | :right | :home | :end, _) => {}
      :key(:char('a' | 'b' | 'e' | 'f' | 'h' | 'k' | 'u' | 'w'), :ctrl) => {}
      :key(:char('b' | 'd' | 'f'), :alt) => {}
      else => return false
    }

    form.is_position_offered = false
    false
  })
}

// Returns true when Enter is pressed in the last field.
fn form_panel(edit form: Form) -> Bool {
  fields = form.answers.map(answer => answer.field)
  var is_submitted = false
  ui.panel(
    form.title,
    height: :fill,
    padding: (1, 0),
    () => ui.scroll("form", takes_focus: false, () => {
      for at in 0..fields.size {
        if answer_row(edit form.answers[at]) {
          if fields.get(at + 1) is some(next) { ui.focus(next.name) } else { is_submitted = true }
        }
      }
    }),
  )

  is_submitted
}

// Returns true when Enter is pressed.
fn answer_row(edit answer: Answer) -> Bool {
  field = answer.field
  var is_entered = false
  ui.row(gap: 1, () => {
    style = if ui.has_focus(field.name) { palette.theme.focus } else { Style {} }
    ui.label(field.label, style: style, width: :fixed(17))
    ui.column(width: :fill, () => {
      is_entered = ui.text_input(field.name, edit answer.text)
      ui.label(field.hint, style: palette.muted)
    })
  })

  is_entered
}
