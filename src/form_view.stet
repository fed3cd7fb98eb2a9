// What an open form shows, and what each key does in it. form.stet reads its answers.
import extra/term_ui as ui
import extra/tui { Event, Style }
import ./app { App }
import ./footer
import ./form { Answer, Field, Form }
import ./palette

// `form` is a copy of the one in the app's mode, so what's typed in it is stored back there.
pub fn fill_in(edit app: App, take form: Form) {
  replace_offered_position(edit form)
  is_submitted = form_panel(edit form)
  app.mode = :filling(form)
  footer.show(app.notice, [
    ("Enter", "next, or finish"),
    ("↑↓", "move"),
    ("Ctrl-S", "finish"),
    ("Esc", "cancel"),
  ])
  if is_submitted or ui.is_pressed(:char('s'), mods: :ctrl) {
    if app.submit(form) is some(wrong) { ui.focus(wrong.name) }
  }

  if ui.is_pressed(:escape) { app.cancel(form) }

  // These would otherwise scroll the form.
  fields = form.answers.map(answer => answer.field)
  focused = fields.find_where(field => ui.has_focus(field.name)) else 0
  ui.intercept_keys(event => {
    :key(key, :plain) = event else return false
    if key is not :up | :down { return false }
    ui.focus(fields[(focused + if key is :up { -1 } else { 1 }).floor_mod(fields.size)].name)
    true
  })
}

// The form stays on the screen, so that it keeps its focus and its cursor, but it gets no keys.
pub fn confirm_discard(edit app: App, take form: Form) {
  _ = form_panel(edit form)
  ui.text("Discard what you typed?", style: palette.caution)
  footer.show(app.notice, [("y", "discard"), ("n", "keep")])
  ui.intercept_keys(event => {
    match event {
      :key(:char('y'), :plain) => app.mode = :browsing
      :key(:char('n') | :escape, :plain) => app.mode = :filling(form)
      :key(:char('c' | 'z' | 'l'), :ctrl) => return false  // These quit, suspend and redraw.
      else => {}
    }

    true
  })
}

// The first thing that's typed or pasted replaces a position that the program filled in, unless the
// mechanic has begun to edit it. This clears the text before the input gets the key, and never
// takes a key itself.
fn replace_offered_position(edit form: Form) {
  has_focus = ui.has_focus(Field.position.name)
  ui.intercept_keys(event => {
    if not (has_focus and form.is_position_offered) { return false }
    is_typing = event is :key(:char(_), :plain) | :paste(_)
    if is_typing { form.clear_position() }
    if is_typing or erases_or_moves_cursor(event) { form.is_position_offered = false }
    false
  })
}

// A text input doesn't say when it has taken a key, and a key such as End may change nothing. So
// these are copied from `stet doc term_ui.text_input`, without Ctrl-Y and Ctrl-_, which only bring
// back what was erased or typed. Keep them in step with that page, and with the table Stroke in
// screen_tests/forms.tests, which tries each of them.
fn erases_or_moves_cursor(event: Event) -> Bool {
  match event {
    :key(:backspace | :delete | :left | :right | :home | :end, _) => true
    :key(:char('a' | 'e' | 'b' | 'f'), :ctrl) => true  // to either end, or by a letter
    :key(:char('h' | 'w' | 'u' | 'k'), :ctrl) => true  // erase a letter, a word, or to either end
    :key(:char('b' | 'f' | 'd'), :alt) => true         // move by a word, or erase the next
    else => false
  }
}

// Returns true when Enter is pressed in the last field.
fn form_panel(edit form: Form) -> Bool {
  fields = form.answers.map(answer => answer.field)
  var is_submitted = false
  ui.panel(
    form.title,
    height: :fill,
    padding: (1, 0),
    () => ui.scroll("form", takes_focus: false, () => {
      for at in 0..fields.size {
        if answer_row(edit form.answers[at]) {
          if fields.get(at + 1) is some(next) { ui.focus(next.name) } else { is_submitted = true }
        }
      }
    }),
  )

  is_submitted
}

// Returns true when Enter is pressed.
fn answer_row(edit answer: Answer) -> Bool {
  field = answer.field
  var is_entered = false
  ui.row(gap: 1, () => {
    style = if ui.has_focus(field.name) { palette.theme.focus } else { Style {} }
    ui.label(field.label, style: style, width: :fixed(17))
    ui.column(width: :fill, () => {
      is_entered = ui.text_input(field.name, edit answer.text)
      ui.label(field.hint, style: palette.muted)
    })
  })

  is_entered
}
