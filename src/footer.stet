// The rows at the bottom of every screen.
import extra/term_ui as ui
import extra/tui { Run }
import ./palette

// Shows the notice, and then each key and what it does.
pub fn show(notice: Str, keys: [(Str, Str)]) {
  // This row is kept even when it's blank, so that the picture doesn't jump.
  ui.text(if notice.is_empty() { " " } else { notice }, style: palette.caution)

  // A no-break space keeps each key on the same row as its words.
  var runs = List<Run>()
  for (key, action) in keys {
    runs.push(Run { text: key, style: palette.strong })
    runs.push(Run { text: "\u{a0}{action.replace(" ", "\u{a0}")}  ", style: palette.muted })
  }

  ui.styled_text(runs)
}
