// Reads a screen back, as the mechanic does.
import extra/tui { Frame, Style }

pub fn shows(screen: Str, texts: [Str]) -> Bool { texts.all(text => screen.contains(text)) }

pub data Shown { glyph: Char, style: Style }

// Every cell, row by row.
pub fn cells_of(frame: Frame) -> List<List<Shown>> {
  frame.runs().map(runs => {
    var row =
      runs.flat_map(run => run.text.char_list().map(glyph => Shown { glyph, style: run.style }))
    row.grow_to(frame.columns, Shown { glyph: ' ', style: Style {} })
    row
  })
}
