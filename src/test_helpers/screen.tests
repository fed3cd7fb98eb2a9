// Reads a screen back, as the mechanic does.
import extra/tui { Frame, Style }
import ../length
import ../palette

pub fn shows(screen: Str, texts: [Str]) -> Bool { texts.all(text => screen.contains(text)) }

pub data Shown { glyph: Char, style: Style }

// Every cell, row by row.
pub fn cells_of(frame: Frame) -> List<List<Shown>> {
  frame.runs().map(runs => {
    var row =
      runs.flat_map(run => run.text.char_list().map(glyph => Shown { glyph, style: run.style }))
    row.grow_to(frame.columns, Shown { glyph: ' ', style: Style {} })
    row
  })
}

// What the panel can say under an intake or the pipes needed. `shallow` is for a margin of 3 m.
pub table Phrase | words: Str                       | style: Style {
  dry            | "! ABOVE DRY SEASON WATER"       | palette.alarm
  unknown        | "? Can't tell if it runs dry"    | palette.caution
  shallow        | "? Less than 3 m under water"    | palette.caution
  at_level       | "? At the dry season level"      | palette.caution
  fine           | "Under water all year"           | palette.fine
  too_deep       | "? Below the known layers"       | palette.caution
  perched        | "? Water may be perched"         | palette.caution
  too_long       | "? Longer than the known layers" | palette.caution
}

// An intake in the panel, with the rows that are under it.
pub data ShownIntake { depth: Int, remarks: List<Text> }

pub fn ShownIntake.has(self, phrase: Phrase) -> Bool { @remarks.has(phrase.words) }

pub fn intakes_in(screen: Str) -> List<ShownIntake> {
  rows = panel_rows(screen)
  var found = List<ShownIntake>()
  for at, row in rows {
    if not (row.starts_with("Intake,") or row.starts_with("Recorded int")) { continue }
    below = rows[at + 1..]
    end = below.find_where(next => next.ends_with("m down") or next.starts_with("─"))
      else below.size
    found.push(ShownIntake {
      depth: depth_in(row) else panic("it has a depth"),
      remarks: below[..end],
    })
  }

  found
}

// The panel has one intake, with just these remarks, in this order.
pub fn has_remarks(screen: Str, phrases: [Phrase]) -> Bool {
  intakes_in(screen) is [intake] and intake.remarks == phrases.map(phrase => "{phrase.words}")
}

// What's between the panel's two sides, which are the last bars in each row.
pub fn panel_rows(screen: Str) -> List<Text> {
  screen.lines().filter_map(row => {
    parts = row.split_text("│").list()
    parts.get(parts.size - 2).map(part => copy part.trim())
  })
}

// The last number in the row, as centimetres.
pub fn depth_in(row: Str) -> Int? {
  row.words().filter_map(word => length.parse_metres(word)).last()
}

// The top row when only the trial well's pump is flagged, and when none is.
pub const red_line = "! 1 INTAKE ABOVE DRY SEASON WATER: trial well"
pub const no_red_line = "Between the Boreholes"

// The panel's rows of layers, each with only the depth at which it ends, as in "clay 3, sand 10".
pub fn layers_in(screen: Str) -> Text {
  var layers = List<Text>()
  for row in screen.lines() {
    (before, some(after)) = row.cut_text("–") else continue
    words = before.words().list()
    layers.push("{words[words.size - 2]} {after.replace(" m", "").trim_suffix("│").trim()}")
  }

  layers.join(", ")
}
