// Runs the view with no terminal, for other modules' tests.
import colors { ColorSupport }
import extra/term_ui as ui
import extra/tui { Frame, Style }
import ../app { App }
import ../palette
import ../survey { Survey }
import ../view
import ./keys { go_to }
import ./screen { Shown, cells_of, layers_in }

pub data Driver { app: App, session: ui.Session }

pub fn Driver.new(survey: Survey = Survey {}, size: (Int, Int) = (80, 24)) -> Driver {
  Driver { app: App.new(survey), session: ui.Session.new(size, palette.theme) }
}

pub fn Driver.frame(edit self) -> Frame {
  @session.render((edit provider) => with ui.View = edit provider { view.show(edit @app) })
}

// Types the keys, and returns the text on the screen, with each run of spaces made into one.
pub fn Driver.press(edit self, keys: Str) -> Text {
  @session.send_keys(keys, uses_alt: false)
  @frame()
    .text()
    .replace("\u{a0}", " ")
    .lines()
    .map(line => line.words().list().join(" "))
    .join("\n")
}

// The style in which these words are on the screen, or none if they aren't.
pub fn Driver.style_of(edit self, words: Str) -> Style? {
  runs = @frame().runs().flat_map(row => row)
  runs.first_where(run => run.text.contains(words))?.style
}

// Every cell of the screen, row by row, as a terminal with these colors is told to draw it.
pub fn Driver.cells(edit self, palette: ColorSupport) -> List<Shown> {
  frame = @frame()
  var display = tui.Display.new(tui.Modes { palette })
  var terminal = tui.Pane.new(frame.columns, frame.rows, 0)
  _ = terminal.push(display.draw(frame))
  cells_of(terminal.frame(0)).flat_map(row => row)
}

pub fn top_row(edit driver: Driver, keys: Str) -> Text { driver.press(keys).cut('\n').0 }

// Types + or - until the trial well has this many pipes.
pub fn try_pipes(edit driver: Driver, count: Int) -> Text {
  driver.press("-".repeat(20) + "+".repeat(count - 1))
}

pub fn layers_at(edit driver: Driver, metres: Int) -> Text {
  layers_in(driver.press(go_to(metres)))
}

// The panel's wet season water, its dry season water and the pipes needed.
pub fn water_at(edit driver: Driver, metres: Int) -> Text {
  screen = driver.press(go_to(metres))
  figures = ["Wet season water ", "Dry season water ", "Pipes needed "][..].map(name => {
    rest = screen.cut_text(name).1 else panic("the panel has no {name}")
    copy rest.cut_text("│").0.trim()
  })

  figures.join(", ")
}
