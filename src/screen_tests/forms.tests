// Filling in a form: what's accepted or refused, what typing does, and leaving with Esc.
import extra/tui
import ../app { App }
import ../form { Answer }
import ../test_helpers/driver { Driver }
import ../test_helpers/keys {
  add_well, down, edit_layers, erase, escape, finish, go_to, left, right, up,
}
import ../test_helpers/samples { example_survey }
import ../test_helpers/screen { Phrase, shows }
import ../test_helpers/villages { example_driver, perched_garden }

test "wells are typed in, and the ground between them is predicted" {
  var driver = Driver.new()
  expect driver.press("aTank\r\r100\rclay 4, rock 20\r3\r8\r\r").contains("Recorded at 0 m")
  _ = driver.press("aMill\r80\r104\rsand 6, rock 30\r5\r12\r11.5\r")
  screen = driver.press("g40\r")
  expect screen.starts_with("! 1 INTAKE ABOVE DRY SEASON WATER: Mill")
  expect shows(screen, [
    "Ground height 102 m",
    "clay 0–2 m thins ▸",
    "sand 2–5 m ◂ thins",
    "5 × 3 m",
  ])
}

test "the pipes can be another length" {
  var driver = example_driver()

  // Eleven would end exactly at the school's dry season level, and not below it.
  expect driver.press("p{erase}1.5\r{erase}0\r").contains("Pipes needed 12 × 1.5 m")
  expect driver.press("-").contains(Phrase.at_level.words)
}

test "a mistake keeps the form open, at the field to correct" {
  var driver = example_driver()
  expect driver.press("aMill\r140\r104\rsand 6{finish}")
    .contains("Market is already at that position")
  expect driver.session.focused_name() == "position"
  expect driver.press("{erase}500{finish}").contains("Recorded at 500 m")
}

test "an answer that's blank or out of range keeps its form open, with the reason" {
  var driver = perched_garden()
  before = copy driver.app.survey
  (keys, reason): (Text, Str) = each(
    ("e{erase}", "Give the well a name."),
    ("e{down.repeat(2)}{erase}20000.01", "Ground height is far too large for a well."),
    ("p{erase}0", "A pipe must be longer than 0 m."),
    ("p{down}{erase}-1", "Intake margin can't be less than 0."),
  )
  expect driver.press(keys + finish).lines().has(reason)
  expect driver.app.mode is :filling(_) and driver.app.survey == before
}

test "empty entries in a list of layers are left out" {
  var driver = perched_garden()
  _ = driver.press(edit_layers(300, "clay 3,, sand 10, short,"))
  expect driver.app.mode is :browsing
  expect driver.press("e").contains("Layers clay 3, sand 10, short │")
}

test "of two mistakes in a list of layers, the first is reported" {
  var driver = perched_garden()
  (layers, reason) = each(
    ("mud 3, short, sand 10", `"mud" isn't clay, sand or rock.`),
    ("clay 3, short, mud 10", "Put short after the last layer"),
  )
  expect shows(driver.press(edit_layers(300, layers)), ["Edit Garden", reason])
}

test "short is kept after a well's layers, and is refused anywhere else" {
  var driver = Driver.new()
  expect driver.press("a").contains("sand 10, short (optional)")
  _ = driver.press(escape)
  _ = driver.press(add_well("Garden", "300", "100", "clay 3, sand 10, short", "5", "8", "12"))
  garden = copy driver.app.survey
  expect garden.section.sites[0].well.is_short
  expect driver.press("e").contains("Layers clay 3, sand 10, short")

  (layers, reason) = each(
    ("short", "List the layers before short"),
    ("clay 3, short, sand 10", "Put short after the last layer"),
  )
  expect shows(driver.press("{down.repeat(3)}{erase}{layers}{finish}"), ["Edit Garden", reason])
  expect driver.press("{erase}clay 3, sand 10, SHORT{finish}").contains("Recorded at 300 m")
  expect driver.app.survey == garden and driver.app.history.size == 1
}

test "a length with three decimals is refused, even if the last is a zero" {
  var driver = perched_garden()
  _ = driver.press(go_to(300))
  before = copy driver.app
  (keys, title, reason): (Text, Str, Str) = each(
    ("e{down.repeat(2)}{erase}1.130", "Edit Garden", "at most two decimals"),
    ("e{down.repeat(3)}{erase}clay 4.500", "Edit Garden", "After clay, give the depth"),
    ("p{erase}3.000", "Length of a pipe", "at most two decimals"),
    ("g1.200", "Move the trial well", "at most two decimals"),
  )
  expect shows(driver.press(keys + finish), [title, reason]) and driver.app.mode is :filling(_)
  expect driver.app.survey == before.survey and driver.app.trial == before.trial
}

test "a second decimal may be a zero" {
  var driver = perched_garden()
  expect driver.press("{go_to(300)}e{down.repeat(2)}{erase}{each("1130.50", "1130.5")}{finish}")
    .contains("Ground height 1130.5 m")
}

// The text in an open form's Position.
fn position_in(screen: Str) -> Text {
  rest = screen.cut_text("Position").1 else panic("the form has no position")
  copy rest.cut_text("│").0.trim()
}

test "the first thing that's typed or pasted replaces a new well's position" {
  var driver = perched_garden()
  expect position_in(driver.press("{go_to(270)}aPit\r")) == "270"
  (keys, position): (Text, Str) = each(
    ("450", "450"),
    ("\x1b[200~450\x1b[201~", "450"),
    ("\x7f5", "275"),
    ("45{down}{up}0", "450"),
    ("", "270"),
  )
  expect position_in(driver.press(keys)) == position
  expect driver.press("\r1130\rclay 2{finish}").contains("Recorded at {position} m")
}

test "typing adds to the position of a well that's being edited" {
  var driver = perched_garden()
  expect position_in(driver.press("{go_to(300)}e\r5")) == "3005"
}

fn answers_of(app: App) -> List<Answer> {
  :filling(form) = app.mode else panic("a form is open")
  form.answers
}

// What can be done in a form, short of finishing it. That includes each key in form_view.stet's
// `erases_or_moves_cursor`.
table Stroke | event: tui.Event {
  digit      | :key(:char('4'), :plain)
  minus      | :key(:char('-'), :plain)
  paste      | :paste("50")
  next       | :key(:down, :plain)
  previous   | :key(:up, :plain)
  redraw     | :key(:char('l'), :ctrl)
  help       | :key(:function(1), :plain)
  backspace  | :key(:backspace, :plain)
  delete     | :key(:delete, :plain)
  back       | :key(:left, :plain)
  forward    | :key(:right, :plain)
  home       | :key(:home, :plain)
  end        | :key(:end, :plain)
  ctrl_left  | :key(:left, :ctrl)
  ctrl_a     | :key(:char('a'), :ctrl)
  ctrl_b     | :key(:char('b'), :ctrl)
  ctrl_e     | :key(:char('e'), :ctrl)
  ctrl_f     | :key(:char('f'), :ctrl)
  ctrl_h     | :key(:char('h'), :ctrl)
  ctrl_k     | :key(:char('k'), :ctrl)
  ctrl_u     | :key(:char('u'), :ctrl)
  ctrl_w     | :key(:char('w'), :ctrl)
  alt_b      | :key(:char('b'), :alt)
  alt_d      | :key(:char('d'), :alt)
  alt_f      | :key(:char('f'), :alt)
}

// The model gives each field a line editor of its own.
fn check_typing(opener: Str, strokes: [Stroke]) {
  var driver = example_driver()
  _ = driver.press(opener + down)
  var editors = answers_of(driver.app).map(answer => tui.Editor.with_text(answer.text, []))
  var at = 1, is_untouched = opener.ends_with("a")
  for stroke in strokes {
    match stroke {
      :next => at = (at + 1) % editors.size
      :previous => at = (at - 1).floor_mod(editors.size)
      :redraw | :help => {}
      else => {
        if at == 1 and replace(edit is_untouched, false) and stroke is :digit | :minus | :paste {
          editors[at] = tui.Editor.new([])
        }

        _ = editors[at].handle_event(stroke.event)
      }
    }

    driver.session.send_event(stroke.event)
  }

  _ = driver.frame()
  expect answers_of(driver.app).map(answer => copy answer.text)
    == editors.map(editor => editor.text())
}

test "every field holds what was typed, and only a new well's position gives way to that" (
  strokes: List<Stroke>,
) {
  check_typing(each("g270\ra", "a", "e", "p"), strokes.first_items(12) + [Stroke.digit])
}

test "each key that erases or moves the cursor keeps a new well's position" {
  check_typing("g270\ra", [each(Stroke.all), :digit, :digit])
}

const discard_question = "Discard what you typed?"

test "Esc asks before it discards what was typed in a form" {
  var driver = example_driver()
  expect not driver.press("a{escape}").contains("Add a well")
  expect driver.press("aMill{escape}").contains(discard_question)
  screen = driver.press(each("n", escape))
  expect screen.contains("Name Mill") and not screen.contains(discard_question)
  expect driver.press("{escape}y").contains("Recorded at 0 m")
  expect driver.app.survey == example_survey()
}

// Keys that change a form's answers or move around in it, and never finish it.
table FormKey | keys: Text {
  digit       | "7"
  yes         | "y"
  space       | " "
  backspace   | "\x7f"
  erase_all   | erase
  previous    | up
  next        | "\t"
  back        | left
}

fn type_all(typed: [FormKey]) -> Text { typed.first_items(12).map(key => copy key.keys).join("") }

test "Esc closes any form at once just if nothing would be lost, and otherwise only y does" (
  typed: List<FormKey>,
) {
  opener = each("a", "e", "p", "g")
  var driver = example_driver()
  _ = driver.press(opener)
  opened_with = answers_of(driver.app)
  _ = driver.press(type_all(typed))

  // A position to go to isn't part of the mechanic's work.
  is_work = opener != "g" and answers_of(driver.app) != opened_with
  expect driver.press(escape).contains(discard_question) == is_work
  expect (driver.app.mode is :browsing) == not is_work
  _ = driver.press("y")
  expect driver.app.mode is :browsing and driver.app.survey == example_survey()
}

test "any form that's kept goes on as if Esc hadn't been pressed" (
  before: List<FormKey>,
  meanwhile: List<FormKey>,
  after: List<FormKey>,
) {
  start = each("a", "{right}a", "e", "p") + type_all(before) + "!"
  stray = type_all(meanwhile.filter(key => key != :yes)) + "\r{finish}\x1b[200~yes\x1b[201~"
  var asked = example_driver(), unasked = example_driver()
  screen = unasked.press(start)
  _ = asked.press(start + escape)
  expect asked.press(stray).contains(discard_question)
  expect asked.press(each("n", escape)) == screen
  expect asked.press(type_all(after) + "!") == unasked.press(type_all(after) + "!")
  expect asked.app == unasked.app
}
