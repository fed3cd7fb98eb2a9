import extra/tui
import ./app { App, Linker }
import ./example
import ./form { Answer }
import ./length { metres }
import ./link { Link }
import ./palette
import ./pump { Pipework }
import ./site { Ends }
import ./survey { Survey }
import ./test_helpers/driver { Driver }
import ./test_helpers/keys {
  add_well, back_tab, down, erase, escape, finish, left, onto_well, right, toggle, up,
}
import ./test_helpers/samples {
  Sketch, build, example_survey, found_at, neighbors, pumps, trial_along,
}
import ./test_helpers/screen { Phrase, shows }
import ./test_helpers/villages { add_deep, add_pond, example_driver }
import ./well { Water }

test "an empty survey offers the example" {
  var driver = Driver.new()
  expect driver.press("").contains("no wells yet")
  expect driver.press("x").contains("Trial well")
  _ = driver.press("q")
  expect driver.session.has_quit()
}

test "a real well shows its record" {
  var driver = example_driver()
  screen = driver.press("\t\t\t{back_tab}")
  expect shows(screen, ["Ford", "Recorded at 300 m", "Ground height 102 m", "Recorded intake 18 m"])
  expect shows(screen, ["clay 0–2.5 m", "clay 9–14.25 m", "rock 22–27 m", "Unknown below 27 m"])
}

test "the trial well shows expected depths and pipes" {
  var driver = example_driver()
  screen = driver.press("{right.repeat(8)}{left}.,")
  expect shows(screen, ["Expected at 70 m", "clay 0–7 m", "sand 7–19.25 m", "rock 19.25–34.5 m"])
  expect shows(screen, [
    "Wet season water 8.25 m",
    "Dry season water 14.75 m",
    "Pipes needed 6 × 3 m",
  ])
}

test "nothing is predicted beyond the outermost wells" {
  var driver = example_driver()
  screen = driver.press(each(left, "\t\t\t{right}"))
  expect screen.contains("Nothing is predicted") and not screen.contains("Pipes needed")
}

test "wells are typed in, and the ground between them is predicted" {
  var driver = Driver.new()
  expect driver.press("aTank\r\r100\rclay 4, rock 20\r3\r8\r\r").contains("Recorded at 0 m")
  _ = driver.press("aMill\r80\r104\rsand 6, rock 30\r5\r12\r11.5\r")
  screen = driver.press("g40\r")
  expect screen.starts_with("! 1 INTAKE ABOVE DRY SEASON WATER: Mill")
  expect shows(screen, [
    "Ground height 102 m",
    "clay 0–2 m thins ▸",
    "sand 2–5 m ◂ thins",
    "5 × 3 m",
  ])
}

test "a mistake keeps the form open, at the field to correct" {
  var driver = example_driver()
  expect driver.press("aMill\r140\r104\rsand 6{finish}")
    .contains("Market is already at that position")
  expect driver.session.focused_name() == "position"
  expect driver.press("{erase}500{finish}").contains("Recorded at 500 m")
}

test "a well between linked wells says what it removed, and undo brings that back" {
  var driver = example_driver()
  expect driver.press("{right}aNew\r\r111\rclay 9{finish}").contains("That removed 3 links")
  expect driver.press("u").contains("Expected at 10 m")
  expect driver.app.survey.section == example.village()
  expect driver.press("u").contains("nothing to undo")
}

test "a well is deleted only after y" {
  var driver = example_driver()
  expect driver.press("{right}d").contains("Move to a real well")
  expect driver.press("{left}d").contains("Delete School and its links?")
  expect driver.press("n").contains("Recorded at 0 m")
  expect driver.press("dy\tdy\tdy\tdy").contains("no wells yet")
  _ = driver.press("uuuu")
  expect driver.app.survey.section == example.village()
}

test "the pipes can be another length" {
  var driver = example_driver()

  // Eleven would end exactly at the school's dry season level, and not below it.
  expect driver.press("p{erase}1.5\r{erase}0\r").contains("Pipes needed 12 × 1.5 m")
  expect driver.press("-").contains(Phrase.at_level.words)
}

test "linking two layers stops them tapering, and unlinking undoes that" {
  var driver = Driver.new(Survey { section: neighbors("clay 4, rock 20", "clay 8, rock 30") })
  expect driver.press("g50\r").contains("thins")
  expect shows(driver.press("l  "), ["Linked 2 ↔ 2", "clay 0–4 m ↔ 1", "rock 8–30 m ↔ 2", "•", "●"])
  screen = driver.press(escape)
  expect shows(screen, ["clay 0–6 m", "rock 6–25 m"]) and not screen.contains("thins")
  expect driver.press("l ").contains("Unlinked 1 ↔ 1")
  expect driver.press(escape).contains("thins")
  expect not driver.press("u").contains("thins")
}

test "a link that's refused says why" {
  var driver =
    Driver.new(Survey { section: neighbors("clay 4, sand 9", "sand 3, clay 8", [(0, 1)]) })
  expect driver.press("l ").contains("Refused: those layers are of different materials")
  expect driver.press("{down} ").contains("Refused: that would cross the link 1 ↔ 2")
  expect driver.app.history.is_empty()
  expect driver.press("{up}{right}{down} ").contains("Unlinked 1 ↔ 2")
}

test "unlinking one branch of a split layer leaves the other" {
  var driver = example_driver()
  expect shows(driver.press("l\t{down}{right}{down} "), ["Unlinked 2 ↔ 2", "sand 5–21 m ↔ 4"])
  expect driver.app.survey.section.link_count() == example.village().link_count() - 1
}

test "Tab goes round the gaps" {
  var driver = example_driver()
  expect shows(driver.press("l\t"), ["← Market", "→ Ford", "sand 5–21 m ↔ 2,4"])
  expect shows(driver.press(back_tab.repeat(2)), ["← Ford", "→ Clinic"])
}

test "the pipes needed don't change with the pipes being tried" {
  var driver = example_driver()
  expect shows(driver.press("g70\r---"), ["Pipes needed 6 × 3 m", "Intake, 3 pipes 9 m down"])
}

// Each change that can be made, and Tab to choose where. A change is made by the last key.
table Edit  | keys: Text {
  next_well | "\t"
  add       | "aNew\r{erase}200\r90\rsand 2, clay 3{finish}"
  rename    | "{onto_well}es{finish}"
  relayer   | "{onto_well}e{down.repeat(3)}{erase}rock 1, sand 21{finish}"
  shorten   | "{onto_well}e{down.repeat(3)}, short{finish}"
  add_short | "aDug\r{erase}100\r110\rclay 3, short{finish}"
  move      | "{onto_well}e{down}{erase}350{finish}"
  delete    | "{onto_well}dy"
  toggle    | "l "
  branch    | "l{down}{right}{down} "
  pipework  | "p1{finish}"
}

fn count_links(survey: Survey) -> Int {
  survey.section.sites.flat_map(site => site.links + site.pair_links).size
}

test "whatever is edited, what's lost is announced, and undo brings each version back" (
  edits: List<Edit>,
) {
  var driver = example_driver(), versions = List<Survey>()
  for step in edits.first_items(12) {
    before = copy driver.app.survey
    screen = driver.press(step.keys)
    _ = driver.press("{escape}y")  // This leaves linking, or a form that was refused.
    after = copy driver.app.survey
    if after != before { versions.push(before) }

    gone = before.section.sites.filter(site => {
      not after.section.sites.any(kept => kept.well == site.well)
    })

    lost = count_links(before) - count_links(after)
    match step {
      :delete => expect gone.size == 1 and screen.contains("Deleted {gone[0].well.name}.")
      :toggle | :branch =>
        expect gone.is_empty() and lost <= 1 and screen.contains("Unlinked") == (lost == 1)
      else => {
        expect gone.size <= if step is :rename | :relayer | :shorten | :move { 1 } else { 0 }
        expect after.section.sites.size >= before.section.sites.size
        expect screen.contains("That removed {lost} link") == (lost > 0)
      }
    }

    if after.section.sites.is_empty() { break }
  }

  for _, version in reverse versions {
    _ = driver.press("u")
    expect driver.app.survey == version
  }

  expect driver.press("u").contains("nothing to undo")
}

test "a failed save is shown whatever else is on the screen" {
  var driver = example_driver()
  driver.app.save_problem = "the disk is full"
  expect driver.press(each("", "a", "d", "l", "dy\tdy\tdy\tdy")).lines()[1]
    == "NOT SAVED: the disk is full"
  expect driver.style_of("NOT SAVED") == palette.alarm
}

test "the list of keys takes two rows of 80 columns" {
  var driver = example_driver()
  rows = driver.press(each("", "z")).lines()
  expect rows[22].starts_with("←→ slide") and rows[23].ends_with("u undo r redo q quit")
}

test "the legend says what the picture's symbols mean" {
  var driver = example_driver()
  expect driver.press("").contains("-- clay ·· sand ++ rock ~ wet season = dry season ▼ intake")
}

test "with no water levels, the panel makes up neither a level nor a number of pipes" {
  var driver = Driver.new(Survey { section: pumps(Water {}, [none, none]) })
  screen = driver.press(each("", "g50\r"))
  expect shows(screen, [
    "Wet season water unknown",
    "Dry season water unknown",
    "Pipes needed unknown",
  ])
}

test "the panel lists every layer of any real well as its notes do" (sketch: Sketch) {
  well = sketch.well()
  var driver = Driver.new(Survey { section: build([sketch]) }, (32, 50))
  screen = driver.press("")
  var top = 0
  for layer in well.layers {
    expect screen.contains(" {layer.material.name} {metres(top)}–{metres(layer.bottom)} m")
    top = layer.bottom
  }

  expect shows(screen, ["Ground height {metres(well.ground)} m", "Unknown below {metres(top)} m"])
}

test "a deep layer's row still shows its links, and which way it thins" {
  deep = "clay 112.25, sand 118.75, clay 120.25, sand 130"
  var driver = Driver.new(Survey { section: neighbors(deep, deep, [(0, 0), (1, 1), (1, 3)]) })
  expect driver.press("l").contains("↔ 2,4")

  driver = Driver.new(Survey { section: neighbors(deep, "clay 112.25", [(0, 0)]) })
  expect driver.press("g1\r").count("thins ▸") == 3
}

// Leaves out spaces and the panel's sides, so that it doesn't matter where a row wraps.
fn run_together(text: Str) -> Text { text.replace("│", "").words().list().join("") }

test "nothing is cut from any layer's row in either panel" (sketches: List<Sketch>, tenths: u8) {
  section = build(sketches.first_items(2))
  [first, second] = section.sites else return

  // The screen is too narrow for a picture, and tall enough that no list scrolls.
  var driver = Driver.new(Survey { section }, (32, 90))
  driver.app.trial = trial_along(section, tenths, none) else return
  found = found_at(section, driver.app.trial.position)
  browsing = run_together(driver.press(""))
  for stratum in found.strata {
    note = match stratum.taper {
      none => ""
      some(:to_left) => "◂thins"
      some(:to_right) => "thins▸"
    }

    expect browsing.contains("{metres(stratum.top)}–{metres(stratum.bottom)}m{note}")
  }

  linking = run_together(driver.press("l"))
  mirrored = first.links.map(link => Link { left: link.right, right: link.left })
  for (layers, links) in [(first.well.layers, first.links), (second.well.layers, mirrored)] {
    for at, layer in layers {
      others = links.filter(link => link.left == at).map(link => link.right + 1).sorted()
      note = if others.is_empty() { "" } else { "↔{others.map(other => "{other}").join(",")}" }
      expect linking.contains("–{metres(layer.bottom)}m{note}")
    }
  }
}

test "a thin layer can be selected and zoomed in on" {
  var driver =
    Driver.new(Survey { section: neighbors("clay 20.01, sand 20.03, rock 90", "rock 90") })
  expect driver.press("").contains("≡│≡")
  expect driver.press("{down}z").contains("·│·")
  expect driver.press("z").contains("≡│≡")
}

test "the arrows choose a layer in either well" {
  var driver = example_driver()
  _ = driver.press("l{right}{down}{left}{down}{down}")
  expect driver.app.mode
    == :linking(Linker { ends: Ends.of_gap(0), chosen: Link { left: 2, right: 1 } })
}

test "loading the example keeps the pipes that were typed in" {
  var driver = Driver.new(Survey { pipework: Pipework { pipe_length: 150 } })
  expect driver.press("x").contains("× 1.5 m")
}

const discard_question = "Discard what you typed?"

test "Esc asks before it discards what was typed in a form" {
  var driver = example_driver()
  expect not driver.press("a{escape}").contains("Add a well")
  expect driver.press("aMill{escape}").contains(discard_question)
  screen = driver.press(each("n", escape))
  expect screen.contains("Name Mill") and not screen.contains(discard_question)
  expect driver.press("{escape}y").contains("Recorded at 0 m")
  expect driver.app.survey == example_survey()
}

// Keys that change a form's answers or move around in it, and never finish it.
table FormKey | keys: Text {
  digit       | "7"
  yes         | "y"
  space       | " "
  backspace   | "\x7f"
  erase_all   | erase
  previous    | up
  next        | "\t"
  back        | left
}

fn type_all(typed: [FormKey]) -> Text { typed.first_items(12).map(key => copy key.keys).join("") }

fn answers_of(app: App) -> List<Answer> {
  :filling(form) = app.mode else panic("a form is open")
  form.answers
}

test "Esc closes any form at once just if nothing would be lost, and otherwise only y does" (
  typed: List<FormKey>,
) {
  opener = each("a", "e", "p", "g")
  var driver = example_driver()
  _ = driver.press(opener)
  opened_with = answers_of(driver.app)
  _ = driver.press(type_all(typed))

  // A position to go to isn't part of the mechanic's work.
  is_work = opener != "g" and answers_of(driver.app) != opened_with
  expect driver.press(escape).contains(discard_question) == is_work
  expect (driver.app.mode is :browsing) == not is_work
  _ = driver.press("y")
  expect driver.app.mode is :browsing and driver.app.survey == example_survey()
}

test "any form that's kept goes on as if Esc hadn't been pressed" (
  before: List<FormKey>,
  meanwhile: List<FormKey>,
  after: List<FormKey>,
) {
  start = each("a", "{right}a", "e", "p") + type_all(before) + "!"
  stray = type_all(meanwhile.filter(key => key != :yes)) + "\r{finish}\x1b[200~yes\x1b[201~"
  var asked = example_driver(), unasked = example_driver()
  screen = unasked.press(start)
  _ = asked.press(start + escape)
  expect asked.press(stray).contains(discard_question)
  expect asked.press(each("n", escape)) == screen
  expect asked.press(type_all(after) + "!") == unasked.press(type_all(after) + "!")
  expect asked.app == unasked.app
}

// What can be done in a form, short of finishing it.
table Stroke | event: tui.Event {
  digit      | :key(:char('4'), :plain)
  minus      | :key(:char('-'), :plain)
  paste      | :paste("50")
  next       | :key(:down, :plain)
  previous   | :key(:up, :plain)
  redraw     | :key(:char('l'), :ctrl)
  help       | :key(:function(1), :plain)
  backspace  | :key(:backspace, :plain)
  delete     | :key(:delete, :plain)
  back       | :key(:left, :plain)
  forward    | :key(:right, :plain)
  home       | :key(:home, :plain)
  end        | :key(:end, :plain)
  ctrl_left  | :key(:left, :ctrl)
  ctrl_a     | :key(:char('a'), :ctrl)
  ctrl_b     | :key(:char('b'), :ctrl)
  ctrl_e     | :key(:char('e'), :ctrl)
  ctrl_f     | :key(:char('f'), :ctrl)
  ctrl_h     | :key(:char('h'), :ctrl)
  ctrl_k     | :key(:char('k'), :ctrl)
  ctrl_u     | :key(:char('u'), :ctrl)
  ctrl_w     | :key(:char('w'), :ctrl)
  alt_b      | :key(:char('b'), :alt)
  alt_d      | :key(:char('d'), :alt)
  alt_f      | :key(:char('f'), :alt)
}

// The model gives each field a line editor of its own.
fn check_typing(opener: Str, strokes: [Stroke]) {
  var driver = example_driver()
  _ = driver.press(opener + down)
  var editors = answers_of(driver.app).map(answer => tui.Editor.with_text(answer.text, []))
  var at = 1, is_untouched = opener.ends_with("a")
  for stroke in strokes {
    match stroke {
      :next => at = (at + 1) % editors.size
      :previous => at = (at - 1).floor_mod(editors.size)
      :redraw | :help => {}
      else => {
        if at == 1 and replace(edit is_untouched, false) and stroke is :digit | :minus | :paste {
          editors[at] = tui.Editor.new([])
        }

        _ = editors[at].handle_event(stroke.event)
      }
    }

    driver.session.send_event(stroke.event)
  }

  _ = driver.frame()
  expect answers_of(driver.app).map(answer => copy answer.text)
    == editors.map(editor => editor.text())
}

test "every field holds what was typed, and only a new well's position gives way to that" (
  strokes: List<Stroke>,
) {
  check_typing(each("g270\ra", "a", "e", "p"), strokes.first_items(12) + [Stroke.digit])
}

test "each key that erases or moves the cursor keeps a new well's position" {
  check_typing("g270\ra", [each(Stroke.all), :digit, :digit])
}

test "r brings back what u undid, until there's a new change" {
  var driver = Driver.new()
  _ = driver.press(add_pond())
  pond = copy driver.app.survey
  _ = driver.press(add_deep())
  both = copy driver.app.survey
  _ = driver.press("l {escape}")
  linked = copy driver.app.survey
  expect linked.section.link_count() == 1

  expect shows(driver.press("uu"), ["Press r to redo", "r redo"]) and driver.app.survey == pond
  expect driver.press("r").contains("Deep") and driver.app.survey == both
  expect driver.press("r").contains("Redid") and driver.app.survey == linked
  expect driver.press("r").contains("nothing to redo") and driver.app.survey == linked

  expect driver.press("ul{right}{down}{down} ").contains("Refused")
  expect driver.press("{escape}r").contains("Redid") and driver.app.survey == linked
  expect driver.press("up{erase}2{finish}r").contains("nothing to redo")
  expect driver.app.survey == Survey { ..both, pipework: Pipework { pipe_length: 200 } }
}

test "r brings back the only well" {
  var driver = Driver.new()
  expect shows(driver.press("{add_pond()}u"), ["no wells yet", "r redo"])
  expect driver.press("r").starts_with("! 1 INTAKE ABOVE DRY SEASON WATER: Pond")
}

// Keys that get as far as a form or a question, and change nothing.
table Idle  | keys: Text {
  refused   | "aNew{finish}{escape}y"
  discarded | "p1{escape}y"
  unchanged | "p{finish}"
  kept      | "{onto_well}dn"
  moved     | "g70\r+"
}

type Step = make(Edit) | idle(Idle) | undo | redo

test "undo and redo move along one line of versions, which only a change cuts short" (
  steps: List<Step>,
) {
  var driver = example_driver(), at = 0
  var versions: List<Survey> = [copy driver.app.survey]
  for step in steps.first_items(16) {
    match step {
      :make(change) => {
        _ = driver.press("{change.keys}{escape}y")
        if driver.app.survey != versions[at] {
          at += 1
          versions.truncate(at)
          versions.push(driver.app.survey)
        }
      }
      :idle(keys) => _ = driver.press(keys.keys)
      :undo => {
        expect driver.press("u").contains("nothing to undo") == (at == 0)
        at = max(at - 1, 0)
      }
      :redo => {
        expect driver.press("r").contains("nothing to redo") == (at == versions.size - 1)
        at = min(at + 1, versions.size - 1)
      }
    }

    expect driver.app.survey == versions[at]
    if driver.app.survey.section.sites.is_empty() { break }
  }

  // However far back he goes, every version can be reached again.
  _ = driver.press("u".repeat(at))
  for version in versions {
    expect driver.app.survey == version
    _ = driver.press("r")
  }
}

test "short is kept after a well's layers, and is refused anywhere else" {
  var driver = Driver.new()
  expect driver.press("a").contains("sand 10, short (optional)")
  _ = driver.press(escape)
  _ = driver.press(add_well("Garden", "300", "100", "clay 3, sand 10, short", "5", "8", "12"))
  garden = copy driver.app.survey
  expect garden.section.sites[0].well.is_short
  expect driver.press("e").contains("Layers clay 3, sand 10, short")

  (layers, reason) = each(
    ("short", "List the layers before short"),
    ("clay 3, short, sand 10", "Put short after the last layer"),
  )
  expect shows(driver.press("{down.repeat(3)}{erase}{layers}{finish}"), ["Edit Garden", reason])
  expect driver.press("{erase}clay 3, sand 10, SHORT{finish}").contains("Recorded at 300 m")
  expect driver.app.survey == garden and driver.app.history.size == 1
}
