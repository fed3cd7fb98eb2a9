import ./app { Linker }
import ./example
import ./length { metres }
import ./link { Link }
import ./palette
import ./pump { Pipework }
import ./site { Ends }
import ./survey { Survey }
import ./test_helpers/driver { Driver }
import ./test_helpers/keys {
  back_tab, down, erase, escape, finish, left, onto_well, right, toggle, up,
}
import ./test_helpers/samples { Sketch, build, found_at, neighbors, pumps, trial_along }
import ./test_helpers/screen { shows }
import ./test_helpers/villages { add_deep, add_pond, example_driver }
import ./well { Water }

test "an empty survey offers the example" {
  var driver = Driver.new()
  expect driver.press("").contains("no wells yet")
  expect driver.press("x").contains("Trial well")
  _ = driver.press("q")
  expect driver.session.has_quit()
}

test "a real well shows its record" {
  var driver = example_driver()
  screen = driver.press("\t\t\t{back_tab}")
  expect shows(screen, ["Ford", "Recorded at 300 m", "Ground height 102 m", "Recorded intake 18 m"])
  expect shows(screen, ["clay 0–2.5 m", "clay 9–14.25 m", "rock 22–27 m", "Unknown below 27 m"])
}

test "the trial well shows expected depths and pipes" {
  var driver = example_driver()
  screen = driver.press("{right.repeat(8)}{left}.,")
  expect shows(screen, ["Expected at 70 m", "clay 0–7 m", "sand 7–19.25 m", "rock 19.25–34.5 m"])
  expect shows(screen, [
    "Wet season water 8.25 m",
    "Dry season water 14.75 m",
    "Pipes needed 6 × 3 m",
  ])
}

test "nothing is predicted beyond the outermost wells" {
  var driver = example_driver()
  screen = driver.press(each(left, "\t\t\t{right}"))
  expect screen.contains("Nothing is predicted") and not screen.contains("Pipes needed")
}

test "a well between linked wells says what it removed, and undo brings that back" {
  var driver = example_driver()
  expect driver.press("{right}aNew\r\r111\rclay 9{finish}").contains("That removed 3 links")
  expect driver.press("u").contains("Expected at 10 m")
  expect driver.app.survey.section == example.village()
  expect driver.press("u").contains("nothing to undo")
}

test "a well is deleted only after y" {
  var driver = example_driver()
  expect driver.press("{right}d").contains("Move to a real well")
  expect driver.press("{left}d").contains("Delete School and its links?")
  expect driver.press("n").contains("Recorded at 0 m")
  expect driver.press("dy\tdy\tdy\tdy").contains("no wells yet")
  _ = driver.press("uuuu")
  expect driver.app.survey.section == example.village()
}

test "linking two layers stops them tapering, and unlinking undoes that" {
  var driver = Driver.new(Survey { section: neighbors("clay 4, rock 20", "clay 8, rock 30") })
  expect driver.press("g50\r").contains("thins")
  expect shows(driver.press("l  "), ["Linked 2 ↔ 2", "clay 0–4 m ↔ 1", "rock 8–30 m ↔ 2", "•", "●"])
  screen = driver.press(escape)
  expect shows(screen, ["clay 0–6 m", "rock 6–25 m"]) and not screen.contains("thins")
  expect driver.press("l ").contains("Unlinked 1 ↔ 1")
  expect driver.press(escape).contains("thins")
  expect not driver.press("u").contains("thins")
}

test "a link that's refused says why" {
  var driver =
    Driver.new(Survey { section: neighbors("clay 4, sand 9", "sand 3, clay 8", [(0, 1)]) })
  expect driver.press("l ").contains("Refused: those layers are of different materials")
  expect driver.press("{down} ").contains("Refused: that would cross the link 1 ↔ 2")
  expect driver.app.history.is_empty()
  expect driver.press("{up}{right}{down} ").contains("Unlinked 1 ↔ 2")
}

test "unlinking one branch of a split layer leaves the other" {
  var driver = example_driver()
  expect shows(driver.press("l\t{down}{right}{down} "), ["Unlinked 2 ↔ 2", "sand 5–21 m ↔ 4"])
  expect driver.app.survey.section.link_count() == example.village().link_count() - 1
}

test "Tab goes round the gaps" {
  var driver = example_driver()
  expect shows(driver.press("l\t"), ["← Market", "→ Ford", "sand 5–21 m ↔ 2,4"])
  expect shows(driver.press(back_tab.repeat(2)), ["← Ford", "→ Clinic"])
}

test "the pipes needed don't change with the pipes being tried" {
  var driver = example_driver()
  expect shows(driver.press("g70\r---"), ["Pipes needed 6 × 3 m", "Intake, 3 pipes 9 m down"])
}

// Each change that can be made, and Tab to choose where. A change is made by the last key.
table Edit  | keys: Text {
  next_well | "\t"
  add       | "aNew\r{erase}200\r90\rsand 2, clay 3{finish}"
  rename    | "{onto_well}es{finish}"
  relayer   | "{onto_well}e{down.repeat(3)}{erase}rock 1, sand 21{finish}"
  shorten   | "{onto_well}e{down.repeat(3)}, short{finish}"
  add_short | "aDug\r{erase}100\r110\rclay 3, short{finish}"
  move      | "{onto_well}e{down}{erase}350{finish}"
  delete    | "{onto_well}dy"
  toggle    | "l "
  branch    | "l{down}{right}{down} "
  pipework  | "p1{finish}"
}

fn count_links(survey: Survey) -> Int {
  survey.section.sites.flat_map(site => site.links + site.pair_links).size
}

test "whatever is edited, what's lost is announced, and undo brings each version back" (
  edits: List<Edit>,
) {
  var driver = example_driver(), versions = List<Survey>()
  for step in edits.first_items(12) {
    before = copy driver.app.survey
    screen = driver.press(step.keys)
    _ = driver.press("{escape}y")  // This leaves linking, or a form that was refused.
    after = copy driver.app.survey
    if after != before { versions.push(before) }

    gone = before.section.sites.filter(site => {
      not after.section.sites.any(kept => kept.well == site.well)
    })

    lost = count_links(before) - count_links(after)
    match step {
      :delete => expect gone.size == 1 and screen.contains("Deleted {gone[0].well.name}.")
      :toggle | :branch =>
        expect gone.is_empty() and lost <= 1 and screen.contains("Unlinked") == (lost == 1)
      else => {
        expect gone.size <= if step is :rename | :relayer | :shorten | :move { 1 } else { 0 }
        expect after.section.sites.size >= before.section.sites.size
        expect screen.contains("That removed {lost} link") == (lost > 0)
      }
    }

    if after.section.sites.is_empty() { break }
  }

  for _, version in reverse versions {
    _ = driver.press("u")
    expect driver.app.survey == version
  }

  expect driver.press("u").contains("nothing to undo")
}

test "a failed save is shown whatever else is on the screen" {
  var driver = example_driver()
  driver.app.save_problem = "the disk is full"
  expect driver.press(each("", "a", "d", "l", "dy\tdy\tdy\tdy")).lines()[1]
    == "NOT SAVED: the disk is full"
  expect driver.style_of("NOT SAVED") == palette.alarm
}

test "the list of keys takes two rows of 80 columns" {
  var driver = example_driver()
  rows = driver.press(each("", "z")).lines()
  expect rows[22].starts_with("←→ slide") and rows[23].ends_with("u undo r redo q quit")
}

test "the legend says what the picture's symbols mean" {
  var driver = example_driver()
  expect driver.press("").contains("-- clay ·· sand ++ rock ~ wet season = dry season ▼ intake")
}

test "with no water levels, the panel makes up neither a level nor a number of pipes" {
  var driver = Driver.new(Survey { section: pumps(Water {}, [none, none]) })
  screen = driver.press(each("", "g50\r"))
  expect shows(screen, [
    "Wet season water unknown",
    "Dry season water unknown",
    "Pipes needed unknown",
  ])
}

test "the panel lists every layer of any real well as its notes do" (sketch: Sketch) {
  well = sketch.well()
  var driver = Driver.new(Survey { section: build([sketch]) }, (32, 50))
  screen = driver.press("")
  var top = 0
  for layer in well.layers {
    expect screen.contains(" {layer.material.name} {metres(top)}–{metres(layer.bottom)} m")
    top = layer.bottom
  }

  expect shows(screen, ["Ground height {metres(well.ground)} m", "Unknown below {metres(top)} m"])
}

test "a deep layer's row still shows its links, and which way it thins" {
  deep = "clay 112.25, sand 118.75, clay 120.25, sand 130"
  var driver = Driver.new(Survey { section: neighbors(deep, deep, [(0, 0), (1, 1), (1, 3)]) })
  expect driver.press("l").contains("↔ 2,4")

  driver = Driver.new(Survey { section: neighbors(deep, "clay 112.25", [(0, 0)]) })
  expect driver.press("g1\r").count("thins ▸") == 3
}

// Leaves out spaces and the panel's sides, so that it doesn't matter where a row wraps.
fn run_together(text: Str) -> Text { text.replace("│", "").words().list().join("") }

test "nothing is cut from any layer's row in either panel" (sketches: List<Sketch>, tenths: u8) {
  section = build(sketches.first_items(2))
  [first, second] = section.sites else return

  // The screen is too narrow for a picture, and tall enough that no list scrolls.
  var driver = Driver.new(Survey { section }, (32, 90))
  driver.app.trial = trial_along(section, tenths, none) else return
  found = found_at(section, driver.app.trial.position)
  browsing = run_together(driver.press(""))
  for stratum in found.strata {
    note = match stratum.taper {
      none => ""
      some(:to_left) => "◂thins"
      some(:to_right) => "thins▸"
    }

    expect browsing.contains("{metres(stratum.top)}–{metres(stratum.bottom)}m{note}")
  }

  linking = run_together(driver.press("l"))
  mirrored = first.links.map(link => Link { left: link.right, right: link.left })
  for (layers, links) in [(first.well.layers, first.links), (second.well.layers, mirrored)] {
    for at, layer in layers {
      others = links.filter(link => link.left == at).map(link => link.right + 1).sorted()
      note = if others.is_empty() { "" } else { "↔{others.map(other => "{other}").join(",")}" }
      expect linking.contains("–{metres(layer.bottom)}m{note}")
    }
  }
}

test "a thin layer can be selected and zoomed in on" {
  var driver =
    Driver.new(Survey { section: neighbors("clay 20.01, sand 20.03, rock 90", "rock 90") })
  expect driver.press("").contains("≡│≡")
  expect driver.press("{down}z").contains("·│·")
  expect driver.press("z").contains("≡│≡")
}

test "the arrows choose a layer in either well" {
  var driver = example_driver()
  _ = driver.press("l{right}{down}{left}{down}{down}")
  expect driver.app.mode
    == :linking(Linker { ends: Ends.of_gap(0), chosen: Link { left: 2, right: 1 } })
}

test "loading the example keeps the pipes that were typed in" {
  var driver = Driver.new(Survey { pipework: Pipework { pipe_length: 150 } })
  expect driver.press("x").contains("× 1.5 m")
}

test "r brings back what u undid, until there's a new change" {
  var driver = Driver.new()
  _ = driver.press(add_pond())
  pond = copy driver.app.survey
  _ = driver.press(add_deep())
  both = copy driver.app.survey
  _ = driver.press("l {escape}")
  linked = copy driver.app.survey
  expect linked.section.link_count() == 1

  expect shows(driver.press("uu"), ["Press r to redo", "r redo"]) and driver.app.survey == pond
  expect driver.press("r").contains("Deep") and driver.app.survey == both
  expect driver.press("r").contains("Redid") and driver.app.survey == linked
  expect driver.press("r").contains("nothing to redo") and driver.app.survey == linked

  expect driver.press("ul{right}{down}{down} ").contains("Refused")
  expect driver.press("{escape}r").contains("Redid") and driver.app.survey == linked
  expect driver.press("up{erase}2{finish}r").contains("nothing to redo")
  expect driver.app.survey == Survey { ..both, pipework: Pipework { pipe_length: 200 } }
}

test "r brings back the only well" {
  var driver = Driver.new()
  expect shows(driver.press("{add_pond()}u"), ["no wells yet", "r redo"])
  expect driver.press("r").starts_with("! 1 INTAKE ABOVE DRY SEASON WATER: Pond")
}

// Keys that get as far as a form or a question, and change nothing.
table Idle  | keys: Text {
  refused   | "aNew{finish}{escape}y"
  discarded | "p1{escape}y"
  unchanged | "p{finish}"
  kept      | "{onto_well}dn"
  moved     | "g70\r+"
}

type Step = make(Edit) | idle(Idle) | undo | redo

test "undo and redo move along one line of versions, which only a change cuts short" (
  steps: List<Step>,
) {
  var driver = example_driver(), at = 0
  var versions: List<Survey> = [copy driver.app.survey]
  for step in steps.first_items(16) {
    match step {
      :make(change) => {
        _ = driver.press("{change.keys}{escape}y")
        if driver.app.survey != versions[at] {
          at += 1
          versions.truncate(at)
          versions.push(driver.app.survey)
        }
      }
      :idle(keys) => _ = driver.press(keys.keys)
      :undo => {
        expect driver.press("u").contains("nothing to undo") == (at == 0)
        at = max(at - 1, 0)
      }
      :redo => {
        expect driver.press("r").contains("nothing to redo") == (at == versions.size - 1)
        at = min(at + 1, versions.size - 1)
      }
    }

    expect driver.app.survey == versions[at]
    if driver.app.survey.section.sites.is_empty() { break }
  }

  // However far back he goes, every version can be reached again.
  _ = driver.press("u".repeat(at))
  for version in versions {
    expect driver.app.survey == version
    _ = driver.press("r")
  }
}
