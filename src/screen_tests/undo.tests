// What an edit or a deletion takes away, and how undo and redo bring it back.
import ../example
import ../pump { Pipework }
import ../survey { Survey }
import ../test_helpers/driver { Driver }
import ../test_helpers/keys {
  down, edit_layers, erase, escape, finish, left, onto_well, right, toggle,
}
import ../test_helpers/screen { shows }
import ../test_helpers/villages { add_deep, add_pond, example_driver, linked_garden }

test "a well between linked wells says what it removed, and undo brings that back" {
  var driver = example_driver()
  expect driver.press("{right}aNew\r\r111\rclay 9{finish}").contains("That removed 3 links")
  expect driver.press("u").contains("Expected at 10 m")
  expect driver.app.survey.section == example.village()
  expect driver.press("u").contains("nothing to undo")
}

test "a well is deleted only after y" {
  var driver = example_driver()
  expect driver.press("{right}d").contains("Move to a real well")
  expect driver.press("{left}d").contains("Delete School and its links?")
  expect driver.press("n").contains("Recorded at 0 m")
  expect driver.press("dy\tdy\tdy\tdy").contains("no wells yet")
  _ = driver.press("uuuu")
  expect driver.app.survey.section == example.village()
}

test "a pair's links go when the well between them is made full, and undo and redo cover that" {
  var driver = linked_garden()
  before = copy driver.app.survey
  expect driver.press(edit_layers(300, "clay 3, sand 10")).contains("That removed 5 links")
  after = copy driver.app.survey
  expect driver.press("u").contains("Undid") and driver.app.survey == before
  expect driver.press("r").contains("Redid") and driver.app.survey == after
}

test "r brings back what u undid, until there's a new change" {
  var driver = Driver.new()
  _ = driver.press(add_pond())
  pond = copy driver.app.survey
  _ = driver.press(add_deep())
  both = copy driver.app.survey
  _ = driver.press("l {escape}")
  linked = copy driver.app.survey
  expect linked.section.link_count() == 1

  expect shows(driver.press("uu"), ["Press r to redo", "r redo"]) and driver.app.survey == pond
  expect driver.press("r").contains("Deep") and driver.app.survey == both
  expect driver.press("r").contains("Redid") and driver.app.survey == linked
  expect driver.press("r").contains("nothing to redo") and driver.app.survey == linked

  expect driver.press("ul{right}{down}{down} ").contains("Refused")
  expect driver.press("{escape}r").contains("Redid") and driver.app.survey == linked
  expect driver.press("up{erase}2{finish}r").contains("nothing to redo")
  expect driver.app.survey == Survey { ..both, pipework: Pipework { pipe_length: 200 } }
}

test "r brings back the only well" {
  var driver = Driver.new()
  expect shows(driver.press("{add_pond()}u"), ["no wells yet", "r redo"])
  expect driver.press("r").starts_with("! 1 INTAKE ABOVE DRY SEASON WATER: Pond")
}

// Each change that can be made, and Tab to choose where. A change is made by the last key.
table Edit  | keys: Text {
  next_well | "\t"
  add       | "aNew\r{erase}200\r90\rsand 2, clay 3{finish}"
  rename    | "{onto_well}es{finish}"
  relayer   | "{onto_well}e{down.repeat(3)}{erase}rock 1, sand 21{finish}"
  shorten   | "{onto_well}e{down.repeat(3)}, short{finish}"
  add_short | "aDug\r{erase}100\r110\rclay 3, short{finish}"
  move      | "{onto_well}e{down}{erase}350{finish}"
  delete    | "{onto_well}dy"
  toggle    | "l "
  branch    | "l{down}{right}{down} "
  pipework  | "p1{finish}"
}

fn count_links(survey: Survey) -> Int {
  survey.section.sites.flat_map(site => site.links + site.pair_links).size
}

test "whatever is edited, what's lost is announced, and undo brings each version back" (
  edits: List<Edit>,
) {
  var driver = example_driver(), versions = List<Survey>()
  for step in edits.first_items(12) {
    before = copy driver.app.survey
    screen = driver.press(step.keys)
    _ = driver.press("{escape}y")  // This leaves linking, or a form that was refused.
    after = copy driver.app.survey
    if after != before { versions.push(before) }

    gone = before.section.sites.filter(site => {
      not after.section.sites.any(kept => kept.well == site.well)
    })

    lost = count_links(before) - count_links(after)
    match step {
      :delete => expect gone.size == 1 and screen.contains("Deleted {gone[0].well.name}.")
      :toggle | :branch =>
        expect gone.is_empty() and lost <= 1 and screen.contains("Unlinked") == (lost == 1)
      else => {
        expect gone.size <= if step is :rename | :relayer | :shorten | :move { 1 } else { 0 }
        expect after.section.sites.size >= before.section.sites.size
        expect screen.contains("That removed {lost} link") == (lost > 0)
      }
    }

    if after.section.sites.is_empty() { break }
  }

  for _, version in reverse versions {
    _ = driver.press("u")
    expect driver.app.survey == version
  }

  expect driver.press("u").contains("nothing to undo")
}

// Keys that get as far as a form or a question, and change nothing.
table Idle  | keys: Text {
  refused   | "aNew{finish}{escape}y"
  discarded | "p1{escape}y"
  unchanged | "p{finish}"
  kept      | "{onto_well}dn"
  moved     | "g70\r+"
}

type Step = make(Edit) | idle(Idle) | undo | redo

test "undo and redo move along one line of versions, which only a change cuts short" (
  steps: List<Step>,
) {
  var driver = example_driver(), at = 0
  var versions: List<Survey> = [copy driver.app.survey]
  for step in steps.first_items(16) {
    match step {
      :make(change) => {
        _ = driver.press("{change.keys}{escape}y")
        if driver.app.survey != versions[at] {
          at += 1
          versions.truncate(at)
          versions.push(driver.app.survey)
        }
      }
      :idle(keys) => _ = driver.press(keys.keys)
      :undo => {
        expect driver.press("u").contains("nothing to undo") == (at == 0)
        at = max(at - 1, 0)
      }
      :redo => {
        expect driver.press("r").contains("nothing to redo") == (at == versions.size - 1)
        at = min(at + 1, versions.size - 1)
      }
    }

    expect driver.app.survey == versions[at]
    if driver.app.survey.section.sites.is_empty() { break }
  }

  // However far back he goes, every version can be reached again.
  _ = driver.press("u".repeat(at))
  for version in versions {
    expect driver.app.survey == version
    _ = driver.press("r")
  }
}
