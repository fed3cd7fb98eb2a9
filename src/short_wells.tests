// A short well between two boreholes, as the mechanic types it in and reads the screen.
import ./driver { Driver, back_tab, down, erase, escape, finish, right, up }

fn shows(screen: Str, texts: [Str]) -> Bool { texts.all(text => screen.contains(text)) }

fn add_well(answers: [Str]) -> Text { "a" + answers.map(answer => "{erase}{answer}\r").join("") }

fn go_to(metres: Int) -> Text { "g{metres}\r" }

fn edit_layers(metres: Int, log: Str) -> Text {
  "{go_to(metres)}e{down.repeat(3)}{erase}{log}{finish}"
}

// These start linking two wells.
fn school_and_garden() -> Text { "{go_to(0)}l" }
fn garden_and_post() -> Text { "{go_to(300)}l" }
fn school_and_post() -> Text { "{go_to(300)}l\t" }

// Links or unlinks two layers, by their numbers on the screen, just after linking has started.
fn toggle(left_layer: Int, right_layer: Int) -> Text {
  "{down.repeat(left_layer - 1)}{right}{down.repeat(right_layer - 1)} "
}

fn before_linking_garden() -> Driver {
  var driver = Driver.new()
  _ = driver.press(
    add_well(["School", "0", "1132", "clay 6, sand 15, clay 24, sand 33, rock 48", "7", "10", "15"])
      + add_well([
        "Post",
        "600",
        "1138",
        "clay 8, sand 19, clay 29, sand 39, rock 52",
        "12",
        "16",
        "21",
      ])
      + "l     {escape}"
  )
  screen =
    driver.press(add_well(["Garden", "300", "1130", "clay 3, sand 10, short", "5", "8", "12"]))
  expect not screen.contains("removed") and driver.app.survey.section.link_count() == 5
  driver
}

fn village() -> Driver {
  var driver = before_linking_garden()
  _ = driver.press("{school_and_garden()}  \t  {escape}")
  driver
}

test "Tab reaches a pair after its last gap, and goes round" {
  var driver = village()
  expect shows(driver.press(school_and_garden()), ["← School", "→ Garden"])
  expect shows(driver.press("\t"), ["← Garden", "→ Post"])
  expect shows(driver.press("\t"), ["← School", "→ Post", "rock 33–48 m ↔ 5", "Space unlink"])
  expect shows(driver.press("\t"), ["← School", "→ Garden"])
  expect shows(driver.press(back_tab), ["← School", "→ Post"])
  expect shows(driver.press(back_tab), ["← Garden", "→ Post"])
}

test "whichever link would complete a crossing is refused, with the reason" {
  var driver = village()
  for layer in 1..=5 {
    expect driver.press(school_and_post() + toggle(layer, layer)).contains("Unlinked")
    _ = driver.press(escape)
  }

  expect driver.press(school_and_post() + toggle(1, 3))
    .contains("Refused: that would cross the chain School's 2 ↔ Post's 2.")
  expect driver.press(escape + garden_and_post() + toggle(2, 2)).contains("Unlinked 2 ↔ 2")
  expect driver.press(escape + school_and_post() + toggle(1, 3)).contains("Linked 1 ↔ 3")

  before = copy driver.app
  expect driver.press(escape + garden_and_post() + toggle(2, 2))
    .contains("Refused: that would make a chain cross the link School's 1 ↔ Post's 3.")
  expect driver.app.survey == before.survey and driver.app.history == before.history
}

test "a pair's links go when the well between them is made full, and undo and redo cover that" {
  var driver = village()
  before = copy driver.app.survey
  expect driver.press(edit_layers(300, "clay 3, sand 10")).contains("That removed 5 links")
  after = copy driver.app.survey
  expect driver.press("u").contains("Undid") and driver.app.survey == before
  expect driver.press("r").contains("Redid") and driver.app.survey == after
}
