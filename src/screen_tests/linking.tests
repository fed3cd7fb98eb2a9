// Linking the layers of two neighbors, or of a pair.
import ../app { Linker }
import ../example
import ../link { Link }
import ../site { Ends }
import ../survey { Survey }
import ../test_helpers/driver { Driver }
import ../test_helpers/keys { back_tab, down, escape, go_to, left, right, toggle, up }
import ../test_helpers/samples { neighbors }
import ../test_helpers/screen { shows }
import ../test_helpers/villages {
  example_driver, garden_and_post, linked_garden, perched_garden, school_and_garden,
  school_and_post,
}

test "linking two layers stops them tapering, and unlinking undoes that" {
  var driver = Driver.new(Survey { section: neighbors("clay 4, rock 20", "clay 8, rock 30") })
  expect driver.press("g50\r").contains("thins")
  expect shows(driver.press("l  "), ["Linked 2 ↔ 2", "clay 0–4 m ↔ 1", "rock 8–30 m ↔ 2", "•", "●"])
  screen = driver.press(escape)
  expect shows(screen, ["clay 0–6 m", "rock 6–25 m"]) and not screen.contains("thins")
  expect driver.press("l ").contains("Unlinked 1 ↔ 1")
  expect driver.press(escape).contains("thins")
  expect not driver.press("u").contains("thins")
}

test "the arrows choose a layer in either well" {
  var driver = example_driver()
  _ = driver.press("l{right}{down}{left}{down}{down}")
  expect driver.app.mode
    == :linking(Linker { ends: Ends.of_gap(0), chosen: Link { left: 2, right: 1 } })
}

test "unlinking one branch of a split layer leaves the other" {
  var driver = example_driver()
  expect shows(driver.press("l\t{down}{right}{down} "), ["Unlinked 2 ↔ 2", "sand 5–21 m ↔ 4"])
  expect driver.app.survey.section.link_count() == example.village().link_count() - 1
}

test "a link that's refused says why" {
  var driver =
    Driver.new(Survey { section: neighbors("clay 4, sand 9", "sand 3, clay 8", [(0, 1)]) })
  expect driver.press("l ").contains("Refused: those layers are of different materials")
  expect driver.press("{down} ").contains("Refused: that would cross the link 1 ↔ 2")
  expect driver.app.history.is_empty()
  expect driver.press("{up}{right}{down} ").contains("Unlinked 1 ↔ 2")
}

test "whichever link would complete a crossing is refused, with the reason" {
  var driver = linked_garden()
  for layer in 1..=5 {
    expect driver.press(school_and_post() + toggle(layer, layer)).contains("Unlinked")
    _ = driver.press(escape)
  }

  expect driver.press(school_and_post() + toggle(1, 3))
    .contains("Refused: that would cross the chain School's 2 ↔ Post's 2.")
  expect driver.press(escape + garden_and_post() + toggle(2, 2)).contains("Unlinked 2 ↔ 2")
  expect driver.press(escape + school_and_post() + toggle(1, 3)).contains("Linked 1 ↔ 3")

  before = copy driver.app
  expect driver.press(escape + garden_and_post() + toggle(2, 2))
    .contains("Refused: that would make a chain cross the link School's 1 ↔ Post's 3.")
  expect driver.app.survey == before.survey and driver.app.history == before.history
}

test "linking needs two wells" {
  var driver = perched_garden()
  expect driver.press("{go_to(0)}dy{go_to(600)}dyl").contains("Add a second well first.")
  expect driver.app.mode is :browsing
}

test "beyond the last well, linking opens at the last gap, where Enter acts as Space and l leaves" {
  var driver = perched_garden()
  expect shows(driver.press("{go_to(700)}l"), ["← Garden", "→ Post"])
  expect driver.press("\r").contains("Unlinked 1 ↔ 1")
  expect shows(driver.press("l"), ["Nothing is predicted beyond", "outermost wells."])
}

test "Tab goes round the gaps" {
  var driver = example_driver()
  expect shows(driver.press("l\t"), ["← Market", "→ Ford", "sand 5–21 m ↔ 2,4"])
  expect shows(driver.press(back_tab.repeat(2)), ["← Ford", "→ Clinic"])
}

test "Tab reaches a pair after its last gap, and goes round" {
  var driver = linked_garden()
  expect shows(driver.press(school_and_garden()), ["← School", "→ Garden"])
  expect shows(driver.press("\t"), ["← Garden", "→ Post"])
  expect shows(driver.press("\t"), ["← School", "→ Post", "rock 33–48 m ↔ 5", "Space unlink"])
  expect shows(driver.press("\t"), ["← School", "→ Garden"])
  expect shows(driver.press(back_tab), ["← School", "→ Post"])
  expect shows(driver.press(back_tab), ["← Garden", "→ Post"])
}
