// What's around the picture and the panel, and the keys that work there.
import ../palette
import ../pump { Pipework }
import ../survey { Survey }
import ../test_helpers/driver { Driver }
import ../test_helpers/keys { down, go_to }
import ../test_helpers/samples { neighbors }
import ../test_helpers/villages { example_driver, perched_garden }

test "an empty survey offers the example" {
  var driver = Driver.new()
  expect driver.press("").contains("no wells yet")
  expect driver.press("x").contains("Trial well")
  _ = driver.press("q")
  expect driver.session.has_quit()
}

test "loading the example keeps the pipes that were typed in" {
  var driver = Driver.new(Survey { pipework: Pipework { pipe_length: 150 } })
  expect driver.press("x").contains("× 1.5 m")
}

test "a thin layer can be selected and zoomed in on" {
  var driver =
    Driver.new(Survey { section: neighbors("clay 20.01, sand 20.03, rock 90", "rock 90") })
  expect driver.press("").contains("≡│≡")
  expect driver.press("{down}z").contains("·│·")
  expect driver.press("z").contains("≡│≡")
}

test "= tries one more pipe, as + does" {
  var driver = perched_garden()
  expect driver.press("{go_to(270)}{each("=", "+")}").contains("Intake, 10 pipes")
}

test "only a real well can be edited" {
  var driver = perched_garden()
  expect driver.press("{go_to(270)}e").contains("Move to a real well with Tab, to edit it.")
  expect driver.app.mode is :browsing
}

test "the legend says what the picture's symbols mean" {
  var driver = example_driver()
  expect driver.press("").contains("-- clay ·· sand ++ rock ~ wet season = dry season ▼ intake")
}

test "the list of keys takes two rows of 80 columns" {
  var driver = example_driver()
  rows = driver.press(each("", "z")).lines()
  expect rows[22].starts_with("←→ slide") and rows[23].ends_with("u undo r redo q quit")
}

test "a failed save is shown whatever else is on the screen" {
  var driver = example_driver()
  driver.app.save_problem = "the disk is full"
  expect driver.press(each("", "a", "d", "l", "dy\tdy\tdy\tdy")).lines()[1]
    == "NOT SAVED: the disk is full"
  expect driver.style_of("NOT SAVED") == palette.alarm
}
