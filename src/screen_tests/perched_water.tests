// The water and the pipes beside a short well, whose water is far above the boreholes'.
import ../palette
import ../test_helpers/driver { layers_at, top_row, try_pipes, water_at }
import ../test_helpers/keys { add_well, edit_ground, edit_layers, edit_water, go_to }
import ../test_helpers/screen { Phrase, has_remarks, no_red_line, red_line, shows }
import ../test_helpers/villages { layers_at_270, perched_garden }

test "between a pair, the boreholes' water counts where it's deeper, and the layers stay" {
  var driver = perched_garden()
  expect water_at(edit driver, 270) == "17.3 m down, 21.85 m down, 9 × 3 m"
  expect layers_at(edit driver, 270) == layers_at_270
  expect water_at(edit driver, 450) == "20.5 m down, 24.75 m down, 10 × 3 m"
}

test "a tried intake is judged by the deeper water" {
  var driver = perched_garden()
  _ = driver.press(go_to(270))
  expect shows(try_pipes(edit driver, 7), ["Intake, 7 pipes", Phrase.dry.words, red_line])
  expect shows(try_pipes(edit driver, 8), [Phrase.shallow.words, no_red_line])
  expect shows(try_pipes(edit driver, 9), [Phrase.fine.words, no_red_line])
}

test "a short well goes by its own water, and a metre away the boreholes' counts" {
  var driver = perched_garden()
  expect water_at(edit driver, 300) == "5 m down, 6 m down, 3 × 3 m"
  expect shows(driver.press(""), ["Recorded intake 9 m", Phrase.fine.words, no_red_line])
  expect water_at(edit driver, 299) == "17.02 m down, 21.52 m down, 9 × 3 m"
  expect driver.press("").contains("Ground height 1130.01 m")
}

test "in a valley, each season takes whichever level is deeper" {
  var driver = perched_garden()
  _ = driver.press(edit_ground(300, 1115))
  expect water_at(edit driver, 270) == "6.5 m down, 8.35 m down, 4 × 3 m"
  _ = driver.press(edit_ground(300, 1100))
  expect water_at(edit driver, 270) == "6.5 m down, 7.9 m down, 4 × 3 m"
}

test "a blank leaves its own season's level in doubt, and not the other's" {
  var driver = perched_garden()
  _ = driver.press(edit_water(600, "24", ""))
  expect water_at(edit driver, 270) == "17.3 m down, over 17.3 m, unknown"
  expect shows(try_pipes(edit driver, 5), ["Intake, 5 pipes", Phrase.dry.words, red_line])
  expect shows(try_pipes(edit driver, 6), [Phrase.unknown.words, no_red_line])

  _ = driver.press("u" + edit_water(300, "", "6"))
  expect water_at(edit driver, 270) == "unknown, 21.85 m down, 9 × 3 m"
}

test "blanks at a short well don't hide the boreholes' water, if that's below the ground" {
  var driver = perched_garden()
  _ = driver.press(edit_water(300, "", ""))
  expect water_at(edit driver, 300) == "unknown, unknown, unknown"
  expect shows(driver.press(""), ["Recorded intake", Phrase.unknown.words, no_red_line])
  expect water_at(edit driver, 270) == "unknown, over 21.85 m, unknown"
  expect shows(try_pipes(edit driver, 7), ["Intake, 7 pipes", Phrase.dry.words, red_line])
  expect shows(try_pipes(edit driver, 8), [Phrase.unknown.words, no_red_line])

  // The legend has the only mark for the dry season's line.
  expect driver.press("").count(palette.dry_line) == 1

  _ = driver.press(edit_ground(300, 1100))
  expect water_at(edit driver, 270) == "unknown, unknown, unknown"
  expect shows(try_pipes(edit driver, 1), [Phrase.unknown.words, no_red_line])
}

test "blanks at a full well don't hide the neighbors' water" {
  var driver = perched_garden()
  _ = driver.press(edit_water(600, "", ""))
  expect water_at(edit driver, 100) == "unknown, over 18.67 m, unknown"
  expect shows(try_pipes(edit driver, 6), ["Intake, 6 pipes", Phrase.dry.words, red_line])
  expect shows(try_pipes(edit driver, 7), [Phrase.unknown.words, no_red_line])
  expect water_at(edit driver, 450) == "unknown, unknown, unknown"
  expect shows(try_pipes(edit driver, 1), [Phrase.unknown.words, no_red_line])
}

test "with no pair, the water goes by the neighbors alone" {
  var driver = perched_garden()
  _ = driver.press(edit_layers(300, "clay 3, sand 10"))
  expect water_at(edit driver, 270) == "6.5 m down, 7.9 m down, 4 × 3 m"
  _ = driver.press("u{go_to(600)}dy")
  expect driver.app.survey.section.sites[1].well.is_short
  expect water_at(edit driver, 270) == "6.5 m down, 7.9 m down, 4 × 3 m"
}

test "the boreholes' water passes beneath two short wells" {
  var driver = perched_garden()
  _ = driver.press(add_well("Pit", "450", "1128", "clay 2, sand 12, short", "4", "7"))
  expect water_at(edit driver, 360) == "16 m down, 20.4 m down, 8 × 3 m"
}

test "beside a short well that dries up, the boreholes' water deepens the bound, and gives no pipes" {
  var driver = perched_garden()
  _ = driver.press(edit_water(300, "5", "dry"))
  expect water_at(edit driver, 270) == "17.3 m down, over 21.85 m, unknown"
  expect shows(try_pipes(edit driver, 7), [Phrase.dry.words, "WATER: trial well, Garden"])
  expect shows(try_pipes(edit driver, 8), [Phrase.unknown.words, "WATER: Garden"])
}

test "a full well that dries up leaves only a bound, even in a gap that isn't beside it" {
  var driver = perched_garden()
  _ = driver.press(edit_water(600, "24", "dry"))
  expect water_at(edit driver, 270) == "17.3 m down, over 32.65 m, unknown"

  // The neighbors' figure is now the deeper, but the boreholes' water could still be below it.
  _ = driver.press(edit_ground(300, 1100))
  expect water_at(edit driver, 270) == "6.5 m down, over 7.9 m, unknown"
}

test "blanks at a full well don't hide the bound beside a short well that dries up" {
  var driver = perched_garden()
  _ = driver.press(edit_water(300, "5", "dry") + edit_water(600, "", ""))
  expect water_at(edit driver, 100) == "unknown, over 20 m, unknown"
  expect has_remarks(try_pipes(edit driver, 6), [:dry])
  expect top_row(edit driver, "") == "! 2 INTAKES ABOVE DRY SEASON WATER: trial well, Garden"
  expect has_remarks(try_pipes(edit driver, 7), [:unknown])
  expect top_row(edit driver, "") == "! 1 INTAKE ABOVE DRY SEASON WATER: Garden"
}
