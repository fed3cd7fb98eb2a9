// The layers beside a short well and beneath it.
import ../palette
import ../test_helpers/driver { Driver, layers_at }
import ../test_helpers/keys {
  add_well, down, edit_layers, erase, escape, finish, go_to, toggle, up,
}
import ../test_helpers/screen { Phrase, shows }
import ../test_helpers/villages {
  garden_and_post, layers_at_270, linked_garden, school_and_garden, unlinked_garden,
}

const at_150 = "clay 4.5, sand 13.5, clay 22.75, sand 32, rock 46.5"

const at_270_with_no_pair =
  "clay 3.3, sand 10.5, clay 11.4 thins ▸, sand 12.3 thins ▸, rock 13.8 thins ▸"

test "deep layers pass beneath a short well that has no links" {
  var driver = unlinked_garden()
  expect layers_at(edit driver, 150)
    == "clay 1.5 ◂ thins, sand 5 ◂ thins, sand 13.5, clay 22.75, sand 32, rock 46.5"
}

test "once the short well is linked, nothing thins, and the cautions go by both parts" {
  var driver = linked_garden()
  expect layers_at(edit driver, 150) == at_150
  expect layers_at(edit driver, 450) == "clay 5.5, sand 15.5, clay 25.25, sand 35, rock 48.5"
  expect layers_at(edit driver, 270) == layers_at_270
  screen = driver.press("++")
  expect shows(screen, ["Unknown below 45.3 m", "Dry season water 8.2 m down", "needed 4 × 3 m"])
  expect shows(screen, ["Intake, 6 pipes", Phrase.fine.words]) and not screen.contains("?")
}

fn with_rock_in_garden() -> Driver {
  var driver = linked_garden()
  expect driver.press(edit_layers(300, "clay 3, rock 10, short")).contains("That removed 2 links")
  _ = driver.press(school_and_garden() + toggle(5, 2) + escape)
  _ = driver.press(garden_and_post() + toggle(2, 5) + escape)
  driver
}

test "rock that's linked to a short well reaches up to it, and the layers above it thin" {
  var driver = with_rock_in_garden()
  expect layers_at(edit driver, 150)
    == "clay 4.5, sand 9 thins ▸, clay 13.5 thins ▸, sand 18 thins ▸, rock 46.5"
}

test "a well that's full, or isn't between a pair, pulls the deep layers up as it always did" {
  var driver = linked_garden()
  _ = driver.press(each(edit_layers(300, "clay 3, sand 10"), "{go_to(600)}dy"))
  expect layers_at(edit driver, 270) == at_270_with_no_pair
  expect layers_at(edit driver, 300) == "clay 3, sand 10"
  _ = driver.press("u")
  expect layers_at(edit driver, 270) == layers_at_270
}

test "a pair keeps its links when the short well is deleted" {
  var driver = linked_garden()
  _ = driver.press("{go_to(300)}dy")
  expect driver.app.survey.section.link_count() == 5
  expect layers_at(edit driver, 300) == "clay 7, sand 17, clay 26.5, sand 36, rock 50"
}

fn with_pit() -> Driver {
  var driver = linked_garden()
  expect driver.press(add_well("Pit", "450", "1128", "clay 2, sand 12, short"))
    .contains("That removed 2 links")
  _ = driver.press("{go_to(300)}l  \t  {escape}")
  driver
}

test "deep layers pass beneath two short wells" {
  var driver = with_pit()
  expect layers_at(edit driver, 360) == "clay 2.6, sand 11, clay 20.6, sand 30.2, rock 44"
}

test "a short well that dries up is flagged, and bounds the water beside it" {
  var driver = linked_garden()
  expect driver.press("{go_to(300)}e{up}{up}{erase}dry{finish}")
    .starts_with("! 1 INTAKE ABOVE DRY SEASON WATER: Garden")
  expect layers_at(edit driver, 150) == at_150
  expect shows(driver.press(""), ["Dry season water over 10 m", "Pipes needed unknown"])
}

test "a pair's own wells show just their records, and nothing is predicted beyond them" {
  var driver = linked_garden()
  expect layers_at(edit driver, 0) == "clay 6, sand 15, clay 24, sand 33, rock 48"
  expect layers_at(edit driver, 600) == "clay 8, sand 19, clay 29, sand 39, rock 52"
  expect layers_at(edit driver, each(-1, 601)) == ""
  expect driver.press("").contains("Nothing is predicted")
}

const at_garden =
  "clay 3, sand 10, sand 12 expected, clay 21.5 expected, sand 31 expected, rock 45 expected"

test "a short well's record is followed by what's expected, and its cautions go by the hole" {
  var driver = linked_garden()
  expect layers_at(edit driver, 300) == at_garden
  screen = driver.press("")
  expect shows(screen, ["Recorded at 300 m", "Unknown below 45 m", "Pipes needed 4 × 3 m"])
  expect shows(screen, [Phrase.too_long.words, Phrase.too_deep.words])
  expect not screen.contains(Phrase.fine.words)
}

test "only what lies beneath a short well's hole is expected there" {
  var driver = with_rock_in_garden()
  expect layers_at(edit driver, 300) == "clay 3, rock 10, rock 45 expected"
  driver = with_pit()
  expect layers_at(edit driver, 450)
    == "clay 2, sand 12, clay 19.25 expected, sand 29 expected, rock 42.5 expected"
}

test "the picture shows where the hole ends, and an expected layer can be zoomed in on" {
  var driver = linked_garden()
  expect shows(driver.press(go_to(300)), ["┸", "░░░", "░ expected", "≡ thin layer"])

  // The fourth row is the clay from 12 m to 21.5 m, so 2.5 m to 31 m fill the picture.
  screen = driver.press("{down.repeat(3)}z")
  expect driver.app.layer == 3 and shows(screen, ["1120‾", "1100‾", "┸"])
  expect not screen.contains("1140‾") and not screen.contains("1080‾")
}

test "an intake below a short well's hole doesn't make the hole look deeper" {
  var driver = linked_garden()
  _ = driver.press("{go_to(300)}e{up}{erase}15\r")
  intakes = driver.frame().runs().flat_map(row => row).filter(run => run.text == "▼")
  expect intakes.size == 3
  expect intakes.count(run => run.style.background == palette.pale_shade(:clay, none)) == 1
}

test "where neither part is a centimetre thick, nothing is known" {
  var driver = Driver.new()
  _ = driver.press(
    add_well("A", "0", "100", "rock 0.01")
      + add_well("B", "1000", "0", "clay 0.01, short")
      + add_well("C", "2000", "100", "rock 0.01")
  )
  expect layers_at(edit driver, 100) == ""
  expect driver.press("{down}z").contains("Unknown below 0 m")
}
