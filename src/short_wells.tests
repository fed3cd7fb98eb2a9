// A short well between two boreholes, as the mechanic types it in and reads the screen.
import ./palette
import ./test_helpers/driver { Driver, layers_at, try_pipes, water_at }
import ./test_helpers/keys {
  add_well, down, edit_ground, edit_layers, edit_water, erase, escape, finish, go_to, toggle, up,
}
import ./test_helpers/screen { Phrase, no_red_line, red_line, shows }
import ./test_helpers/villages {
  garden_and_post, linked_garden, perched_garden, school_and_garden, unlinked_garden,
}

const at_150 = "clay 4.5, sand 13.5, clay 22.75, sand 32, rock 46.5"
const at_270 = "clay 3.3, sand 12.3, clay 21.75, sand 31.2, rock 45.3"

const at_270_with_no_pair =
  "clay 3.3, sand 10.5, clay 11.4 thins ▸, sand 12.3 thins ▸, rock 13.8 thins ▸"

test "deep layers pass beneath a short well that has no links" {
  var driver = unlinked_garden()
  expect layers_at(edit driver, 150)
    == "clay 1.5 ◂ thins, sand 5 ◂ thins, sand 13.5, clay 22.75, sand 32, rock 46.5"
}

test "once the short well is linked, nothing thins, and the cautions go by both parts" {
  var driver = linked_garden()
  expect layers_at(edit driver, 150) == at_150
  expect layers_at(edit driver, 450) == "clay 5.5, sand 15.5, clay 25.25, sand 35, rock 48.5"
  expect layers_at(edit driver, 270) == at_270
  screen = driver.press("++")
  expect shows(screen, ["Unknown below 45.3 m", "Dry season water 8.2 m down", "needed 4 × 3 m"])
  expect shows(screen, ["Intake, 6 pipes", Phrase.fine.words]) and not screen.contains("?")
}

fn with_rock_in_garden() -> Driver {
  var driver = linked_garden()
  expect driver.press(edit_layers(300, "clay 3, rock 10, short")).contains("That removed 2 links")
  _ = driver.press(school_and_garden() + toggle(5, 2) + escape)
  _ = driver.press(garden_and_post() + toggle(2, 5) + escape)
  driver
}

test "rock that's linked to a short well reaches up to it, and the layers above it thin" {
  var driver = with_rock_in_garden()
  expect layers_at(edit driver, 150)
    == "clay 4.5, sand 9 thins ▸, clay 13.5 thins ▸, sand 18 thins ▸, rock 46.5"
}

test "a well that's full, or isn't between a pair, pulls the deep layers up as it always did" {
  var driver = linked_garden()
  _ = driver.press(each(edit_layers(300, "clay 3, sand 10"), "{go_to(600)}dy"))
  expect layers_at(edit driver, 270) == at_270_with_no_pair
  expect layers_at(edit driver, 300) == "clay 3, sand 10"
  _ = driver.press("u")
  expect layers_at(edit driver, 270) == at_270
}

test "a pair keeps its links when the short well is deleted" {
  var driver = linked_garden()
  _ = driver.press("{go_to(300)}dy")
  expect driver.app.survey.section.link_count() == 5
  expect layers_at(edit driver, 300) == "clay 7, sand 17, clay 26.5, sand 36, rock 50"
}

fn with_pit() -> Driver {
  var driver = linked_garden()
  expect driver.press(add_well("Pit", "450", "1128", "clay 2, sand 12, short"))
    .contains("That removed 2 links")
  _ = driver.press("{go_to(300)}l  \t  {escape}")
  driver
}

test "deep layers pass beneath two short wells" {
  var driver = with_pit()
  expect layers_at(edit driver, 360) == "clay 2.6, sand 11, clay 20.6, sand 30.2, rock 44"
}

test "a short well that dries up is flagged, and bounds the water beside it" {
  var driver = linked_garden()
  expect driver.press("{go_to(300)}e{up}{up}{erase}dry{finish}")
    .starts_with("! 1 INTAKE ABOVE DRY SEASON WATER: Garden")
  expect layers_at(edit driver, 150) == at_150
  expect shows(driver.press(""), ["Dry season water over 10 m", "Pipes needed unknown"])
}

test "a pair's own wells show just their records, and nothing is predicted beyond them" {
  var driver = linked_garden()
  expect layers_at(edit driver, 0) == "clay 6, sand 15, clay 24, sand 33, rock 48"
  expect layers_at(edit driver, 600) == "clay 8, sand 19, clay 29, sand 39, rock 52"
  expect layers_at(edit driver, each(-1, 601)) == ""
  expect driver.press("").contains("Nothing is predicted")
}

const at_garden =
  "clay 3, sand 10, sand 12 expected, clay 21.5 expected, sand 31 expected, rock 45 expected"

test "a short well's record is followed by what's expected, and its cautions go by the hole" {
  var driver = linked_garden()
  expect layers_at(edit driver, 300) == at_garden
  screen = driver.press("")
  expect shows(screen, ["Recorded at 300 m", "Unknown below 45 m", "Pipes needed 4 × 3 m"])
  expect shows(screen, [Phrase.too_long.words, Phrase.too_deep.words])
  expect not screen.contains(Phrase.fine.words)
}

test "only what lies beneath a short well's hole is expected there" {
  var driver = with_rock_in_garden()
  expect layers_at(edit driver, 300) == "clay 3, rock 10, rock 45 expected"
  driver = with_pit()
  expect layers_at(edit driver, 450)
    == "clay 2, sand 12, clay 19.25 expected, sand 29 expected, rock 42.5 expected"
}

test "the picture shows where the hole ends, and an expected layer can be zoomed in on" {
  var driver = linked_garden()
  expect shows(driver.press(go_to(300)), ["┸", "░░░", "░ expected", "≡ thin layer"])

  // The fourth row is the clay from 12 m to 21.5 m, so 2.5 m to 31 m fill the picture.
  screen = driver.press("{down.repeat(3)}z")
  expect driver.app.layer == 3 and shows(screen, ["1120‾", "1100‾", "┸"])
  expect not screen.contains("1140‾") and not screen.contains("1080‾")
}

test "an intake below a short well's hole doesn't make the hole look deeper" {
  var driver = linked_garden()
  _ = driver.press("{go_to(300)}e{up}{erase}15\r")
  intakes = driver.frame().runs().flat_map(row => row).filter(run => run.text == "▼")
  expect intakes.size == 3
  expect intakes.count(run => run.style.background == palette.pale_shade(:clay, none)) == 1
}

test "where neither part is a centimetre thick, nothing is known" {
  var driver = Driver.new()
  _ = driver.press(
    add_well("A", "0", "100", "rock 0.01")
      + add_well("B", "1000", "0", "clay 0.01, short")
      + add_well("C", "2000", "100", "rock 0.01")
  )
  expect layers_at(edit driver, 100) == ""
  expect driver.press("{down}z").contains("Unknown below 0 m")
}

test "between a pair, the boreholes' water counts where it's deeper, and the layers stay" {
  var driver = perched_garden()
  expect water_at(edit driver, 270) == "17.3 m down, 21.85 m down, 9 × 3 m"
  expect layers_at(edit driver, 270) == at_270
  expect water_at(edit driver, 450) == "20.5 m down, 24.75 m down, 10 × 3 m"
}

test "a tried intake is judged by the deeper water" {
  var driver = perched_garden()
  _ = driver.press(go_to(270))
  expect shows(try_pipes(edit driver, 7), ["Intake, 7 pipes", Phrase.dry.words, red_line])
  expect shows(try_pipes(edit driver, 8), [Phrase.shallow.words, no_red_line])
  expect shows(try_pipes(edit driver, 9), [Phrase.fine.words, no_red_line])
}

test "a short well goes by its own water, and a metre away the boreholes' counts" {
  var driver = perched_garden()
  expect water_at(edit driver, 300) == "5 m down, 6 m down, 3 × 3 m"
  expect shows(driver.press(""), ["Recorded intake 9 m", Phrase.fine.words, no_red_line])
  expect water_at(edit driver, 299) == "17.02 m down, 21.52 m down, 9 × 3 m"
  expect driver.press("").contains("Ground height 1130.01 m")
}

test "in a valley, each season takes whichever level is deeper" {
  var driver = perched_garden()
  _ = driver.press(edit_ground(300, 1115))
  expect water_at(edit driver, 270) == "6.5 m down, 8.35 m down, 4 × 3 m"
  _ = driver.press(edit_ground(300, 1100))
  expect water_at(edit driver, 270) == "6.5 m down, 7.9 m down, 4 × 3 m"
}

test "a blank leaves its own season's level in doubt, and not the other's" {
  var driver = perched_garden()
  _ = driver.press(edit_water(600, "24", ""))
  expect water_at(edit driver, 270) == "17.3 m down, over 17.3 m, unknown"
  expect shows(try_pipes(edit driver, 5), ["Intake, 5 pipes", Phrase.dry.words, red_line])
  expect shows(try_pipes(edit driver, 6), [Phrase.unknown.words, no_red_line])

  _ = driver.press("u" + edit_water(300, "", "6"))
  expect water_at(edit driver, 270) == "unknown, 21.85 m down, 9 × 3 m"
}

test "blanks at a short well don't hide the boreholes' water, if that's below the ground" {
  var driver = perched_garden()
  _ = driver.press(edit_water(300, "", ""))
  expect water_at(edit driver, 300) == "unknown, unknown, unknown"
  expect shows(driver.press(""), ["Recorded intake", Phrase.unknown.words, no_red_line])
  expect water_at(edit driver, 270) == "unknown, over 21.85 m, unknown"
  expect shows(try_pipes(edit driver, 7), ["Intake, 7 pipes", Phrase.dry.words, red_line])
  expect shows(try_pipes(edit driver, 8), [Phrase.unknown.words, no_red_line])

  // The legend has the only mark for the dry season's line.
  expect driver.press("").count(palette.dry_line) == 1

  _ = driver.press(edit_ground(300, 1100))
  expect water_at(edit driver, 270) == "unknown, unknown, unknown"
  expect shows(try_pipes(edit driver, 1), [Phrase.unknown.words, no_red_line])
}

test "blanks at a full well don't hide the neighbors' water" {
  var driver = perched_garden()
  _ = driver.press(edit_water(600, "", ""))
  expect water_at(edit driver, 100) == "unknown, over 18.67 m, unknown"
  expect shows(try_pipes(edit driver, 6), ["Intake, 6 pipes", Phrase.dry.words, red_line])
  expect shows(try_pipes(edit driver, 7), [Phrase.unknown.words, no_red_line])
  expect water_at(edit driver, 450) == "unknown, unknown, unknown"
  expect shows(try_pipes(edit driver, 1), [Phrase.unknown.words, no_red_line])
}

test "with no pair, the water goes by the neighbors alone" {
  var driver = perched_garden()
  _ = driver.press(edit_layers(300, "clay 3, sand 10"))
  expect water_at(edit driver, 270) == "6.5 m down, 7.9 m down, 4 × 3 m"
  _ = driver.press("u{go_to(600)}dy")
  expect driver.app.survey.section.sites[1].well.is_short
  expect water_at(edit driver, 270) == "6.5 m down, 7.9 m down, 4 × 3 m"
}

test "the boreholes' water passes beneath two short wells" {
  var driver = perched_garden()
  _ = driver.press(add_well("Pit", "450", "1128", "clay 2, sand 12, short", "4", "7"))
  expect water_at(edit driver, 360) == "16 m down, 20.4 m down, 8 × 3 m"
}

test "beside a short well that dries up, the boreholes' water deepens the bound, and gives no pipes" {
  var driver = perched_garden()
  _ = driver.press(edit_water(300, "5", "dry"))
  expect water_at(edit driver, 270) == "17.3 m down, over 21.85 m, unknown"
  expect shows(try_pipes(edit driver, 7), [Phrase.dry.words, "WATER: trial well, Garden"])
  expect shows(try_pipes(edit driver, 8), [Phrase.unknown.words, "WATER: Garden"])
}

test "a full well that dries up leaves only a bound, even in a gap that isn't beside it" {
  var driver = perched_garden()
  _ = driver.press(edit_water(600, "24", "dry"))
  expect water_at(edit driver, 270) == "17.3 m down, over 32.65 m, unknown"

  // The neighbors' figure is now the deeper, but the boreholes' water could still be below it.
  _ = driver.press(edit_ground(300, 1100))
  expect water_at(edit driver, 270) == "6.5 m down, over 7.9 m, unknown"
}

test "with 16 colors, expected sand and every texture show, and a flag stands out from the clay" {
  var driver = perched_garden()
  _ = driver.press(edit_layers(300, "clay 3, sand 5, short") + "e{down.repeat(4)}")
  _ = driver.press("{erase}4\r{erase}4.5\r{erase}4.8\r{go_to(270)}")
  expect try_pipes(edit driver, 6).starts_with(red_line)

  cells = driver.cells(:ansi16)
  ground = cells.filter(cell => cell.glyph is '░' | '-' | '·' | '+' and cell.style.color != :usual)
  expect "░-·+".char_list().all(glyph => ground.any(cell => cell.glyph == glyph))
  expect ground.count(cell => cell.style.color == cell.style.background) == 0

  // The top row is the red line, and the picture is left of the panel.
  flags = cells.chunks(80).list()[1..].flat_map(row => row[..48].filter(cell => cell.glyph == '!'))
  expect flags.size == 1
  expect ground.all(cell => cell.style.background != flags[0].style.background)
}
