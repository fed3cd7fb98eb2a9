// The red line at the top of the screen, which names the pumps that run dry.
import ../app { App }
import ../forecast
import ../levels { Levels }
import ../palette
import ../survey { Survey }
import ../test_helpers/driver { Driver, top_row }
import ../test_helpers/keys { back_tab, down, erase, escape, finish, left, right, up }
import ../test_helpers/samples { Sketch, build, example_survey, pumps, trial_along }
import ../test_helpers/screen { Phrase }
import ../test_helpers/villages { example_driver }
import ../well { Water }

test "a trial pump is flagged as soon as it's too short" {
  var driver = example_driver()
  expect driver.press("{right.repeat(7)}-").contains(Phrase.shallow.words)
  expect driver.press("-").starts_with("! 2 INTAKES ABOVE DRY SEASON WATER: trial well, School")

  // The same four pipes are enough near the ford, where the water is shallower.
  expect driver.press("\t\t{left}").starts_with("! 1 INTAKE ABOVE DRY SEASON WATER: School")
  expect driver.press("+".repeat(6)).contains(Phrase.too_deep.words)
  expect driver.press("n").contains("Intake, 4 pipes 12 m down")
}

test "a correction is flagged or cleared at once, and Esc and y discard one" {
  var driver = example_driver()
  expect driver.press("e{up}{erase}21").starts_with("! 1 INTAKE")
  expect driver.press(escape).starts_with("! 1 INTAKE")
  expect driver.press("y").starts_with("! 1 INTAKE")
  expect not driver.press("e{up}{erase}21\r").contains("ABOVE")
  expect driver.press("e{down.repeat(5)}{erase}21.01{finish}").starts_with("! 1 INTAKE")
}

test "the red line counts and names every pump that runs dry, whatever else is on the screen" {
  section = pumps(Water { dry: 1200 }, [1199, 1200, none, 0, 900])
  var driver = Driver.new(Survey { section })
  expect top_row(edit driver, "") == "! 3 INTAKES ABOVE DRY SEASON WATER: W0, W300, W400"
  expect top_row(edit driver, "--{each("", "a", "e", "e7{escape}", "d", "l", "g", "p", "z")}")
    == "! 4 INTAKES ABOVE DRY SEASON WATER: trial well, W0, W300, W400"
  expect driver.style_of("4 INTAKES") == palette.alarm
}

// Works these out from the recorded numbers, and not through the code that raises the flag.
fn dry_pumps(app: App) -> List<Text> {
  var names = List<Text>()
  if app.trial.pipes is some(pipes)
      and forecast.at(app.survey.section, app.trial.position) is some(found)
      and runs_dry(pipes * app.survey.pipework.pipe_length, found.water) {
    names.push("trial well")
  }

  for site in app.survey.section.sites {
    if site.well.intake is some(intake) and runs_dry(intake, site.well.water.levels()) {
      names.push(site.well.name)
    }
  }

  names
}

fn runs_dry(intake: Int, water: Levels) -> Bool {
  match water.dry {
    :unknown => intake < (water.wet else 0)
    :dries_up => true
    :over(least) => intake <= least
    :at(level) => intake < level
  }
}

test "the red line names the pumps that run dry in any section" (
  sketches: List<Sketch>,
  tenths: u8,
  pipes: u8?,
) {
  section = build(sketches)
  var driver = Driver.new(Survey { section }, (200, 8))
  driver.app.trial = trial_along(section, tenths, pipes) else return
  names = dry_pumps(driver.app)
  (heading, listed) = top_row(edit driver, "").cut(':')
  expect listed == if names.is_empty() { none } else { " {names.join(", ")}" }
  expect heading.starts_with("! {names.size} INTAKE") == not names.is_empty()
}

const some_keys: List<Text> = [
  left,
  right,
  up,
  down,
  back_tab,
  escape,
  finish,
  "\t",
  "\r",
  " ",
  "a",
  "e",
  "d",
  "y",
  "l",
  "u",
  "r",
  "x",
  "z",
  "+",
  "-",
  "n",
  "p",
  "g",
  "7",
  ".",
  "aNew\r{erase}60\r90\rsand 2, clay 3\r1\r2\r1.99\r",
  "e{down.repeat(3)}{erase}rock 1{finish}",
  "e{down.repeat(3)}, short{finish}",
]

test "whatever is pressed, on any screen, a dry intake is flagged" (
  choices: List<u8>,
  columns: u8,
  rows: u8,
) {
  var driver = Driver.new(example_survey(), (3 + Int(columns) % 90, 1 + Int(rows) % 30))
  for choice in choices.first_items(40) {
    screen = driver.press(some_keys[Int(choice) % some_keys.size])
    if driver.session.has_quit() { return }
    expect screen.starts_with("!") == not dry_pumps(driver.app).is_empty()
  }
}
