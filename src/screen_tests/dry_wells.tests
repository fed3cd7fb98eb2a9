// A well that dries up, and the gaps beside it. perched_water.tests has those that are in a pair.
import ../length { metres }
import ../palette
import ../survey { Trial }
import ../test_helpers/driver { Driver, top_row }
import ../test_helpers/keys { add_well, down, erase, finish, up }
import ../test_helpers/samples { Thickness }
import ../test_helpers/screen { Phrase, shows }
import ../test_helpers/villages { add_deep, add_pond }

test "a well that dries up has its pump flagged, and gets no number of pipes" {
  var driver = Driver.new()
  screen = driver.press(add_pond(intake: each("12", "15")))
  expect screen.starts_with("! 1 INTAKE ABOVE DRY SEASON WATER: Pond\n")
  expect shows(screen, ["Dry season water dries up", "Pipes needed unknown", Phrase.dry.words])
  expect count_flags(edit driver) == 1
  expect shows(driver.press("e"), ["Dry season water dry ", "dry if it dries up"])
}

test "a well can't dry up if its wet season level is below its last layer" {
  var driver = Driver.new()
  _ = driver.press(add_pond())
  pond = copy driver.app.survey
  expect shows(driver.press("e{down.repeat(4)}{erase}12.01{finish}"), [
    "Edit Pond",
    "can't have its wet season water below its last layer",
  ])
  expect shows(driver.press("{up}{erase}dry{finish}"), ["Edit Pond", "Wet season water needs a"])
  expect driver.app.survey == pond
  expect shows(driver.press("{erase}12{finish}"), ["Wet season water 12 m down", "dries up"])
}

test "beside a well that dries up, the panel gives the water's least depth" {
  var driver = Driver.new()
  var screen = driver.press(add_pond() + add_deep())
  expect shows(screen, ["Pipes needed 9 × 3 m", Phrase.fine.words])
  expect shows(driver.press("g100\r"), [
    "Wet season water 7 m down",
    "Dry season water over 17 m",
    "Pipes needed unknown",
  ])

  screen = driver.press("+++++")
  expect screen.starts_with("! 2 INTAKES ABOVE DRY SEASON WATER: trial well, Pond\n")
  expect shows(screen, ["Intake, 5 pipes", Phrase.dry.words])
  expect shows(driver.press("+"), ["! 1 INTAKE", "Intake, 6 pipes", Phrase.unknown.words])
  expect shows(driver.press("g120\r"), ["over 18 m", "! 2 INTAKES", Phrase.dry.words])
  expect shows(driver.press("+"), ["! 1 INTAKE", "Intake, 7 pipes", Phrase.unknown.words])
}

test "the least depth runs to the other well's bottom if it dries up, and is unknown if it's blank" {
  var driver = Driver.new()
  _ = driver.press(add_pond() + add_deep())
  expect driver.press("e{up}{up}{erase}dry{finish}g100\r").contains("Dry season water over 26 m")
  expect driver.press("\te{up}{up}{erase}{finish}g100\r").contains("Dry season water unknown")
  expect shows(driver.press("++"), ["! 2 INTAKES", "Intake, 2 pipes", Phrase.dry.words])
  expect shows(driver.press("+"), ["! 1 INTAKE", "Intake, 3 pipes", Phrase.unknown.words])
}

type DryAnswer = blank | dry | level(u16)

// A well of one layer, as it's typed in. It has no wet season level.
data Typed { depth: Thickness, dry: DryAnswer, intake: u16? }

fn Typed.keys(self, name: Str, position: Str) -> Text {
  dry = match @dry {
    :blank => ""
    :dry => "dry"
    :level(depth) => metres(depth)
  }

  intake = @intake.map(depth => metres(depth)) else ""
  add_well(name, position, "100", "sand {metres(@depth)}", "", dry, intake)
}

// The intakes that are flagged in the picture, which is below the top row and left of the panel.
fn count_flags(edit driver: Driver) -> Int {
  runs = driver.frame().runs()[1..].flat_map(row => row)
  runs.count(run => run.text == "!" and run.style == palette.alarm)
}

test "at any well that dries up, every intake is flagged and no pipes are suggested" (
  depth: Thickness,
  intake: u16?,
  other: Typed,
  is_left: Bool,
  pipes: u8?,
) {
  var driver = Driver.new()
  _ = driver.press(other.keys("Other", if is_left { "-100" } else { "100" }))
  others_flags = count_flags(edit driver)
  _ = driver.press(Typed { depth, dry: :dry, intake }.keys("Pond", "0"))
  driver.app.trial.pipes = pipes.map(count => Size(count) + 1)
  screen = driver.press("")
  expect shows(screen, ["Dry season water dries up", "Pipes needed unknown"])

  intakes = [intake is not none, pipes is not none][..].count(is_there => is_there)
  expect screen.count(Phrase.dry.words) == intakes
  expect top_row(edit driver, "").contains("Pond") == (intake is not none)
  expect top_row(edit driver, "").contains("trial well") == (pipes is not none)

  // Two intakes in one well may share a cell.
  expect min(intakes, 1) <= count_flags(edit driver) - others_flags <= intakes
}

test "beside any well that dries up, no pipes are suggested or called enough" (
  depth: Thickness,
  other: Typed,
  is_left: Bool,
  distance: Thickness,
  pipes: u8?,
) {
  var driver = Driver.new()
  _ = driver.press(other.keys("Other", if is_left { "-50.01" } else { "50.01" }))
  _ = driver.press(Typed { depth, dry: :dry, intake: none }.keys("Pond", "0"))
  driver.app.trial = Trial {
    position: if is_left { -distance } else { distance },
    pipes: pipes.map(count => Size(count) + 1),
  }

  screen = driver.press("")
  expect shows(screen, ["Trial well", "Pipes needed unknown"])
  expect not screen.lower_ascii().contains("under water")
}
