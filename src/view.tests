import ./driver { Driver, back_tab, left, right }
import ./example
import ./survey { Survey }

fn village() -> Driver { Driver.new(Survey { section: example.village() }) }

fn shows(screen: Str, texts: [Str]) -> Bool { texts.all(text => screen.contains(text)) }

test "an empty survey offers the example" {
  var driver = Driver.new()
  expect driver.press("").contains("no wells yet")
  expect driver.press("x").contains("Trial well")
  _ = driver.press("q")
  expect driver.session.has_quit()
}

test "a real well shows its record" {
  var driver = village()
  screen = driver.press("\t\t\t{back_tab}")
  expect shows(screen, ["Ford", "Recorded at 300 m", "Ground height 102 m", "Recorded intake 18 m"])
  expect shows(screen, ["clay 0–2.5 m", "clay 9–14.25 m", "rock 22–27 m", "Unknown below 27 m"])
}

test "the trial well shows expected depths and pipes" {
  var driver = village()
  screen = driver.press("{right.repeat(8)}{left}.,")
  expect shows(screen, ["Expected at 70 m", "clay 0–7 m", "sand 7–19.25 m", "rock 19.25–34.5 m"])
  expect shows(screen, [
    "Wet season water 8.25 m",
    "Dry season water 14.75 m",
    "Pipes needed 6 × 3 m",
  ])
}

test "nothing is predicted beyond the outermost wells" {
  var driver = village()
  screen = driver.press(each(left, "\t\t\t{right}"))
  expect screen.contains("Nothing is predicted") and not screen.contains("Pipes needed")
}

test "a trial pump is flagged as soon as it's too short" {
  var driver = village()
  expect driver.press("{right.repeat(7)}-").contains("Less than 3 m under water")
  expect driver.press("-").starts_with("! 2 INTAKES ABOVE DRY SEASON WATER: trial well, School")

  // The same four pipes are enough near the ford, where the water is shallower.
  expect driver.press("\t\t{left}").starts_with("! 1 INTAKE ABOVE DRY SEASON WATER: School")
  expect driver.press("+".repeat(6)).contains("Below the known layers")
  expect driver.press("n").contains("Intake, 4 pipes 12 m down")
}
