// The panel's figures, and its rows of layers.
import ../length { metres }
import ../link { Link }
import ../survey { Survey }
import ../test_helpers/driver { Driver }
import ../test_helpers/keys { back_tab, left, right }
import ../test_helpers/samples { Sketch, build, found_at, neighbors, pumps, trial_along }
import ../test_helpers/screen { shows }
import ../test_helpers/villages { example_driver }
import ../well { Water }

test "a real well shows its record" {
  var driver = example_driver()
  screen = driver.press("\t\t\t{back_tab}")
  expect shows(screen, ["Ford", "Recorded at 300 m", "Ground height 102 m", "Recorded intake 18 m"])
  expect shows(screen, ["clay 0–2.5 m", "clay 9–14.25 m", "rock 22–27 m", "Unknown below 27 m"])
}

test "the trial well shows expected depths and pipes" {
  var driver = example_driver()
  screen = driver.press("{right.repeat(8)}{left}.,")
  expect shows(screen, ["Expected at 70 m", "clay 0–7 m", "sand 7–19.25 m", "rock 19.25–34.5 m"])
  expect shows(screen, [
    "Wet season water 8.25 m",
    "Dry season water 14.75 m",
    "Pipes needed 6 × 3 m",
  ])
}

test "nothing is predicted beyond the outermost wells" {
  var driver = example_driver()
  screen = driver.press(each(left, "\t\t\t{right}"))
  expect screen.contains("Nothing is predicted") and not screen.contains("Pipes needed")
}

test "the pipes needed don't change with the pipes being tried" {
  var driver = example_driver()
  expect shows(driver.press("g70\r---"), ["Pipes needed 6 × 3 m", "Intake, 3 pipes 9 m down"])
}

test "with no water levels, the panel makes up neither a level nor a number of pipes" {
  var driver = Driver.new(Survey { section: pumps(Water {}, [none, none]) })
  screen = driver.press(each("", "g50\r"))
  expect shows(screen, [
    "Wet season water unknown",
    "Dry season water unknown",
    "Pipes needed unknown",
  ])
}

test "the panel lists every layer of any real well as its notes do" (sketch: Sketch) {
  well = sketch.well()
  var driver = Driver.new(Survey { section: build([sketch]) }, (32, 50))
  screen = driver.press("")
  var top = 0
  for layer in well.layers {
    expect screen.contains(" {layer.material.name} {metres(top)}–{metres(layer.bottom)} m")
    top = layer.bottom
  }

  expect shows(screen, ["Ground height {metres(well.ground)} m", "Unknown below {metres(top)} m"])
}

test "a deep layer's row still shows its links, and which way it thins" {
  deep = "clay 112.25, sand 118.75, clay 120.25, sand 130"
  var driver = Driver.new(Survey { section: neighbors(deep, deep, [(0, 0), (1, 1), (1, 3)]) })
  expect driver.press("l").contains("↔ 2,4")

  driver = Driver.new(Survey { section: neighbors(deep, "clay 112.25", [(0, 0)]) })
  expect driver.press("g1\r").count("thins ▸") == 3
}

// Leaves out spaces and the panel's sides, so that it doesn't matter where a row wraps.
fn run_together(text: Str) -> Text { text.replace("│", "").words().list().join("") }

test "nothing is cut from any layer's row in either panel" (sketches: List<Sketch>, tenths: u8) {
  section = build(sketches.first_items(2))
  [first, second] = section.sites else return

  // The screen is too narrow for a picture, and tall enough that no list scrolls.
  var driver = Driver.new(Survey { section }, (32, 90))
  driver.app.trial = trial_along(section, tenths, none) else return
  found = found_at(section, driver.app.trial.position)
  browsing = run_together(driver.press(""))
  for stratum in found.strata {
    note = match stratum.taper {
      none => ""
      some(:to_left) => "◂thins"
      some(:to_right) => "thins▸"
    }

    expect browsing.contains("{metres(stratum.top)}–{metres(stratum.bottom)}m{note}")
  }

  linking = run_together(driver.press("l"))
  mirrored = first.links.map(link => Link { left: link.right, right: link.left })
  for (layers, links) in [(first.well.layers, first.links), (second.well.layers, mirrored)] {
    for at, layer in layers {
      others = links.filter(link => link.left == at).map(link => link.right + 1).sorted()
      note = if others.is_empty() { "" } else { "↔{others.map(other => "{other}").join(",")}" }
      expect linking.contains("–{metres(layer.bottom)}m{note}")
    }
  }
}
