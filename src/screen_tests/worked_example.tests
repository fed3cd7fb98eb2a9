// If this has to change, README.md does too.
import ../test_helpers/driver { Driver }
import ../test_helpers/keys { escape }
import ../test_helpers/screen { Phrase, panel_rows, shows }

test "the worked example in README.md runs as shown" {
  var driver = Driver.new()
  _ = driver.press("aSchool\r0\r112\rclay 6, sand 15, rock 40\r9\r14\r18\r")
  _ = driver.press("aMarket\r200\r108\rclay 4, sand 19, rock 36\r7\r12\r\r")
  expect driver.press("l   ").contains("Linked 3 ↔ 3.")
  _ = driver.press(escape)

  rows = panel_rows(driver.press("g50\r")).filter(row => not row.is_empty())
  expect rows.first_items(12) == [
    "Expected at 50 m",
    "Ground height 111 m",
    "Wet season water 8.5 m down",
    "Dry season water 13.5 m down",
    "Pipes needed 6 × 3 m",
    "Intake, 6 pipes 18 m down",
    "Under water all year",
    "──────────────────────────────",
    "-- clay 0–5.5 m",
    "·· sand 5.5–16 m",
    "++ rock 16–39 m",
    "Unknown below 39 m",
  ]

  expect shows(driver.press("-"), ["Intake, 5 pipes", Phrase.shallow.words])
  expect shows(driver.press("-"), ["Intake, 4 pipes", Phrase.dry.words])
}
