// What the panel says under an intake, and under the pipes needed.
import ../length { Depth }
import ../palette
import ../pump { Pipework }
import ../section { Section }
import ../survey { Survey, Trial }
import ../test_helpers/driver { Driver, top_row, try_pipes, water_at }
import ../test_helpers/keys { add_well, down, edit_layers, erase, finish, go_to, up }
import ../test_helpers/samples { Sketch, build, crowded, pumps, trial_along }
import ../test_helpers/screen { Phrase, depth_in, has_remarks, intakes_in, shows }
import ../test_helpers/villages { example_driver, perched_garden }
import ../well { Water, Well }

test "the panel and the red line agree on each intake, at a real well or the trial well" {
  (water, intake, remark): (Water, Depth, Phrase) = each(
    (Water { wet: 600, dry: 1200 }, 599, Phrase.dry),
    (Water { wet: 600, dry: 1200 }, 1199, Phrase.dry),
    (Water { wet: 600, dry: 1200 }, 1200, Phrase.shallow),
    (Water { wet: 600, dry: 1200 }, 1499, Phrase.shallow),
    (Water { wet: 600, dry: 1200 }, 1500, Phrase.fine),
    (Water { dry: 1200 }, 1199, Phrase.dry),
    (Water { dry: 1200 }, 1500, Phrase.fine),
    (Water { wet: 600 }, 599, Phrase.dry),
    (Water { wet: 600 }, 600, Phrase.unknown),
    (Water {}, 1, Phrase.unknown),
  )

  // With pipes of a centimetre, the trial pump can be at any depth.
  (name, recorded, trial): (Str, Depth?, Trial) = each(
    ("W0", some(intake), Trial {}),
    ("trial well", none, Trial { position: 0, pipes: Size(intake) }),
    ("trial well", none, Trial { position: 5000, pipes: Size(intake) }),
  )
  section = pumps(water, [recorded, none])
  var driver = Driver.new(Survey { section, pipework: Pipework { pipe_length: 1 } })
  driver.app.trial = trial
  for other in Phrase.all {
    expect driver.style_of(other.words) == if other == remark { other.style } else { none }
  }

  expect top_row(edit driver, "")
    == if remark is :dry {
      "! 1 INTAKE ABOVE DRY SEASON WATER: {name}"
    } else {
      "Between the Boreholes"
    }
}

test "a real pump and a trial one in the same well each get their own remark" {
  var driver = example_driver()
  rows = driver.press("+").lines()
  recorded = rows.find_where(row => row.contains("Recorded intake 15 m down")) else 0
  expect rows[recorded + 1].contains(Phrase.dry.words)
  expect rows[recorded + 2].contains("Intake, 8 pipes 24 m down")
  expect rows[recorded + 3].contains(Phrase.fine.words)
}

test "without a dry season level, a pump is doubted, or flagged if it's dry even in the wet season" {
  var driver = Driver.new()
  expect shows(driver.press("aTank\r\r100\rsand 20\r6\r\r9\r"), [Phrase.unknown.words, "·?·"])
  expect driver.press("e{up}{erase}5\r").starts_with("! 1 INTAKE ABOVE DRY SEASON WATER: Tank")
}

test "an intake gets a caution as soon as it's below the known layers" {
  intake: Depth = each(3000, 3001)
  var driver = Driver.new(Survey { section: pumps(Water { dry: 900 }, [intake]) })
  expect driver.press("").contains(Phrase.too_deep.words) == (intake > 3000)
}

test "an intake below the last layer isn't said to be under water all year" {
  var driver = Driver.new()
  screen = driver.press(add_well("Short", "0", "100", "clay 4, sand 10", "6", "8", "40"))
  expect shows(screen, ["Recorded intake 40 m down", Phrase.too_deep.words])
  expect not screen.contains(Phrase.fine.words)

  corrected = driver.press("e{down.repeat(4)}{erase}2\r{erase}4\r{erase}10\r")
  expect corrected.contains(Phrase.fine.words) and not corrected.contains("?")
}

test "pipes that wouldn't fit in a real well get a caution" {
  // The well is 30 m deep. A level of 30 m is a level like any other.
  (dry, pipes): (Depth, Int) = each((2700, 10), (2701, 11), (3000, 11))
  var driver = Driver.new(Survey { section: pumps(Water { dry }, [none]) })
  expect driver.press("").contains("Pipes needed {pipes} × 3 m")
  expect driver.style_of(Phrase.too_long.words) == if pipes > 10 { palette.caution } else { none }
}

// The metres that are written after these words in a row of the screen, in centimetres.
fn length_after(row: Str, words: Str) -> Int? {
  rest = try row.cut_text(words).1
  length.parse_metres(rest.cut_text(" m").0)
}

// At a short well, that's where the first expected layer begins.
fn known_depth_in(rows: [Str]) -> Int {
  marked = rows.find_where(row => row.contains("expected"))
    else return rows.filter_map(row => length_after(row, "Unknown below "))[0]
  layer = rows[..marked + 1].last_where(row => row.contains("–")) else panic("it marks a layer")
  depth_in(layer.cut_text("–").0) else panic("a layer has a top")
}

// This reads only the screen, as the mechanic does.
test "any pipes or intake in the panel get a caution just when they go below what's known" (
  sketches: List<Sketch>,
  tenths: u8,
  pipes: u8?,
  pipework: Pipework,
  seed: u32?,
) {
  section = if seed is some(number) { crowded(number) } else { build(sketches) }
  var driver = Driver.new(Survey { section, pipework }, (32, 50))
  driver.app.trial = trial_along(section, tenths, pipes) else return
  screen = driver.press(each("", "\t"))
  rows = screen.lines()
  known = known_depth_in(rows)
  for at, row in rows {
    if length_after(row, "× ") is some(pipe_length) {
      count = row.words().filter_map(word => word.to_int())[0]
      expect rows[at + 1].contains(Phrase.too_long.words) == (count * pipe_length > known)
    }
  }

  for intake in intakes_in(screen) { expect intake.has(:too_deep) == (intake.depth > known) }
}

test "beside a short well at the end of the line, the figures stay, and come with a warning" {
  var driver = perched_garden()
  _ = driver.press("{go_to(600)}dy")
  expect water_at(edit driver, 270) == "6.5 m down, 7.9 m down, 4 × 3 m"
  expect has_remarks(driver.press(""), [:perched])
  expect driver.style_of(Phrase.perched.words) == palette.caution
  expect has_remarks(try_pipes(edit driver, 2), [:dry])
  expect has_remarks(try_pipes(edit driver, 3), [:shallow, :perched])
  expect has_remarks(try_pipes(edit driver, 5), [:too_deep, :perched])
  expect has_remarks(driver.press("n{go_to(300)}"), [:fine])
}

test "beside a short well at the start of the line, the warning comes after any other caution" {
  var driver = perched_garden()
  _ = driver.press("{go_to(0)}dy")
  expect water_at(edit driver, 330) == "6.9 m down, 8.2 m down, 4 × 3 m"
  expect has_remarks(driver.press(""), [:perched])
  expect driver.press("p{erase}4.1\r{erase}0\r").contains("Pipes needed 3 × 4.1 m")
  expect has_remarks(try_pipes(edit driver, 2), [:at_level, :perched])
}

test "a short well that's moved out of its pair leaves a warning only in the gap beside it" {
  var driver = perched_garden()
  expect driver.press("{go_to(300)}e{down}{erase}700{finish}").contains("That removed 4 links")
  between = driver.press(go_to(270))
  expect shows(between, ["Dry season water 26.35 m down", "Pipes needed 10 × 3 m"])
  expect has_remarks(between, [:fine]) and not between.contains("thins")

  beside = driver.press(go_to(650))
  expect shows(beside, ["Dry season water 17 m down", "Pipes needed 7 × 3 m"])
  expect has_remarks(beside, [:perched])
}

test "there's no warning of perched water between a pair, or between two full wells" {
  var driver = perched_garden()
  screen = driver.press(go_to(270))
  expect screen.contains("Intake, 9 pipes") and has_remarks(screen, [:fine])

  without_short = driver.press("{go_to(600)}dy{edit_layers(300, "clay 3, sand 10")}{go_to(270)}")
  expect without_short.contains("Intake, 4 pipes") and has_remarks(without_short, [:fine])
}

// It's in a gap with a short well at either end, and on one side there's no full well at all.
fn may_be_perched(section: Section, position: Int) -> Bool {
  before = section.sites.filter(site => site.well.position < position)
  after = section.sites.filter(site => site.well.position > position)
  before.size + after.size == section.sites.size
    and (before.all(site => site.well.is_short) or after.all(site => site.well.is_short))
}

// This reads only the screen, as the mechanic does.
fn check_remarks(section: Section, trial: Trial) {
  var driver = Driver.new(Survey { section }, (32, 50))
  driver.app.trial = trial
  screen = driver.press("")
  rows = screen.lines()
  known = known_depth_in(rows)
  dry_row = rows.first_where(row => row.contains("Dry season")) else panic("it's always shown")
  dry = if dry_row.contains("m down") { depth_in(dry_row) } else { none }
  is_doubtful = may_be_perched(section, trial.position)
  for intake in intakes_in(screen) {
    is_deep_enough = dry is some(level) and intake.depth >= level + 300
    expect intake.has(:fine) == (is_deep_enough and intake.depth <= known and not is_doubtful)

    // Whatever else is wrong with it is still said, and comes first.
    warnings = [Phrase.dry, Phrase.unknown, Phrase.shallow]
    expect warnings[..].any(warning => intake.has(warning)) == not is_deep_enough
    expect intake.has(:perched) == (is_doubtful and not intake.has(:dry))
    expect not intake.remarks[..intake.remarks.size - 1].has(Phrase.perched.words)
  }
}

test "any intake is called under water all year just when nothing puts that in doubt" (
  sketches: List<Sketch>,
  tenths: u8,
  pipes: u8?,
) {
  section = build(sketches)
  check_remarks(section, trial_along(section, tenths, pipes) else return)
}

test "whichever wells are short, each gap's intake is warned of perched water just if it should be" (
  seed: u32,
  are_short: [Bool; 6],
  pipes: u8?,
) {
  var section = crowded(seed)
  for at in 0..section.sites.size {
    _ = section.correct(at, Well { ..section.sites[at].well, is_short: are_short[at] })
  }

  tried = pipes.map(count => Size(count % 12) + 1)
  for site in section.sites[1..] {
    for position in [site.well.position - 1, site.well.position] {
      check_remarks(section, Trial { position, pipes: tried })
    }
  }
}
