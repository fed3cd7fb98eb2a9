import sim
import system { FakeDisk, FakeLog }
import tasks
import ./example
import ./link { Link }
import ./pump { Pipework }
import ./site { Ends }
import ./test_helpers/samples { Sketch, build, neighbors, well_at }

with Fs, Disk, FileInfo, FileControl = FakeDisk.new(), Log = FakeLog.new()

const file: Path = "wells.json"

fn with_margin(margin: Int) -> Survey {
  Survey { section: example.village(), pipework: Pipework { margin } }
}

test "a survey reads back as it was saved" (sketches: List<Sketch>, pipework: Pipework) {
  survey = Survey { section: build(sketches), pipework }
  expect json.decode_saved<Survey>(to_json(survey)) == survey
}

test "a file that breaks a rule is refused" {
  good = json.encode(with_margin(300))
  (part, damaged): (Str, Str) = each(
    // This links the ford's upper sand across the link between the clays below it.
    (`{"left":0,"right":0},{"left":3,"right":1}`, `{"left":2,"right":0},{"left":1,"right":1}`),
    (`{"left":2,"right":2}`, `{"left":2,"right":3}`),
    (`{"left":2,"right":2}`, `{"left":2,"right":1}`),
    (`{"left":1,"right":3}`, `{"left":1,"right":3},{"left":1,"right":3}`),
    (`"position_cm":14000`, `"position_cm":0`),
    (`"bottom_cm":1750`, `"bottom_cm":900`),
    (`"dry_cm":1650`, `"dry_cm":999`),
    (`"dry_cm":1650,"dries_up":false`, `"dry_cm":1650,"dries_up":true`),
    (`"wet_cm":1000,"dry_cm":1650,"dries_up":false`, `"wet_cm":3601,"dries_up":true`),
    (`"intake_cm"`, `"intake"`),
    (`"pipe_length_cm":300`, `"pipe_length_cm":0`),
  )
  expect good.contains(part)
  io.save(file, good.replace(part, damaged))
  expect open(file) fails json.Error { .. }
}

test "a file whose pair has a link that breaks a rule is refused" {
  var section = neighbors("sand 1, sand 2, sand 3, rock 4", "sand 1, sand 2, sand 3", [(2, 2)])
  _ = section.add(well_at(50, "sand 1, short"))
  section.link(Ends.of_gap(0), Link { left: 1, right: 0 })
  section.link(Ends.of_gap(1), Link { left: 0, right: 1 })
  good = json.encode(Survey { section })
  io.save(file, good)
  expect open(file).0.section == section

  own = `{"left":2,"right":2}`
  (part, damaged): (Str, Text) = each(
    (own, `{"left":0,"right":2}`),  // This crosses the chain.
    (own, `{"left":2,"right":1},{"left":1,"right":2}`),
    (own, `{"left":3,"right":2}`),
    (own, `{"left":2,"right":3}`),
    (own, "{own},{own}"),
    (`"is_short":true`, `"is_short":false`),
    (`"is_short":false`, `"is_short":true`),
  )
  expect good.contains(part)
  io.save(file, good.replace(part, damaged))
  expect open(file) fails json.Error { .. }
}

test "of two copies that save at once, one wins and the other is told" {
  io.save(file, to_json(with_margin(0)))
  opened = open(file).1
  outcomes = tasks.map([1, 2], margin => {
    var storage = copy opened
    storage.save(file, with_margin(margin)) catch ChangedElsewhere(_) { return false }
    true
  })

  expect outcomes.count(is_saved => is_saved) == 1
  expect open(file).0 == with_margin(if outcomes[0] { 1 } else { 2 })
}

test "a failing disk never damages the file, and saving works again afterward" {
  io.save(file, to_json(with_margin(0)))
  var storage = open(file).1
  for margin in 1..=2 {
    simulate(() => storage.save(file, with_margin(margin)) catch io.Error(_) {})
    found = open(file).0
    expect found == with_margin(found.pipework.margin)
    if storage.holds(with_margin(margin)) { expect found == with_margin(margin) }
  }

  storage.save(file, with_margin(3))
  Disk.restart(Sim.below(9))
  expect open(file).0 == with_margin(3)
}
