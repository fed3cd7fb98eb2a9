// These tests run the real main on a fake terminal. Time is simulated, so waiting takes no time.
import sockets { FakeSignals }
import system { FakeDisk, FakeEnv, FakeLog, FakeStdin, FakeStdout }
import tasks
import unix { FakeStderr, FakeTerminal }
import extra/tui
import ./example
import ./section { Section }
import ./survey { Survey }
import ./test_helpers/samples { example_survey }

with Env = FakeEnv { vars: Map(), arguments: ["wells.json"] },
  Fs, Disk, FileInfo, FileControl = FakeDisk.new(),
  Log = FakeLog.new(),
  Signals = FakeSignals.new(),
  Stderr = FakeStderr {},
  Stdin = FakeStdin { input: [], stays_open: true },
  Stdout, Console = FakeStdout.new(),
  Terminal = FakeTerminal.new()

fn saved_section() -> Section { storage.open("wells.json").0.section }

fn screen_text() -> Text {
  var screen = tui.Pane.new(80, 24, 0)
  _ = screen.push(Stdout.out)
  screen.frame(0).text()
}

// Runs the program, and returns what it shows before it's told to quit.
fn screen_at_start() -> Text {
  Stdin.after(2s, "q")
  (exit_code, screen) = tasks.all(
    () => main(),
    () => {
      _ = tasks.sleep(1s)
      screen_text()
    },
  )

  expect exit_code == 0
  screen
}

test "q quits, and the terminal is put back" {
  // If the q were lost, the program would rightly keep running.
  run_as_written()
  Stdin.after(2s, "q")
  expect main() == 0 and Terminal.mode is :normal
  expect Stdout.out.contains("Boreholes") and not Fs.files.has("wells.json")
}

test "Ctrl-C isn't a success" {
  run_as_written()
  Stdin.after(1s, "\x03")
  expect main() == 130
}

test "the terminal is put back after SIGTERM" {
  run_as_written()  // If the signal were lost, the program would rightly keep running.
  Signals.after(1s, :term)
  _ = main()
  expect Terminal.mode is :normal and Signals.exit_signal == :term
}

test "it says so if there's no terminal" {
  Terminal.attached = false
  expect main() == 1 and Log.lines.any(line => line.contains("can't use the terminal"))
}

test "the last change is saved, however the program ends" {
  run_as_written()
  ending = each("q", "\x03", "")
  Stdin.after(1s, "x{ending}")
  Signals.after(1010ms, :hup)
  _ = main()
  expect saved_section() == example.village()
}

test "a later run carries on from the file" {
  run_as_written()
  Stdin.after(1s, "xq")
  expect main() == 0
  Stdin.after(1s, "dyq")
  expect main() == 0
  expect saved_section().sites.map(site => site.well.name) == ["Market", "Ford", "Clinic"]
}

test "a redo is saved, and what could be redone isn't" {
  run_as_written()
  Stdin.after(1s, "xdyuu")
  Stdin.after(2s, "r")
  Stdin.after(10s, "q")
  _ = tasks.all(
    () => main(),
    () => {
      _ = tasks.sleep(2500ms)
      expect saved_section() == example.village()
    },
  )

  Stdin.after(1s, "rq")
  expect main() == 0 and saved_section() == example.village()
}

test "wells that can't be saved are reported at once, and printed at the end" {
  run_as_written()
  Fs.free_bytes = 0
  Stdin.after(1s, "x")
  Stdin.after(2s, "q")
  expect main() == 1
  expect Stdout.out.contains("SAVED:") and Stdout.out.contains(`"name": "Clinic"`)
}

test "a file that isn't a survey is left alone" {
  run_as_written()
  Fs.files["wells.json"] = copy "shopping list".bytes
  expect main() == 1 and Fs.files["wells.json"] == "shopping list"
}

test "a save that failed is tried again" {
  run_as_written()
  Fs.free_bytes = 0
  Stdin.after(1s, "x")
  Stdin.after(10s, "q")
  (exit_code, _) = tasks.all(
    () => main(),
    () => {
      _ = tasks.sleep(2s)
      expect not Fs.files.has("wells.json")
      Fs.free_bytes = 1 << 20
      expect screen_text().contains("NOT SAVED")
      _ = tasks.sleep(retry_delay)
      expect saved_section() == example.village() and not screen_text().contains("NOT SAVED")
    },
  )

  expect exit_code == 0
}

test "what's typed in a form that's cut short is printed" {
  run_as_written()
  Stdin.after(1s, "aTank\r\r100\rclay 4, rock 2{each("", "\x1b")}")  // Esc only asks.
  is_ctrl_c = each(true, false)
  if is_ctrl_c { Stdin.after(1500ms, "\x03") }
  Signals.after(10s, :term)
  _ = main()
  expect (Signals.exit_signal is none) == is_ctrl_c
  expect Stderr.bytes.ends_with(
    "isn't saved:\nAdd a well\n  Name: Tank\n  Position: 0\n  Ground height: 100\n  Layers: clay 4, rock 2\n"
  )
  expect not Fs.files.has("wells.json")
}

test "nothing is printed of a form that was finished or discarded" {
  run_as_written()
  (first, second) = each(("\x13", "n"), ("\x1b", "y"))
  Stdin.after(1s, "aTank\r\r100\rclay 4{first}")
  Stdin.after(1500ms, second)
  Stdin.after(2s, "\x03")
  expect main() == 130 and Stderr.bytes.is_empty()
}

test "a change is saved as it's made, without waiting for the end" {
  run_as_written()
  Stdin.after(1s, "x")
  Stdin.after(10s, "q")
  (exit_code, _) = tasks.all(
    () => main(),
    () => {
      _ = tasks.sleep(1500ms)
      expect saved_section() == example.village()
    },
  )

  expect exit_code == 0 and not Stdout.out.contains("SAVED:")
}

test "a file that something else has written is left alone, and the wells are printed" {
  run_as_written()
  if each(false, true) { io.save("wells.json", storage.to_json(Survey {})) }
  Stdin.after(2s, "x")
  Stdin.after(10s, "q")
  (exit_code, _) = tasks.all(
    () => main(),
    () => {
      _ = tasks.sleep(1s)
      io.save("wells.json", "shopping list")
    },
  )

  expect exit_code == 1 and Fs.files["wells.json"] == "shopping list"
  expect Log.lines.any(line => line.contains("something else has changed the file"))
  expect Stdout.out.ends_with(storage.to_json(example_survey()) + "\n")
}

test "a well that dries up is still flagged when the file is opened again" {
  run_as_written()
  Stdin.after(1s, "aPond\r\r100\rclay 4, sand 12\r6\rDry\r12\rq")
  expect main() == 0
  screen = screen_at_start()
  expect screen.starts_with("! 1 INTAKE ABOVE DRY SEASON WATER: Pond")
  expect screen.contains("dries up") and not screen.contains("×")
}

test "a short well and its pair's links are the same when the file is opened again" {
  run_as_written()
  Stdin.after(1s, "aSchool\r\r100\rclay 6, rock 48\x13aPost\r600\r100\rclay 8, rock 52\x13l  l")
  Stdin.after(2s, "aGarden\r300\r100\rclay 3, short\x13q")
  expect main() == 0
  Stdin.after(500ms, "\t")
  screen = screen_at_start()
  expect screen.contains("clay 3–7 m expected") and screen.contains("rock 7–50 m expected")
}

test "in a file from before wells could be short, every well is full" {
  run_as_written()
  links = `[{"left":0,"right":0},{"left":1,"right":1}]`
  sites = [
    old_site("School", 0, 1132, [6, 15, 24, 33, 48], links),
    old_site("Garden", 300, 1130, [3, 10], links),
    old_site("Post", 600, 1138, [8, 19, 29, 39, 52], "[]"),
  ]
  io.save("wells.json", `{"section":{"sites":[` + sites.join(",") + "]}}")
  Stdin.after(500ms, "g270\r")
  screen = screen_at_start().replace("\u{a0}", " ")
  for row in [
    "clay 0–3.3 m",
    "sand 3.3–10.5 m",
    "clay 10.5–11.4 m thins ▸",
    "sand 11.4–12.3 m thins ▸",
    "rock 12.3–13.8 m thins ▸",
    "Unknown below 13.8 m",
  ] {
    expect screen.contains(row)
  }
}

fn old_site(name: Str, position: Int, ground: Int, bottoms: [Int], links: Str) -> Text {
  materials = ["clay", "sand", "clay", "sand", "rock"]
  layers = List.filled_by(
    bottoms.size,
    at => "\{\"material\":\"{materials[at]}\",\"bottom_cm\":{bottoms[at]}00}",
  )
  place = "\"position_cm\":{position * 100},\"ground_cm\":{ground * 100}"
  "\{\"well\":\{\"name\":\"{name}\",{place},\"layers\":[{layers.join(",")}]},\"links\":{links}}"
}

test "in a file from before wells could dry up, a level at the bottom stays a number" {
  run_as_written()
  io.save(
    "wells.json",
    `{"section":{"sites":[{"well":{"name":"Pond","position_cm":0,"ground_cm":10000,"layers":[{"material":"sand","bottom_cm":1200}],"water":{"wet_cm":600,"dry_cm":1200}},"links":[]}]},"pipework":{"pipe_length_cm":300,"margin_cm":300}}`,
  )
  before = copy Fs.files["wells.json"]
  screen = screen_at_start()
  expect screen.contains("12 m down") and screen.contains("5 × 3 m")
  expect Fs.files["wells.json"] == before
}
