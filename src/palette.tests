import colors { ColorSupport }
import ./survey { Survey }
import ./test_helpers/driver { Driver, try_pipes }
import ./test_helpers/keys { down, edit_layers, erase, go_to, right }
import ./test_helpers/samples { crowded }
import ./test_helpers/screen { Shown, red_line }
import ./test_helpers/villages { perched_garden }

const other_backgrounds: List<Color> = [
  empty_bore,
  seasonal_water,
  lasting_water,
  alarm.background,
  :usual,
]

const tapers: List<Taper?> = [none, some(:to_left), some(:to_right)]

// The shades of each material as it's recorded, and as it's expected.
fn grounds() -> List<List<Color>> {
  Material.all.map(material => tapers.map(taper => shade(material, taper)))
    + Material.all.map(material => tapers.map(taper => pale_shade(material, taper)))
}

// The color that a terminal is sent.
fn sent(color: Color, support: ColorSupport) -> Color {
  var terminal = tui.Pane.new(1, 1, 0)
  _ = terminal.push(tui.format_runs([Run { text: "x", style: Style { color } }], support))
  terminal.row(0)[0].style.color
}

// The eight colors that have a bright form, which is numbered from 8.
const basic_colors: List<Color> = [:black, :red, :green, :yellow, :blue, :magenta, :cyan, :white]

// Linux's console has no bright backgrounds.
fn dimmed(color: Color) -> Color {
  if color is :numbered(number) { basic_colors[number - 8] } else { color }
}

// With 16 colors, bold text is often drawn bright.
fn brightened(color: Color) -> Color {
  if basic_colors.find(color) is some(number) { :numbered(u8(number + 8)) } else { color }
}

// No color is in two of the groups.
fn are_distinct(groups: [List<Color>]) -> Bool {
  groups.all(group => group.all(color => groups.count(other => other.has(color)) == 1))
}

// The other tests take their colors from the palette, so they'd pass if two were the same.
test "on any terminal, whatever has its own meaning has its own color" {
  support: ColorSupport = each(:true_color, :ansi256, :ansi16)
  meanings = (grounds() + other_backgrounds.map(color => List.filled(1, color))).map(
    group => group.map(color => sent(color, support))
  )
  expect are_distinct(meanings)

  // Only 16 colors are too few to show which layers taper.
  shades = grounds().flat_map(group => group).map(color => List.filled(1, sent(color, support)))
  expect are_distinct(shades) == (support is not :ansi16)
}

test "the pipe has its own color" {
  expect not other_backgrounds.has(pipe) and not grounds().any(group => group.has(pipe))
}

test "with no bright backgrounds, the materials, the bore and a flag still differ" {
  materials = Material.all.map(material => {
    tapers.flat_map(taper => [shade(material, taper), pale_shade(material, taper)])
  })

  meanings = materials + other_backgrounds.map(color => List.filled(1, color))
  expect are_distinct(meanings.map(group => group.map(color => dimmed(sent(color, :ansi16)))))
}

fn is_hidden(ink: Color, background: Color) -> Bool { ink is not :usual and ink == background }

// A boundary that only a taper's shade shows is drawn in two shades of one ground.
fn is_taper_boundary(cell: Shown) -> Bool {
  cell.glyph is '▁'..='▇'
    and grounds().any(group => group.has(cell.style.color) and group.has(cell.style.background))
}

test "on any screen, whatever shows in full color shows in fewer" (seed: u32, pipes: u8) {
  var driver = Driver.new(Survey { section: crowded(seed) })
  driver.app.trial.pipes = Size(pipes % 12) + 1

  // Slide, zoom in at the next well, and link.
  for keys in [right.repeat(3), "\t{down}z", "l"] {
    _ = driver.press(keys)
    (many, few) = (driver.cells(:ansi256), driver.cells(:ansi16))
    for at, full in driver.cells(:true_color) {
      expect many[at].glyph == full.glyph == few[at].glyph
      if full.glyph == ' ' or is_hidden(full.style.color, full.style.background) { continue }
      expect not is_hidden(many[at].style.color, many[at].style.background)
      if is_taper_boundary(full) { continue }

      Style { color, background, bold, .. } = few[at].style
      for ink in [color, if bold { brightened(color) } else { color }] {
        expect not is_hidden(ink, background) and not is_hidden(ink, dimmed(background))
      }
    }
  }
}

test "the alarm is red" {
  expect alarm.background is :rgb(red, green, blue) and red > 150 and max(green, blue) < 60
}

test "with 16 colors, expected sand and every texture show, and a flag stands out from the clay" {
  var driver = perched_garden()
  _ = driver.press(edit_layers(300, "clay 3, sand 5, short") + "e{down.repeat(4)}")
  _ = driver.press("{erase}4\r{erase}4.5\r{erase}4.8\r{go_to(270)}")
  expect try_pipes(edit driver, 6).starts_with(red_line)

  cells = driver.cells(:ansi16)
  ground = cells.filter(cell => cell.glyph is '░' | '-' | '·' | '+' and cell.style.color != :usual)
  expect "░-·+".char_list().all(glyph => ground.any(cell => cell.glyph == glyph))
  expect ground.count(cell => cell.style.color == cell.style.background) == 0

  // The top row is the red line, and the picture is left of the panel.
  flags = cells.chunks(80).list()[1..].flat_map(row => row[..48].filter(cell => cell.glyph == '!'))
  expect flags.size == 1
  expect ground.all(cell => cell.style.background != flags[0].style.background)
}
