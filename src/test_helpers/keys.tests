// What the mechanic types, for a Driver to press. Lengths are in metres.

pub const up = "\x1b[A"
pub const down = "\x1b[B"
pub const right = "\x1b[C"
pub const left = "\x1b[D"
pub const back_tab = "\x1b[Z"
pub const escape = "\x1b"
pub const finish = "\x13"  // Ctrl-S
pub const erase = "\x15"   // Ctrl-U

// Goes to a real well, from wherever the trial well is.
pub const onto_well = "\t{back_tab}"

pub fn go_to(metres: Int) -> Text { "g{metres}\r" }

pub fn add_well(
  name: Str,
  position: Str,
  ground: Str,
  layers: Str,
  wet: Str = "",
  dry: Str = "",
  intake: Str = "",
) -> Text {
  "a{name}\r{erase}{position}\r{ground}\r{layers}\r{wet}\r{dry}\r{intake}\r"
}

// Each of these edits the well that's at `metres`.
pub fn edit_ground(metres: Int, height: Int) -> Text {
  "{go_to(metres)}e{down.repeat(2)}{erase}{height}{finish}"
}

pub fn edit_layers(metres: Int, log: Str) -> Text {
  "{go_to(metres)}e{down.repeat(3)}{erase}{log}{finish}"
}

pub fn edit_water(metres: Int, wet: Str, dry: Str) -> Text {
  "{go_to(metres)}e{down.repeat(4)}{erase}{wet}\r{erase}{dry}{finish}"
}

// Links or unlinks two layers, by their numbers on the screen, just after linking has started.
pub fn toggle(left_layer: Int, right_layer: Int) -> Text {
  "{down.repeat(left_layer - 1)}{right}{down.repeat(right_layer - 1)} "
}
