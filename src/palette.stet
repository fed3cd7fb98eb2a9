// The colors and textures. Each material has its own texture, so the picture can be read without
// color.
//
// A terminal with 16 colors is sent only each color's hue, and whether it's bright, and Linux's
// console has no bright backgrounds. So each material has a hue that nothing else has, and only
// what's expected is bright.
import extra/term_ui as ui
import extra/tui { Color, Run, Style }
import ./stratum { Stratum, Taper }
import ./well { Material }

pub const alarm = Style { color: :rgb(255, 255, 255), background: :rgb(200, 20, 20), bold: true }
pub const caution = Style { color: :yellow }
pub const fine = Style { color: :green }
pub const strong = Style { bold: true }
pub const muted = Style { dim: true }

// The usual reversed selection would spoil a layer's swatch.
pub const theme = ui.Theme {
  selection: Style { bold: true, underline: true },
  inactive_selection: Style { bold: true },
}

pub const wet_line = "~"
pub const dry_line = "="

// The ground that's expected below a short well's hole.
pub const expected = "░"

// The inside of a real well.
pub const empty_bore = Color.rgb(45, 45, 50)
pub const seasonal_water = Color.rgb(80, 165, 205)
pub const lasting_water = Color.rgb(20, 70, 190)
pub const pipe = Color.rgb(255, 255, 255)
pub const intake = Style { color: pipe, background: lasting_water }

// The color of a symbol that's drawn over the ground, or over the terminal's own background.
pub table Ink | on_ground: Color  | on_nothing: Color {
  water       | :rgb(0, 40, 210)  | seasonal_water
  trial       | :rgb(0, 0, 0)     | :yellow
  link        | :rgb(0, 0, 0)     | :usual
  chosen      | :rgb(190, 0, 150) | :magenta
}

const texture_color = Color.rgb(60, 55, 50)

pub table texture(material: Material) -> Str {
  :clay => "-"
  :sand => "·"
  :rock => "+"
}

// Layers that taper are shaded differently, so that two of one material can be told apart.
pub table shade(material: Material, taper: Taper?) -> Color {
  :clay | none            => :rgb(125, 160, 115)
  :clay | some(:to_right) => :rgb(150, 195, 135)
  :clay | some(:to_left)  => :rgb(95, 135, 90)
  :sand | none            => :rgb(205, 175, 95)
  :sand | some(:to_right) => :rgb(205, 198, 135)
  :sand | some(:to_left)  => :rgb(180, 145, 65)
  :rock | none            => :rgb(180, 182, 186)
  :rock | some(:to_right) => :rgb(200, 202, 206)
  :rock | some(:to_left)  => :rgb(160, 162, 166)
}

// Below a short well's hole, so that what's expected there can't be taken for the record.
pub table pale_shade(material: Material, taper: Taper?) -> Color {
  :clay | none            => :rgb(200, 235, 190)
  :clay | some(:to_right) => :rgb(218, 252, 210)
  :clay | some(:to_left)  => :rgb(178, 218, 170)
  :sand | none            => :rgb(250, 238, 175)
  :sand | some(:to_right) => :rgb(255, 250, 205)
  :sand | some(:to_left)  => :rgb(240, 220, 145)
  :rock | none            => :rgb(237, 238, 241)
  :rock | some(:to_right) => :rgb(249, 250, 253)
  :rock | some(:to_left)  => :rgb(225, 226, 229)
}

pub fn ground_glyph(stratum: Stratum) -> Str {
  if stratum.is_below_hole { expected } else { texture(stratum.material) }
}

pub fn ground_style(stratum: Stratum) -> Style {
  background = if stratum.is_below_hole {
    pale_shade(stratum.material, stratum.taper)
  } else {
    shade(stratum.material, stratum.taper)
  }

  Style { color: texture_color, background }
}

pub fn stratum_swatch(stratum: Stratum) -> Run {
  Run { text: ground_glyph(stratum).repeat(2), style: ground_style(stratum) }
}

pub fn swatch(material: Material) -> Run {
  style = Style { color: texture_color, background: shade(material, none) }
  Run { text: texture(material).repeat(2), style }
}
