// The colors and textures. Each material has its own texture, so the picture can be read without
// color.
import extra/tui { Color, Run, Style }
import ./forecast { Stratum, Taper }
import ./well { Material }

pub const alarm = Style { color: :rgb(255, 255, 255), background: :rgb(200, 20, 20), bold: true }
pub const caution = Style { color: :yellow }
pub const fine = Style { color: :green }
pub const strong = Style { bold: true }
pub const muted = Style { dim: true }

pub const wet_line = "~"
pub const dry_line = "="

// The ground that's expected below a short well's hole.
pub const expected = "░"

// The inside of a real well.
pub const empty_bore = Color.rgb(45, 45, 50)
pub const seasonal_water = Color.rgb(90, 160, 225)
pub const lasting_water = Color.rgb(20, 70, 190)
pub const pipe = Color.rgb(255, 255, 255)
pub const intake = Style { color: pipe, background: lasting_water }

// The color of a symbol that's drawn over the ground, or over the terminal's own background.
pub table Ink | on_ground: Color  | on_nothing: Color {
  water       | :rgb(0, 40, 210)  | :rgb(90, 160, 225)
  trial       | :rgb(0, 0, 0)     | :yellow
  link        | :rgb(0, 0, 0)     | :usual
  chosen      | :rgb(190, 0, 150) | :magenta
}

const texture_color = Color.rgb(85, 70, 60)

pub table texture(material: Material) -> Str {
  :clay => "-"
  :sand => "·"
  :rock => "+"
}

// Layers that taper are shaded differently, so that two of one material can be told apart.
pub table shade(material: Material, taper: Taper?) -> Color {
  :clay | none            => :rgb(175, 110, 70)
  :clay | some(:to_right) => :rgb(205, 140, 100)
  :clay | some(:to_left)  => :rgb(145, 85, 55)
  :sand | none            => :rgb(228, 200, 125)
  :sand | some(:to_right) => :rgb(248, 228, 170)
  :sand | some(:to_left)  => :rgb(200, 170, 90)
  :rock | none            => :rgb(135, 138, 145)
  :rock | some(:to_right) => :rgb(168, 170, 178)
  :rock | some(:to_left)  => :rgb(108, 110, 118)
}

// Below a short well's hole, so that what's expected there can't be taken for the record.
pub fn pale_shade(material: Material, taper: Taper?) -> Color {
  :rgb(red, green, blue) = shade(material, taper) else panic("every shade is given as RGB")
  :rgb(red / 2 + 128, green / 2 + 128, blue / 2 + 128)
}

pub fn ground_glyph(stratum: Stratum) -> Str {
  if stratum.is_below_hole { expected } else { texture(stratum.material) }
}

pub fn ground_style(stratum: Stratum) -> Style {
  usual = shade(stratum.material, stratum.taper)
  if not stratum.is_below_hole { return Style { color: texture_color, background: usual } }
  Style { color: usual, background: pale_shade(stratum.material, stratum.taper) }
}

pub fn stratum_swatch(stratum: Stratum) -> Run {
  Run { text: ground_glyph(stratum).repeat(2), style: ground_style(stratum) }
}

pub fn swatch(material: Material) -> Run {
  style = Style { color: texture_color, background: shade(material, none) }
  Run { text: texture(material).repeat(2), style }
}
