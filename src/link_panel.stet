// The two wells whose layers are being linked, one above the other.
import extra/term_ui as ui
import extra/tui { Run, Style }
import ./app { Linker }
import ./length { metres }
import ./link { Link }
import ./palette
import ./panel
import ./section { Section }
import ./slide { Direction }
import ./well { Well, top_of }

pub fn show(section: Section, edit linker: Linker) {
  (left, right) = (section.sites[linker.ends.left], section.sites[linker.ends.right])
  links = section.links(linker.ends)
  ui.panel("Link layers", width: :fixed(panel.width), height: :fill, () => {
    linker.chosen.left = layer_list(:left, left.well, links, linker.chosen.left)
    ui.separator()
    linker.chosen.right = layer_list(:right, right.well, links, linker.chosen.right)
  })

  if ui.is_pressed(:left) { ui.focus(Direction.left.name) }
  if ui.is_pressed(:right) { ui.focus(Direction.right.name) }
}

// Returns the selected layer.
fn layer_list(side: Direction, well: Well, links: [Link], selected: Size) -> Size {
  heading = if side is :left { "← {well.name}" } else { "→ {well.name}" }
  ui.label(heading, style: Style { bold: true, reverse: ui.has_focus(side.name) })
  ui.list(side.name, well.layers.size, selected, at => {
    layer = well.layers[at]
    depths = "{metres(top_of(well.layers, at))}–{metres(layer.bottom)} m"
    ui.styled_text([
      Run { text: "{if at == selected { "▸" } else { " " }}{at + 1} " },
      palette.swatch(layer.material),
      Run { text: " {layer.material.name} {depths}{partners(side, at, links)}" },
    ])
  })
}

// The numbers of the other well's layers that this one is linked to. If the row wraps, a no-break
// space keeps them with their arrow.
fn partners(side: Direction, at: Size, links: [Link]) -> Text {
  ends =
    links.map(link => if side is :left { (link.left, link.right) } else { (link.right, link.left) })
  others = ends.filter(end => end.0 == at).sorted().map(end => "{end.1 + 1}")
  if others.is_empty() { "" } else { " ↔\u{a0}{others.join(",")}" }
}
