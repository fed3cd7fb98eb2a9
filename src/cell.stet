// What one character of the picture shows of the ground.
import extra/tui { Style }
import ./forecast { Forecast }
import ./palette
import ./stratum { Stratum }

pub data Cell { glyph: Str, style: Style }

// Each is filled from the bottom by as many eighths as its index.
const blocks: [Str; 8] = [" ", "▁", "▂", "▃", "▄", "▅", "▆", "▇"]
pub const thin_layers = "≡"

pub fn Cell.shows_boundary(self) -> Bool { blocks[1..].has(@glyph) }

// Part of a cell's height. It has no stratum in the open air, or below what's known.
data Slice { stratum: Stratum?, thickness: Int }

fn slices(found: Forecast, from: Int, to: Int) -> List<Slice> {
  var parts: List<Slice> = [Slice { stratum: none, thickness: min(to, 0) - from }]
  for stratum in found.strata {
    if stratum.top < to and stratum.bottom > from {
      parts.push(Slice { stratum, thickness: min(to, stratum.bottom) - max(from, stratum.top) })
    }
  }

  parts.push(Slice { stratum: none, thickness: to - max(from, found.known_depth()) })
  parts.filter(slice => slice.thickness > 0)
}

// All that's below the hole is one slice, so that it never crowds out what was recorded.
fn record_slices(found: Forecast, from: Int, to: Int) -> List<Slice> {
  end = found.hole_depth()
  if to <= end { return slices(found, from, to) }
  slices(found, from, end)
    + [Slice { stratum: thickest(slices(found, end, to)), thickness: to - end }]
}

fn thickest(parts: [Slice]) -> Stratum? { parts.max_by(slice => slice.thickness)?.stratum }

// The cell that covers these depths. A cell can show only two colors. Between wells it shows its
// two thickest slices, but at a real well no layer may be left out, so there the cell is marked.
pub fn between_depths(found: Forecast, from: Int, to: Int, is_real_well: Bool) -> Cell {
  require from < to

  is_record = is_real_well and from < found.hole_depth()
  parts = if is_record { record_slices(found, from, to) } else { slices(found, from, to) }
  if parts.size == 1 { return whole(parts[0].stratum) }
  if parts.size > 2 and is_record {
    recorded = parts.filter(slice => slice.stratum?.is_below_hole != true)
    return Cell { glyph: thin_layers, style: whole(thickest(recorded)).style }
  }

  var kept = copy parts
  while kept.size > 2 {
    _ = kept.remove(kept.find_min_by(slice => slice.thickness) else break)
  }

  (upper, lower) = (kept[0], kept[1])
  total = upper.thickness + lower.thickness
  eighths = (lower.thickness * 8 + total / 2) / total
  split(upper.stratum, lower.stratum, if is_record { eighths.clamp(1, 7) } else { eighths })
}

// The style of whatever fills most of the cell, for a symbol that's drawn over it.
pub fn backdrop(found: Forecast, from: Int, to: Int) -> Style {
  whole(thickest(slices(found, from, to))).style
}

fn whole(stratum: Stratum?) -> Cell {
  layer = stratum else return Cell { glyph: " ", style: Style {} }
  Cell { glyph: palette.ground_glyph(layer), style: palette.ground_style(layer) }
}

fn split(upper: Stratum?, lower: Stratum?, lower_eighths: Int) -> Cell {
  if lower_eighths == 8 { return whole(lower) }
  if lower_eighths == 0 or whole(upper) == whole(lower) { return whole(upper) }

  above = whole(upper).style.background
  below = whole(lower).style.background

  // The terminal's own background can only be used as a text color by reversing the two.
  style = if lower is none {
    Style { color: above, reverse: true }
  } else {
    Style { color: below, background: above }
  }

  Cell { glyph: blocks[lower_eighths], style }
}
