// A real well, as the driller's notes record it.
import json { Json }
import ./length { Depth, Height, Position, metres, parse_metres }
import ./levels { DryLevel, Levels }

pub type Material = clay | sand | rock

// A layer begins where the one above it ends, so a well's layers can't overlap or leave a hole.
pub data Layer { material: Material, bottom: Depth }

pub type Layers = List<Layer>
  where it.size > 0 and every at in 0..it.size { top_of(it, at) < it[at].bottom },
    "each layer must end below the one above it"

// The depth to water in each season, if it was measured.
pub data Water {
  wet: Depth? = none,
  dry: Depth? = none,
  // The dry season level is somewhere below the end of the last layer.
  dries_up: Bool = false,
} where not dries_up or dry is none, "a well that dries up has no dry season level"

pub data Well {
  name: Text,
  position: Position,
  ground: Height,
  layers: Layers,
  // The hole stops short of layers that deeper wells on either side may have in common.
  is_short: Bool = false,
  water: Water = Water {},
  // The depth of the pump's intake, if the well has a pump.
  intake: Depth? = none,
}
  where water.is_in_order(), "the dry season level can't be above the wet season level",
    water.fits(layers), "a well that dries up can't have its wet season level below its layers"

pub Layer is Json { bottom as "bottom_cm" }

pub Water is Json {
  wet as "wet_cm"
  dry as "dry_cm"
}

pub Well is Json {
  position as "position_cm"
  ground as "ground_cm"
  intake as "intake_cm"
}

pub fn Water.is_in_order(self) -> Bool {
  if @wet is some(wet) and @dry is some(dry) { wet <= dry } else { true }
}

// A well can only dry up if it holds water in the wet season.
pub fn Water.fits(self, layers: [Layer]) -> Bool {
  not @dries_up or (@wet else 0) <= top_of(layers, layers.size)
}

pub fn Water.levels(self) -> Levels {
  if @dries_up { return Levels { wet: @wet, dry: :dries_up } }
  dry: DryLevel = if @dry is some(depth) { :at(depth) } else { :unknown }
  Levels { wet: @wet, dry }
}

// The depth at which a layer begins. For the one after the last, that's the bottom of the hole.
pub fn top_of(layers: [Layer], at: Size) -> Depth {
  require at <= layers.size

  if at == 0 { 0 } else { layers[at - 1].bottom }
}

pub fn Well.depth(self) -> Depth { top_of(@layers, @layers.size) }

// The dry season water is at least this far down.
pub fn Well.least_dry_level(self) -> Depth? {
  if @water.dries_up { @depth() } else { @water.dry }
}

// What `least_dry_level` means, for claims: a well that dries up has its bottom stand in for its
// level. It's kept apart so that one slip can't change both.
pub spec fn Well.dry_figure(self) -> Depth? {
  if @water.dries_up { @layers.last()?.bottom } else { @water.dry }
}

pub type LayersError =
  | empty
  | unknown_material(Text)
  | bad_depth(Material)
  | not_deeper(Layer, above: Depth)
  | short_alone
  | short_too_early

pub fn LayersError.message(self) -> Text {
  match self {
    :empty => "List the layers from the top, as in: clay 4.5, sand 12, rock 30"
    :unknown_material(word) => "\"{word}\" isn't clay, sand or rock."
    :bad_depth(material) =>
      "After {material.name}, give the depth in metres at which it ends, and then a comma."
    :not_deeper(layer, above) => "The {layer.material.name} can't end at {metres(layer.bottom)} m, as it begins at {metres(above)} m."
    :short_alone => "List the layers before short, as in: clay 3, sand 10, short"
    :short_too_early => "Put short after the last layer, as in: clay 3, sand 10, short"
  }
}

// The last entry in a short well's list of layers.
const short_word = "short"

// Reads each layer's material and the depth at which it ends, as in "clay 4.5, sand 12, rock 30",
// and whether `short` follows them. Of several mistakes, it reports the first.
pub fn parse_log(text: Str) -> (Layers, Bool) {
  entries = text.split(',').map(entry => entry.trim()).filter(entry => not entry.is_blank())
  if entries.is_empty() { fail LayersError.empty }

  var layers = List<Layer>()
  for at, entry in entries {
    if entry.equals_no_case_ascii(short_word) {
      if at < entries.size - 1 { fail LayersError.short_too_early }
      if at == 0 { fail LayersError.short_alone }
      return (layers, true)
    }

    layer = parse_layer(entry)
    above = top_of(layers, layers.size)
    if layer.bottom <= above { fail LayersError.not_deeper(layer, above) }
    layers.push(layer)
  }

  (layers, false)
}

fn parse_layer(entry: Str) -> Layer {
  (word, rest) = entry.cut(' ')
  material = Material.from_name(word.lower_ascii()) else fail LayersError.unknown_material(word)
  centimetres = parse_metres(rest else "") else fail LayersError.bad_depth(material)
  bottom = Depth.of(centimetres) else fail LayersError.bad_depth(material)
  Layer { material, bottom }
}

pub fn format_log(layers: [Layer], is_short: Bool) -> Text {
  var entries = layers.map(layer => "{layer.material.name} {metres(layer.bottom)}")
  if is_short { entries.push(short_word) }
  entries.join(", ")
}
