// Forms: what each one asks, and how the answers are checked.
import unicode
import ./length { Depth, Height, Position, metres, parse_metres }
import ./pump { PipeLength, Pipework }
import ./well { Water, Well, format_log, parse_log }

pub table Field | label: Str         | hint: Str {
  well_name     | "Name"             | "as in School"
  position      | "Position"         | "metres along the line"
  ground        | "Ground height"    | "metres above sea level, or any fixed mark"
  layers        | "Layers"           | "where each ends, as in clay 3, sand 10, short (optional)"
  wet           | "Wet season water" | "metres down, or blank if unknown"
  dry           | "Dry season water" | "metres down, dry if it dries up, or blank if unknown"
  intake        | "Pump intake"      | "metres down, or blank if there's no pump"
  pipe_length   | "Length of a pipe" | "metres"
  margin        | "Intake margin"    | "metres below the dry season water"
}

// The dry season answer for a well that dries up.
const dry_word = "dry"

pub data Answer { field: Field, text: Text = "" }

pub type Purpose = new_well | correct_well(Size) | go_to | pipework

pub data Form {
  purpose: Purpose,
  title: Text,
  answers: List<Answer>,
  opened_with: List<Answer>,
  // The program filled in the position, and the mechanic hasn't yet typed in it or edited it.
  is_position_offered: Bool = false,
}

pub data Mistake { field: Field, message: Text }

fn Form.open(purpose: Purpose, title: Str, answers: [Answer]) -> Form {
  Form { purpose, title, answers, opened_with: answers }
}

pub fn Form.new_well(position: Position?) -> Form {
  answers: List<Answer> = [
    Answer { field: :well_name },
    Answer { field: :position, text: metres_or_blank(position) },
    Answer { field: :ground },
    Answer { field: :layers },
    Answer { field: :wet },
    Answer { field: :dry },
    Answer { field: :intake },
  ]
  Form { ..Form.open(:new_well, "Add a well", answers), is_position_offered: position is not none }
}

pub fn Form.correct_well(at: Size, well: Well) -> Form {
  answers: List<Answer> = [
    Answer { field: :well_name, text: well.name },
    Answer { field: :position, text: metres(well.position) },
    Answer { field: :ground, text: metres(well.ground) },
    Answer { field: :layers, text: format_log(well.layers, well.is_short) },
    Answer { field: :wet, text: metres_or_blank(well.water.wet) },
    Answer { field: :dry, text: dry_answer(well.water) },
    Answer { field: :intake, text: metres_or_blank(well.intake) },
  ]
  Form.open(:correct_well(at), "Edit {well.name}", answers)
}

pub fn Form.go_to() -> Form {
  Form.open(:go_to, "Move the trial well", [Answer { field: :position }])
}

pub fn Form.for_pipework(pipework: Pipework) -> Form {
  answers: List<Answer> = [
    Answer { field: :pipe_length, text: metres(pipework.pipe_length) },
    Answer { field: :margin, text: metres(pipework.margin) },
  ]
  Form.open(:pipework, "Pipes", answers)
}

// Whether its answers are worth keeping, so that the mechanic is told before they're lost. A
// position to go to isn't.
pub fn Form.holds_work(self) -> Bool {
  match @purpose {
    :new_well | :correct_well(_) | :pipework => true
    :go_to => false
  }
}

pub fn Form.clear_position(edit self) {
  for edit answer in @answers {
    if answer.field is :position { answer.text.clear() }
  }
}

// The title, and then a line for each answer that isn't blank.
pub fn Form.as_typed(self) -> Text {
  var text = copy @title
  for answer in @answers {
    if not answer.text.is_blank() { text.add("\n  {answer.field.label}: {answer.text}") }
  }

  text
}

fn metres_or_blank(centimetres: Int?) -> Text {
  if centimetres is some(length) { metres(length) } else { "" }
}

fn dry_answer(water: Water) -> Text {
  if water.dries_up { dry_word } else { metres_or_blank(water.dry) }
}

pub fn Form.read_well(self) -> Well {
  name = unicode.trim(@text(:well_name))
  if name.is_empty() {
    fail Mistake { field: :well_name, message: "Give the well a name." }
  }

  position = @read_position()
  ground = Height.of(@read_length(:ground)) else fail out_of_range(:ground)
  (layers, is_short) = parse_log(@text(:layers)) catch e {
    fail Mistake { field: :layers, message: e.message() }
  }

  water = @read_water()
  if not water.is_in_order() {
    fail Mistake {
      field: :dry,
      message: "The water can't be nearer the ground in the dry season than in the wet.",
    }
  }

  if not water.fits(layers) {
    fail Mistake {
      field: :dry,
      message: "A well that dries up can't have its wet season water below its last layer.",
    }
  }

  Well { name, position, ground, layers, is_short, water, intake: @read_optional_depth(:intake) }
}

fn Form.read_water(self) -> Water {
  wet = @read_optional_depth(:wet)
  if @text(:dry).trim().equals_no_case_ascii(dry_word) { return Water { wet, dries_up: true } }
  Water { wet, dry: @read_optional_depth(:dry) }
}

pub fn Form.read_position(self) -> Position {
  Position.of(@read_length(:position)) else fail out_of_range(:position)
}

pub fn Form.read_pipework(self) -> Pipework {
  pipe_length = PipeLength.of(@read_depth(:pipe_length))
    else fail Mistake { field: :pipe_length, message: "A pipe must be longer than 0 m." }
  Pipework { pipe_length, margin: @read_depth(:margin) }
}

fn Form.text(self, field: Field) -> Str {
  answer =
    @answers.first_where(each => each.field == field) else panic("the form asks for this field")
  answer.text
}

fn Form.read_length(self, field: Field) -> Int {
  parse_metres(@text(field)) else fail Mistake {
    field,
    message: "{field.label} needs a number of metres with at most two decimals, as in 12.5",
  }
}

fn Form.read_depth(self, field: Field) -> Depth {
  length = @read_length(field)
  if length < 0 {
    fail Mistake { field, message: "{field.label} can't be less than 0." }
  }

  Depth.of(length) else fail out_of_range(field)
}

fn Form.read_optional_depth(self, field: Field) -> Depth? {
  if @text(field).is_blank() { none } else { @read_depth(field) }
}

fn out_of_range(field: Field) -> Mistake {
  Mistake { field, message: "{field.label} is far too large for a well." }
}
