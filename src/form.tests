import ./example
import ./test_helpers/samples { Sketch }

fn school_with(field: Field, text: Str) -> Form {
  var form = Form.correct_well(0, example.village().sites[0].well)
  for edit answer in form.answers {
    if answer.field == field { answer.text = text }
  }

  form
}

test "a well's form reads back as that well" (sketch: Sketch) {
  expect Form.correct_well(0, sketch.well()).read_well() == sketch.well()
}

test "a mistake is pinned on its field" {
  (field, text): (Field, Str) = each(
    (Field.well_name, " "),
    (Field.position, ""),
    (Field.position, "20000001"),
    (Field.ground, "high"),
    (Field.ground, "-20001"),
    (Field.layers, "clay 9, sand 4"),
    (Field.wet, "-1"),
    (Field.wet, "dry"),
    (Field.dry, "9.99"),
    (Field.dry, "dry 12"),
    (Field.intake, "1.234"),
    (Field.intake, "20001"),
  )
  expect school_with(field, text).read_well() fails Mistake { field: wrong, .. } and wrong == field
}

test "a water level or an intake may be left out, and the ground may be below the sea" {
  expect school_with(:dry, " ").read_well().water == Water { wet: 1000 }
  expect school_with(:intake, "").read_well().intake is none
  expect school_with(:ground, "-20.5").read_well().ground == -2050
}

test "a pipe has some length" {
  var form = Form.for_pipework(Pipework {})
  expect form.read_pipework() == Pipework {}
  form.answers[0].text = "0"
  expect form.read_pipework() fails Mistake { field: :pipe_length, .. }
}

test "dry, in any letter case, says that the well dries up" {
  well = school_with(:dry, each("dry", "Dry", " DRY ")).read_well()
  expect well.water == Water { wet: 1000, dries_up: true }
}

type Digit = Int where 0 <= it <= 9

// Types a length in one field, and returns the centimetres that the form reads there.
fn read_in(field: Field, text: Str) -> Int? {
  if field is :pipe_length | :margin {
    var form = Form.for_pipework(Pipework {})
    form.answers[if field is :margin { 1 } else { 0 }].text = text
    pipework = form.read_pipework()
    return if field is :margin { pipework.margin } else { pipework.pipe_length }
  }

  well = school_with(field, if field is :layers { "clay {text}" } else { text }).read_well()
  match field {
    :position => well.position
    :ground => well.ground
    :layers => well.depth()
    :wet => Int(try well.water.wet)
    :dry => Int(try well.water.dry)
    :intake => Int(try well.intake)
    :well_name | :pipe_length | :margin => none
  }
}

test "in every field, a length is read exactly if it has at most two decimals, and else refused" (
  decimals: List<Digit>,
  zeros: Digit,
) {
  digits = decimals.first_items(3) + List.filled(zeros % 4, Digit(0))

  // Any length from 12 m to 13 m is between the school's two water levels.
  text = "12.{digits.map(digit => "{digit}").join("")}{each("", "m", " m ")}"
  for field in Field.all.filter(field => field is not :well_name) {
    if digits.size <= 2 {
      expect read_in(field, text) == 1200 + 10 * (digits.get(0) else 0) + (digits.get(1) else 0)
    } else {
      expect read_in(field, text) fails Mistake { field: wrong, .. } and wrong == field
    }
  }
}
