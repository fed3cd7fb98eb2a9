import ./example
import ./samples { Sketch }

fn school_with(field: Field, text: Str) -> Form {
  var form = Form.correct_well(0, example.village().sites[0].well)
  for edit answer in form.answers {
    if answer.field == field { answer.text = text }
  }

  form
}

test "a well's form reads back as that well" (sketch: Sketch) {
  expect Form.correct_well(0, sketch.well()).read_well() == sketch.well()
}

test "a mistake is pinned on its field" {
  (field, text): (Field, Str) = each(
    (Field.well_name, " "),
    (Field.position, ""),
    (Field.position, "20000001"),
    (Field.ground, "high"),
    (Field.ground, "-20001"),
    (Field.layers, "clay 9, sand 4"),
    (Field.wet, "-1"),
    (Field.wet, "dry"),
    (Field.dry, "9.99"),
    (Field.dry, "dry 12"),
    (Field.intake, "1.234"),
    (Field.intake, "20001"),
  )
  expect school_with(field, text).read_well() fails Mistake { field: wrong, .. } and wrong == field
}

test "a water level or an intake may be left out, and the ground may be below the sea" {
  expect school_with(:dry, " ").read_well().water == Water { wet: 1000 }
  expect school_with(:intake, "").read_well().intake is none
  expect school_with(:ground, "-20.5").read_well().ground == -2050
}

test "a pipe has some length" {
  var form = Form.for_pipework(Pipework {})
  expect form.read_pipework() == Pipework {}
  form.answers[0].text = "0"
  expect form.read_pipework() fails Mistake { field: :pipe_length, .. }
}

test "dry, in any letter case, says that the well dries up" {
  well = school_with(:dry, each("dry", "Dry", " DRY ")).read_well()
  expect well.water == Water { wet: 1000, dries_up: true }
}
