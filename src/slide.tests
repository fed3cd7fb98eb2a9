import ./example
import ./test_helpers/samples { neighbors, well_at }

test "the step is a round part of the line" {
  expect usual_step(example.village(), 0, :right) == 1000
  expect usual_step(neighbors("clay 1", "clay 1"), 0, :left) == 200
  expect usual_step(Section.new(), 0, :right) == 1
}

test "sliding stops at each real well" {
  var section = neighbors("clay 1", "clay 1")
  _ = section.add(well_at(33, "clay 1"))
  expect slide(section, 3000, :right, 1000) == 3300 and slide(section, 3300, :right, 1000) == 4000
  expect slide(section, 4000, :left, 1000) == 3300 and slide(section, 3300, :left, 1000) == 3000
}

test "sliding goes one step past the end, and comes straight back" {
  section = neighbors("clay 1", "clay 1")
  expect slide(section, 0, :left, 200) == -200 and slide(section, -200, :left, 200) == -200
  expect slide(section, 10_000, :right, 200) == 10_200
  expect slide(section, 900_000, :left, 200) == 10_000
  expect slide(Section.new(), 0, :right, 1) == 0
}

test "a short gap in a long line isn't skipped" {
  var section = neighbors("clay 1", "clay 1")
  _ = section.add(well_at(9000, "clay 1"))
  expect usual_step(section, 10_000, :left) == 2000
  expect usual_step(section, 10_000, :right) == 20_000
}
