// The wells that the screen's tests start from.
import ./driver { Driver }
import ./keys { add_well, down, erase, escape, go_to }
import ./samples { example_survey }

// The program's own example, with the trial well at School, whose pump is flagged.
pub fn example_driver() -> Driver { Driver.new(example_survey()) }

// These are the keys that add a well that dries up, and a neighbor that doesn't.
pub fn add_pond(intake: Str = "12") -> Text {
  add_well("Pond", "0", "100", "clay 4, sand 12", "6", "Dry", intake)
}

pub fn add_deep() -> Text {
  add_well("Deep", "200", "100", "clay 4, sand 14, rock 40", "8", "22", "27")
}

// Garden is a short well between School and Post, whose five layers are linked to each other.
pub fn unlinked_garden() -> Driver {
  var driver = Driver.new()
  school = "clay 6, sand 15, clay 24, sand 33, rock 48"
  post = "clay 8, sand 19, clay 29, sand 39, rock 52"
  _ = driver.press(add_well("School", "0", "1132", school, "7", "10", "15"))
  _ = driver.press(add_well("Post", "600", "1138", post, "12", "16", "21"))
  _ = driver.press("l     {escape}")
  screen = driver.press(add_well("Garden", "300", "1130", "clay 3, sand 10, short", "5", "8", "12"))
  expect not screen.contains("removed") and driver.app.survey.section.link_count() == 5
  driver
}

// Garden's two layers are linked on both sides too.
pub fn linked_garden() -> Driver {
  var driver = unlinked_garden()
  _ = driver.press("{school_and_garden()}  \t  {escape}")
  driver
}

// What the panel lists at 270 m, once Garden is linked.
pub const layers_at_270 = "clay 3.3, sand 12.3, clay 21.75, sand 31.2, rock 45.3"

// The same wells, but Garden's water is perched, far above the boreholes'.
pub fn perched_garden() -> Driver {
  var driver = linked_garden()
  for (metres, wet, dry, intake) in [(0, 20, 25, 30), (300, 5, 6, 9), (600, 24, 28, 33)] {
    _ = driver.press(
      "{go_to(metres)}e{down.repeat(4)}{erase}{wet}\r{erase}{dry}\r{erase}{intake}\r"
    )
  }

  driver
}

// These are the keys that start linking two of those wells.
pub fn school_and_garden() -> Text { "{go_to(0)}l" }
pub fn garden_and_post() -> Text { "{go_to(300)}l" }
pub fn school_and_post() -> Text { "{go_to(300)}l\t" }
