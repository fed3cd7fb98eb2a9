// The state of the interface, and what the mechanic can do to it. This module knows nothing about
// the screen.
import ./example
import ./slide { Direction }
import ./survey { Outlook, Survey, Trial }

pub data App {
  survey: Survey = Survey {},
  // The trial well is also the cursor: while it stands on a real well, that well is selected.
  trial: Trial = Trial {},
  // The selected layer among those that the trial well meets.
  layer: Size = 0,
  // Whether the picture is enlarged around the selected layer.
  is_zoomed: Bool = false,
  // What came of the last key.
  notice: Text = "",
}

pub fn App.new(take survey: Survey) -> App {
  position = survey.section.sites.first()?.well.position else 0
  App { survey, trial: Trial { position } }
}

pub fn App.outlook(self) -> Outlook? { @survey.outlook(@trial) }

pub fn App.selected_well(self) -> Size? { @survey.section.well_at(@trial.position) }

// At a real well, the trial well's pump would only confuse, unless the mechanic has asked to try
// one.
pub fn App.shows_trial_pump(self) -> Bool { @selected_well() is none or @trial.pipes is not none }

pub fn App.load_example(edit self) {
  @survey.section = example.village()
  @trial = Trial { position: 22_000 }
}

pub fn App.slide(edit self, direction: Direction, step: Size) {
  @trial.position = slide.slide(@survey.section, @trial.position, direction, step)
}

pub fn App.jump_to_well(edit self, direction: Direction) {
  @trial.position = slide.next_well(@survey.section, @trial.position, direction) else return
}

pub fn App.try_more_pipes(edit self, extra: Int) {
  outlook = @outlook() else return
  @trial.pipes = max((outlook.pump?.pipes else 0) + extra, 1)
}
