// The state of the interface, and what the mechanic can do to it. This module knows nothing about
// the screen.
import ./example
import ./form { Field, Form, Mistake }
import ./link { Link }
import ./section { LinkRefusal, PositionTaken, Section, differs_only_between }
import ./site { Ends, all_ends }
import ./slide { Direction }
import ./survey { Outlook, Survey, Trial }

pub type Mode =
  | browsing
  | filling(Form)
  | confirming_discard(Form)
  | confirming_removal(Size)
  | linking(Linker)

// The two wells that the mechanic is linking, and the layer in each that he's pointing at.
pub data Linker { ends: Ends, chosen: Link = Link { left: 0, right: 0 } }

// What undo or redo brings back.
pub data Version { survey: Survey, trial: Trial }

pub data App {
  survey: Survey = Survey {},
  // The interface copies the App at every key, so these are shared.
  history: List<Frozen<Version>> = [],
  undone: List<Frozen<Version>> = [],
  mode: Mode = :browsing,
  // The trial well is also the cursor: while it stands on a real well, that well is selected.
  trial: Trial = Trial {},
  // The selected layer among those that the trial well meets.
  layer: Size = 0,
  // Whether the picture is enlarged around the selected layer.
  is_zoomed: Bool = false,
  // Why the latest change isn't in the file, if it isn't.
  save_problem: Text? = none,
  // What came of the last key.
  notice: Text = "",
}

pub fn App.new(take survey: Survey) -> App {
  position = survey.section.sites.first()?.well.position else 0
  App { survey, trial: Trial { position } }
}

pub fn App.outlook(self) -> Outlook? { @survey.outlook(@trial) }

pub fn App.selected_well(self) -> Size? { @survey.section.well_at(@trial.position) }

// At a real well, the trial well's pump would only confuse, unless the mechanic has asked to try
// one.
pub fn App.shows_trial_pump(self) -> Bool { @selected_well() is none or @trial.pipes is not none }

// Either nothing has changed, or one undo would bring the survey and its history back, and there's
// nothing left to redo.
spec fn can_undo(before: App, after: App) -> Bool {
  if after.survey == before.survey {
    return after.history == before.history and after.undone == before.undone
  }

  has_gained(before.history, after.history, before.survey) and after.undone.is_empty()
}

// Every change to the survey comes through here, so that it can be undone.
fn App.change(edit self, take survey: Survey) {
  claim @survey == old survey and can_undo(old self, self)

  if survey == @survey { return }
  @history.push(@switch_to(Version { survey, trial: @trial }))
  @undone.clear()
}

// Returns the version that it replaces.
fn App.switch_to(edit self, take version: Version) -> Frozen<Version> {
  Frozen.of(Version {
    survey: replace(edit @survey, version.survey),
    trial: replace(edit @trial, version.trial),
  })
}

// The list is one longer, and this survey is its latest.
spec fn has_gained(before: [Frozen<Version>], after: [Frozen<Version>], survey: Survey) -> Bool {
  after.size == before.size + 1
    and after[..before.size] == before
    and after[before.size].survey == survey
}

pub fn App.undo(edit self) {
  claim if (old @history).last() is some(latest) {
    @survey == latest.survey
      and @history == (old @history)[..(old @history).size - 1]
      and has_gained(old @undone, @undone, old @survey)
  } else {
    @survey == old @survey and @history.is_empty() and @undone == old @undone
  }

  version = @history.pop() else return @notice.add("There's nothing to undo.")
  @undone.push(@switch_to(version))
  @notice = "Undid the last change. Press r to redo it."
}

pub fn App.redo(edit self) {
  claim if (old @undone).last() is some(latest) {
    @survey == latest.survey
      and @undone == (old @undone)[..(old @undone).size - 1]
      and has_gained(old @history, @history, old @survey)
  } else {
    @survey == old @survey and @undone.is_empty() and @history == old @history
  }

  version = @undone.pop() else return @notice.add("There's nothing to redo.")
  @history.push(@switch_to(version))
  @notice = "Redid the change."
}

// This is only here to be proved. Undo and then redo leaves the wells, links and pipes as they
// were.
pub fn redo_reverses_undo(before: App) -> Bool {
  require not before.history.is_empty()
  claim result

  var app = copy before
  app.undo()
  app.redo()
  app.survey == before.survey
}

pub fn App.load_example(edit self) {
  claim can_undo(old self, self)

  @change(Survey { ..@survey, section: example.village() })
  @trial = Trial { position: 22_000 }
}

pub fn App.slide(edit self, direction: Direction) {
  @slide_by(direction, slide.usual_step(@survey.section, @trial.position, direction))
}

pub fn App.slide_by(edit self, direction: Direction, step: Size) {
  @trial.position = slide.slide(@survey.section, @trial.position, direction, step)
}

pub fn App.jump_to_well(edit self, direction: Direction) {
  @trial.position = slide.next_well(@survey.section, @trial.position, direction) else return
}

pub fn App.try_more_pipes(edit self, extra: Int) {
  outlook = @outlook() else return
  @trial.pipes = max((outlook.pump?.pipes else 0) + extra, 1)
}

pub fn App.start_adding(edit self) {
  is_spot_free = @selected_well() is none
  @mode = :filling(Form.new_well(if is_spot_free { @trial.position } else { none }))
}

pub fn App.start_correcting(edit self) {
  at = @selected_well() else return @notice.add("Move to a real well with Tab, to edit it.")
  @mode = :filling(Form.correct_well(at, @survey.section.sites[at].well))
}

pub fn App.start_removing(edit self) {
  at = @selected_well() else return @notice.add("Move to a real well with Tab, to delete it.")
  @mode = :confirming_removal(at)
}

pub fn App.remove_well(edit self, at: Size) {
  claim can_undo(old self, self)

  var survey = copy @survey
  survey.section.remove(at)
  @notice = "Deleted {@survey.section.sites[at].well.name}. Press u to undo."
  @change(survey)
  @mode = :browsing
}

// Asks first, if that would lose something that was typed for a well or the pipes.
pub fn App.cancel(edit self, form: Form) {
  is_changed = form.holds_work() and form.answers != form.opened_with
  @mode = if is_changed { :confirming_discard(form) } else { :browsing }
}

// If there's a mistake, the form stays open, and this returns the field to correct.
pub fn App.submit(edit self, form: Form) -> Field? {
  claim can_undo(old self, self)
  claim if result is not none { @survey == old @survey and @mode == old @mode }
  claim if @survey.section.link_count() < (old @survey).section.link_count() {
    not @notice.is_empty()
  }

  @apply(form) catch e {
    mistake = match e {
      Mistake(found) => found
      PositionTaken(taken) => Mistake {
        field: :position,
        message: "{taken.name} is already at that position.",
      }
    }

    @notice = mistake.message
    return mistake.field
  }

  @mode = :browsing
  none
}

fn App.apply(edit self, form: Form) {
  var survey = copy @survey, position = @trial.position
  match form.purpose {
    :new_well => {
      at = survey.section.add(form.read_well())
      position = survey.section.sites[at].well.position
    }
    :correct_well(before) => {
      at = survey.section.correct(before, form.read_well())
      position = survey.section.sites[at].well.position
    }
    :go_to => position = form.read_position()
    :pipework => survey.pipework = form.read_pipework()
  }

  lost = @survey.section.link_count() - survey.section.link_count()
  if lost > 0 {
    @notice = "That removed {lost.with_noun("link", "links")}. Press l to link again, or u to undo."
  }

  @change(survey)
  @trial.position = position
}

// Opens the gap that the trial well is in, or else the nearest one.
pub fn App.start_linking(edit self) {
  sites = @survey.section.sites
  if sites.size < 2 { return @notice.add("Add a second well first.") }
  passed = sites.count(site => site.well.position <= @trial.position)
  @mode = :linking(Linker { ends: Ends.of_gap((passed - 1).clamp(0, sites.size - 2)) })
  @is_zoomed = false
}

pub fn App.link_next_wells(edit self, linker: Linker, direction: Direction) {
  choices = all_ends(@survey.section.sites)
  at = choices.find(linker.ends) else panic("the wells don't change while they're being linked")
  @mode = :linking(Linker { ends: choices[(at + direction.sign).floor_mod(choices.size)] })
}

// Links the chosen layers and moves on to the next two, or unlinks them if they're linked.
pub fn App.toggle_link(edit self, linker: Linker) {
  spec before = (old @survey).section
  claim can_undo(old self, self)
  claim differs_only_between(before.sites, @survey.section.sites, linker.ends)

  // A link that's in the way isn't removed to make room.
  claim every other in before.links(linker.ends) {
    other == linker.chosen or @survey.section.links(linker.ends).has(other)
  }

  claim if before.links(linker.ends).any(other => linker.chosen.crosses(other)) {
    @survey == old @survey
  }

  (ends, chosen) = (linker.ends, linker.chosen)
  var survey = copy @survey
  if survey.section.links(ends).has(chosen) {
    survey.section.unlink(ends, chosen)
    @notice = "Unlinked {chosen.left + 1} ↔ {chosen.right + 1}."
    return @change(survey)
  }

  survey.section.link(ends, chosen) catch refusal {
    @notice = "Refused: {explain(refusal, survey.section, ends)}."
    return
  }

  next = Link {
    left: min(chosen.left + 1, survey.section.sites[ends.left].well.layers.size - 1),
    right: min(chosen.right + 1, survey.section.sites[ends.right].well.layers.size - 1),
  }

  @mode = :linking(Linker { ends, chosen: next })
  @notice = "Linked {chosen.left + 1} ↔ {chosen.right + 1}."
  @change(survey)
}

fn explain(refusal: LinkRefusal, section: Section, ends: Ends) -> Text {
  match refusal {
    :different_materials => "those layers are of different materials"
    :crosses(other) => "that would cross the link {other.left + 1} ↔ {other.right + 1}"
    :crosses_chain(found) if found.pair == ends =>
      "that would cross the chain {name_layers(section, found.pair, found.chain)}"
    :crosses_chain(found) =>
      "that would make a chain cross the link {name_layers(section, found.pair, found.link)}"
  }
}

fn name_layers(section: Section, ends: Ends, link: Link) -> Text {
  (left, right) = (section.sites[ends.left].well, section.sites[ends.right].well)
  "{left.name}'s {link.left + 1} ↔ {right.name}'s {link.right + 1}"
}
