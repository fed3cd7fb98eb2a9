// The exact figures for the spot where the trial well stands.
import extra/term_ui as ui
import extra/tui { Run }
import ./app { App }
import ./forecast { Stratum }
import ./length { metres }
import ./levels { DryLevel, Level }
import ./palette
import ./pump { Pipework, Verdict }
import ./survey { Outlook }

pub const width = 32

pub fn show(edit app: App) {
  well = app.selected_well().map(at => copy app.survey.section.sites[at].well)
  title = if well is some(real) { real.name } else { "Trial well" }
  ui.panel(title, width: :fixed(width), height: :fill, () => {
    figure(
      if well is none { "Expected at" } else { "Recorded at" },
      "{metres(app.trial.position)} m",
    )
    outlook = app.outlook() else return ui.text(
      "\nNothing is predicted beyond the outermost wells.",
      style: palette.caution,
    )

    found = outlook.found
    figure("Ground height", "{metres(found.ground)} m")
    figure("Wet season water", level_text(found.water.wet))
    figure("Dry season water", dry_level_text(found.water.dry))

    pipework = app.survey.pipework
    show_pipes_needed(outlook, pipework)
    if well?.intake is some(intake) {
      show_intake("Recorded intake", intake, pipework.judge(intake, found.water), outlook, pipework)
    }

    if outlook.pump is some(fitted) and app.shows_trial_pump() {
      title_of_intake = "Intake, {fitted.pipes.with_noun("pipe", "pipes")}"
      show_intake(title_of_intake, fitted.intake, fitted.verdict, outlook, pipework)
    }

    ui.separator()
    app.layer = ui.list("layers", found.strata.size, app.layer, takes_focus: false, index => {
      stratum_row(found.strata[index])
    })

    ui.label("Unknown below {metres(found.known_depth())} m", style: palette.muted)
  })
}

fn figure(name: Str, value: Str) {
  ui.row(gap: 1, () => {
    ui.label(name, width: :fill)
    ui.label(value, style: palette.strong)
  })
}

fn level_text(level: Level?) -> Text {
  if level is some(depth) { "{metres(depth)} m down" } else { "unknown" }
}

fn dry_level_text(level: DryLevel) -> Text {
  match level {
    :unknown | :at(_) => level_text(level.exact())
    :over(least) => "over {metres(least)} m"
    :dries_up => "dries up"
  }
}

fn show_pipes_needed(outlook: Outlook, pipework: Pipework) {
  count = outlook.pipes_needed else return figure("Pipes needed", "unknown")
  figure("Pipes needed", "{count} × {metres(pipework.pipe_length)} m")
  if count * pipework.pipe_length > outlook.found.hole_depth() {
    ui.text("? Longer than the known layers", style: palette.caution)
  }
}

fn show_intake(name: Str, intake: Int, verdict: Verdict, outlook: Outlook, pipework: Pipework) {
  figure(name, "{metres(intake)} m down")
  is_too_deep = intake > outlook.found.hole_depth()
  may_be_perched = outlook.found.may_be_perched and verdict is not :above_water
  match verdict {
    :above_water => ui.text("! ABOVE DRY SEASON WATER", style: palette.alarm)
    :level_unknown => ui.text("? Can't tell if it runs dry", style: palette.caution)
    :within_margin if pipework.margin == 0 =>
      ui.text("? At the dry season level", style: palette.caution)
    :within_margin =>
      ui.text("? Less than {metres(pipework.margin)} m under water", style: palette.caution)
    :safe if is_too_deep or may_be_perched => {}
    :safe => ui.text("Under water all year", style: palette.fine)
  }

  if is_too_deep { ui.text("? Below the known layers", style: palette.caution) }
  if may_be_perched { ui.text("? Water may be perched", style: palette.caution) }
}

// Deep layers' rows wrap, and a no-break space keeps the note in one piece.
fn stratum_row(stratum: Stratum) {
  depths = "{metres(stratum.top)}–{metres(stratum.bottom)} m"
  note = match stratum.taper {
    none => ""
    some(:to_left) => " ◂\u{a0}thins"
    some(:to_right) => " thins\u{a0}▸"
  }

  mark = if stratum.is_below_hole { " expected" } else { "" }
  ui.styled_text([
    palette.stratum_swatch(stratum),
    Run { text: " {stratum.material.name} {depths}{mark}{note}" },
  ])
}
