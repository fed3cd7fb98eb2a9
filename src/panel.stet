// The exact figures for the spot where the trial well stands.
import extra/term_ui as ui
import extra/tui { Run }
import ./app { App }
import ./forecast { Forecast }
import ./length { metres }
import ./levels { DryLevel, Level }
import ./palette
import ./pump { Pipework }
import ./remark { Remark, on_intake, on_pipes_needed }
import ./stratum { Stratum }
import ./survey { Outlook }

pub const width = 32

pub fn show(edit app: App) {
  well = app.selected_well().map(at => copy app.survey.section.sites[at].well)
  title = if well is some(real) { real.name } else { "Trial well" }
  ui.panel(title, width: :fixed(width), height: :fill, () => {
    figure(
      if well is none { "Expected at" } else { "Recorded at" },
      "{metres(app.trial.position)} m",
    )
    outlook = app.outlook() else return ui.text(
      "\nNothing is predicted beyond the outermost wells.",
      style: palette.caution,
    )

    found = outlook.found
    figure("Ground height", "{metres(found.ground)} m")
    figure("Wet season water", level_text(found.water.wet))
    figure("Dry season water", dry_level_text(found.water.dry))

    pipework = app.survey.pipework
    show_pipes_needed(outlook, pipework)
    if well?.intake is some(intake) { show_intake("Recorded intake", intake, found, pipework) }

    if outlook.pump is some(fitted) and app.shows_trial_pump() {
      title_of_intake = "Intake, {fitted.pipes.with_noun("pipe", "pipes")}"
      show_intake(title_of_intake, fitted.intake, found, pipework)
    }

    ui.separator()
    app.layer = ui.list("layers", found.strata.size, app.layer, takes_focus: false, index => {
      stratum_row(found.strata[index])
    })

    ui.label("Unknown below {metres(found.known_depth())} m", style: palette.muted)
  })
}

fn figure(name: Str, value: Str) {
  ui.row(gap: 1, () => {
    ui.label(name, width: :fill)
    ui.label(value, style: palette.strong)
  })
}

fn level_text(level: Level?) -> Text {
  if level is some(depth) { "{metres(depth)} m down" } else { "unknown" }
}

fn dry_level_text(level: DryLevel) -> Text {
  match level {
    :unknown | :at(_) => level_text(level.exact())
    :over(least) => "over {metres(least)} m"
    :dries_up => "dries up"
  }
}

fn show_pipes_needed(outlook: Outlook, pipework: Pipework) {
  count = outlook.pipes_needed else return figure("Pipes needed", "unknown")
  figure("Pipes needed", "{count} × {metres(pipework.pipe_length)} m")
  if on_pipes_needed(count, outlook.found, pipework) is some(remark) {
    show_remark(remark, pipework)
  }
}

fn show_intake(name: Str, intake: Int, found: Forecast, pipework: Pipework) {
  figure(name, "{metres(intake)} m down")
  for remark in on_intake(intake, found, pipework) { show_remark(remark, pipework) }
}

fn show_remark(remark: Remark, pipework: Pipework) {
  match remark {
    :above_water => ui.text("! ABOVE DRY SEASON WATER", style: palette.alarm)
    :level_unknown => caution("Can't tell if it runs dry")
    :at_dry_level => caution("At the dry season level")
    :within_margin => caution("Less than {metres(pipework.margin)} m under water")
    :under_water_all_year => ui.text("Under water all year", style: palette.fine)
    :below_known_layers => caution("Below the known layers")
    :may_be_perched => caution("Water may be perched")
    :longer_than_known_layers => caution("Longer than the known layers")
  }
}

fn caution(words: Str) { ui.text("? {words}", style: palette.caution) }

// Deep layers' rows wrap, and a no-break space keeps the note in one piece.
fn stratum_row(stratum: Stratum) {
  depths = "{metres(stratum.top)}–{metres(stratum.bottom)} m"
  note = match stratum.taper {
    none => ""
    some(:to_left) => " ◂\u{a0}thins"
    some(:to_right) => " thins\u{a0}▸"
  }

  mark = if stratum.is_below_hole { " expected" } else { "" }
  ui.styled_text([
    palette.stratum_swatch(stratum),
    Run { text: " {stratum.material.name} {depths}{mark}{note}" },
  ])
}
