// The pinboard, on which the pinned records are laid out with the sums between them.
import extra/term_ui as ui
import ./app { App }
import ./audit { Audit }
import ./handbook
import ./look { run }
import ./records { Minute, Record }
import ./workings { Step, Working }

pub fn show(edit app: App) {
  laid_out = workings.work_out(app.audit.dealt.file, app.audit.pins)
  ui.panel("Pinboard", height: :fill, () => {
    if laid_out.is_empty() {
      return ui.label(" Nothing is pinned. Press Space on a record to pin it.", style: look.muted)
    }

    app.board_row = ui.list("pins", laid_out.size, app.board_row, takes_focus: false, item => {
      pin(app.audit, laid_out[item])
    })
  })

  look.notice(app.notice)
  look.key_row([
    ("↑↓", "move"),
    ("Space", "unpin"),
    ("c", "clear"),
    ("a", "accuse"),
    ("Esc", "back"),
  ])
  if laid_out.get(app.board_row) is some(working) and ui.is_pressed(:char(' ')) {
    app.audit.toggle_pin(working.at)
  }

  if ui.is_pressed(:char('c')) { app.audit.unpin_all() }
  if ui.is_pressed(:char('a')) { app.accuse() }
  if look.is_back_pressed() or ui.is_pressed(:char('b')) { app.page = :desk }
}

// A pinned record, below the waits that lead to it. Spotting the one that's broken is the player's
// job, so that's only marked once the case is closed.
pub fn pin(audit: Audit, working: Working) {
  file = audit.dealt.file
  for step in working.steps {
    if audit.is_closed and step.shortfall(file[working.at]) is some(minutes) {
      ui.label(" ✗ {step_text(file, step)}, {minutes} min short", style: look.alarm)
    } else {
      ui.label(" │ {step_text(file, step)}", style: look.muted)
    }
  }

  look.line([run(" ● ", look.pinned)] + look.record_runs(file, working.at))
}

fn step_text(file: [Record], step: Step) -> Text {
  thing = step.start.thing
  rule = handbook.rule_for(thing).number()
  wait = "{thing.title()} needs {step.start.wait} min after {records.reference(file, step.from)} (rule {rule})"
  if step.ready is some(time) { "{wait}: {records.clock(Minute(time))} at best" } else { wait }
}
