// The pinboard, on which the pinned records are laid out with the sums between them.
import extra/term_ui as ui
import extra/tui { Run }
import ./app { App }
import ./handbook
import ./look { run }
import ./records { Minute, Record }
import ./workings { Step, Working }

pub fn show(edit app: App) {
  laid_out = workings.work_out(app.audit.dealt.file, app.audit.pins)
  ui.panel("Pinboard", height: :fill, () => {
    if laid_out.is_empty() {
      return ui.label(" Nothing is pinned. Press Space on a record to pin it.", style: look.muted)
    }

    app.board_row = ui.list("pins", laid_out.size, app.board_row, takes_focus: false, item => {
      // Spotting the sum that's broken is the player's job.
      pin(app.audit.dealt.file, laid_out[item], marks_broken: false)
    })
  })

  look.notice(app.notice)
  look.key_row([
    ("↑↓", "move"),
    ("Space", "unpin"),
    ("c", "clear"),
    ("a", "accuse"),
    ("Esc", "back"),
  ])
  if laid_out.get(app.board_row) is some(working) and ui.is_pressed(:char(' ')) {
    app.audit.toggle_pin(working.at)
  }

  if ui.is_pressed(:char('c')) { app.audit.unpin_all() }
  if ui.is_pressed(:char('a')) { app.accuse() }
  if look.is_back_pressed() or ui.is_pressed(:char('b')) { app.page = :desk }
}

// A pinned record, below the waits that lead to it.
pub fn pin(file: [Record], working: Working, marks_broken: Bool) {
  for row in sum_rows(file, working, marks_broken) { look.line(row) }
  look.line(pin_row(file, working.at))
}

pub fn sum_rows(file: [Record], working: Working, marks_broken: Bool) -> List<List<Run>> {
  working.steps.map(step => if marks_broken and step.shortfall(file[working.at]) is some(minutes) {
    [run(" ✗ {step_text(file, step)}, {minutes} min short", look.alarm)]
  } else {
    [run(" │ {step_text(file, step)}", look.muted)]
  })
}

pub fn pin_row(file: [Record], at: Size) -> List<Run> {
  [run(" ● ", look.pinned)] + look.record_runs(file, at)
}

fn step_text(file: [Record], step: Step) -> Text {
  thing = step.start.thing
  rule = handbook.rule_for(thing).number()
  wait = "{thing.title()} needs {step.start.wait} min after {records.reference(file, step.from)} (rule {rule})"
  if step.ready is some(time) { "{wait}: {records.clock(Minute(time))} at best" } else { wait }
}
