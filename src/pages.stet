// The screens that are only read.
import extra/term_ui as ui
import ./app { App }
import ./board
import ./look { run }
import ./records
import ./workings

pub fn closed(edit app: App) {
  dealt = app.audit.dealt
  ui.panel("Case closed", height: :fill, () => ui.scroll("closed", () => {
    look.line([
      run(" The false entry is {records.reference(dealt.file, dealt.forged)}.", look.alarm),
    ])
    entry = dealt.file[dealt.forged]
    look.line([run(" It says   ", look.muted), run("{entry.time_text()} {entry.text()}")])
    look.line([
      run(" In truth  ", look.muted),
      run("{dealt.truth.time_text()} {dealt.truth.text()}", look.praise),
    ])
    ui.separator()
    for working in workings.work_out(dealt.file, app.audit.pins) { board.pin(app.audit, working) }
  }))

  look.key_row([("↑↓", "scroll"), ("q", "quit")])
}
