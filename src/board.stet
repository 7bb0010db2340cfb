// The pinboard, on which the pinned records are laid out with the sums between them.
import extra/term_ui as ui
import ./app { App }
import ./look
import ./pin_rows
import ./workings

pub fn show(edit app: App) {
  laid_out = workings.work_out(app.audit.dealt.file, app.audit.pins)
  ui.panel("Pinboard", height: :fill, () => {
    if laid_out.is_empty() {
      return ui.label(" Nothing is pinned. Press Space on a record to pin it.", style: look.muted)
    }

    app.board_row = ui.list("pins", laid_out.size, app.board_row, takes_focus: false, item => {
      // Spotting the sum that's broken is the player's job.
      pin_rows.draw(app.audit.dealt.file, laid_out[item], marks_broken: false)
    })
  })

  look.notice(app.notice)
  look.key_row([
    ("↑↓", "move"),
    ("Space", "unpin"),
    ("c", "clear"),
    ("a", "accuse"),
    ("Esc", "back"),
  ])
  if laid_out.get(app.board_row) is some(working) and ui.is_pressed(:char(' ')) {
    app.audit.toggle_pin(working.at)
  }

  if ui.is_pressed(:char('c')) { app.audit.unpin_all() }
  if ui.is_pressed(:char('a')) { app.accuse() }
  if look.is_back_pressed() or ui.is_pressed(:char('b')) { app.page = :desk }
}
