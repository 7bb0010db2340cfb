// Chooses the screen, and has the header and the keys that all screens share.
import extra/term_ui as ui
import ./app { App }
import ./board
import ./cases
import ./desk
import ./look
import ./pages

pub fn show(edit app: App) {
  ui.intercept_keys(_ => {
    app.notice.clear()
    false
  })

  header(app)
  match app.page {
    :desk => desk.show(edit app)
    :board => board.show(edit app)
    :closed => pages.closed(edit app)
  }

  if ui.is_pressed(:char('q')) { ui.quit() }
}

fn header(app: App) {
  ui.row(style: look.banner, () => {
    ui.label(" Case {app.number} of {cases.last_case}", width: :fill)
    ui.label("chain of {cases.chain_length(app.number)}  {look.stars(app.audit.stars)} ")
  })
}
