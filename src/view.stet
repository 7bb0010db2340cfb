// What the screen shows, and what each key does.
import extra/term_ui as ui
import ./app { App }
import ./desk

pub fn show(edit app: App) {
  desk.show(edit app)
  if ui.is_pressed(:char('q')) { ui.quit() }
}
