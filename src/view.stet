// What the screen shows, and what each key does.
import extra/term_ui as ui
import ./app { App }

pub fn show(edit app: App) {
  app.row = ui.list("records", app.records.size, app.row, row => {
    record = app.records[row]
    ui.label("{record.time_text()} {record.text()}")
  })

  if ui.is_pressed(:char('q'), help: "quit") { ui.quit() }
  ui.key_help()
}
