// Chooses the screen, and has the header and the keys that all screens share.
import extra/term_ui as ui
import ./app { App, Leaflet }
import ./board
import ./cases
import ./desk
import ./look
import ./office
import ./pages
import ./question
import ./story

pub fn show(edit app: App) {
  ui.intercept_keys(_ => {
    app.notice.clear()
    false
  })

  header(app)
  if app.leaflet() is some(leaflet) { show_leaflet(edit app, leaflet) } else { show_page(edit app) }
  if ui.is_pressed(:char('h')) { toggle_leaflet(edit app, :handbook) }
  if ui.is_pressed(:char('?')) { toggle_leaflet(edit app, :keys) }
  if ui.is_pressed(:char('q')) { app.mode = :asking_to_quit(app.leaflet()) }
  if app.mode is :asking_to_quit(_) { ask_to_quit(edit app) }
}

// This lies over the page, so that nothing there moves or scrolls.
fn ask_to_quit(edit app: App) {
  ui.dialog("quit", "", width: :fit, () => {
    if question.confirms(edit app, "Quit? Nothing is saved.", "quit") { ui.quit() }
  })
}

fn show_page(edit app: App) {
  match app.page {
    :briefing => pages.briefing(edit app)
    :desk => desk.show(edit app)
    :board => board.show(edit app)
    :office => office.show(edit app)
    :closed => pages.closed(edit app)
    :report => pages.report(edit app)
  }
}

fn show_leaflet(edit app: App, leaflet: Leaflet) {
  match leaflet {
    :handbook => pages.rules()
    :keys => pages.keys(app)
  }

  look.key_row([("Esc", "back"), ("↑↓", "scroll")])
  if look.is_back_pressed() or ui.is_pressed(:enter) { app.mode = :on_page }
}

fn toggle_leaflet(edit app: App, leaflet: Leaflet) {
  app.mode = if app.leaflet() == leaflet { :on_page } else { :reading(leaflet) }
}

fn header(app: App) {
  ui.row(gap: 1, style: look.banner, () => {
    place = story.branch(app.seed, app.number).place
    ui.label(" Tour {app.seed} · Case {app.number} of {cases.last_case} · {place}", width: :fill)
    ui.label("chain of {cases.chain_length(app.number)}  {look.stars(app.audit.stars)} ")
  })
}
