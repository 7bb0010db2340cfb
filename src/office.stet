// The back office, where the player works out which entry of their proof is the false one. Nothing
// here may depend on which that is.
import extra/term_ui as ui
import extra/tui { Event, Run, Style }
import ./app { App }
import ./board
import ./look { run }
import ./records
import ./workings

const advice =
  "Just one detail is false: the time, the signer or a thing used, and never the thing "
    + "that the job made or started. A wrong name costs a star, unless it's your last."

pub fn show(edit app: App) {
  file = app.audit.dealt.file
  laid_out = workings.work_out(file, app.audit.pins)
  suspects = laid_out.map(working => working.at).filter(at => app.audit.is_suspect(at))
  chosen = suspects[app.suspect_row]
  name = records.reference(file, chosen)

  var rows = List<List<Run>>()
  for working in laid_out {
    rows.append(board.sum_rows(file, working, marks_broken: true))
    row = board.pin_row(file, working.at)
    rows.push(if working.at == chosen { highlighted(row) } else { row })
  }

  ui.column(padding: (1, 0), () => ui.text(advice))
  ui.panel("The back office", height: :fill, () => {
    ui.scroll_list("pins", rows.size, takes_focus: false, item => look.line(rows[item]))
  })

  if app.is_confirming { return question(edit app, chosen, name) }

  ui.label(" Your proof is accepted. Which checklist entry is the false one?", style: look.praise)
  look.key_row([
    ("↑↓", "choose"),
    ("Enter", "name {name}"),
    ("Esc", "records"),
    ("h", "handbook"),
    ("?", "keys"),
  ])
  if ui.is_pressed(:up) and app.suspect_row > 0 { app.suspect_row -= 1 }
  if ui.is_pressed(:down) and app.suspect_row + 1 < suspects.size { app.suspect_row += 1 }
  if ui.is_pressed(:enter) { app.is_confirming = true }
  if look.is_back_pressed() { app.page = :desk }
}

fn highlighted(row: [Run]) -> List<Run> {
  row.map(part => run(part.text, Style { ..part.style, reverse: true }))
}

// Takes the next key, whatever it would otherwise do.
fn question(edit app: App, chosen: Size, name: Str) {
  look.notice("Name {name} as the false entry? You only name once.")
  look.key_row([("y", "name {name}"), ("Any other key", "don't")])
  ui.intercept_keys(event => {
    app.is_confirming = false
    if event is :key(:char('y'), :plain) { app.name(chosen) }
    not is_for_the_terminal(event)
  })
}

// These interrupt, suspend and redraw.
fn is_for_the_terminal(event: Event) -> Bool { event is :key(:char('c' | 'z' | 'l'), :ctrl) }
