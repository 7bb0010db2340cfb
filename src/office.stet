// The back office, where the player works out which entry of their proof is the false one. Nothing
// here may depend on which that is.
import extra/term_ui as ui
import extra/tui { Run, Style }
import ./app { App }
import ./audit { Audit }
import ./look { run }
import ./pin_rows
import ./question
import ./records { Minute, Record }
import ./workings { Working }

const advice =
  "Just one detail is false: the time, the signer or a thing used, and never the thing "
    + "that the job made or started. The camera shows when a job was really done, and the sums then "
    + "use that time. A wrong name costs a star."

pub fn show(edit app: App) {
  laid_out = lay_out(app.audit)
  suspects = laid_out.map(working => working.at).filter(at => app.audit.is_suspect(at))
  chosen = suspects[app.suspect_row]
  name = records.reference(app.audit.dealt.file, chosen)

  ui.column(padding: (1, 0), () => ui.text(advice))
  looks = app.audit.looks_left().with_noun("look", "looks")
  ui.panel("The back office · {looks} left", height: :fill, () => {
    pins(app.audit, laid_out, chosen)
  })

  if app.mode == :asking_to_name { return ask_to_name(edit app, chosen, name) }

  if app.notice.is_empty() {
    ui.label(" Your proof is accepted. Which checklist entry is the false one?", style: look.praise)
  } else {
    look.notice(app.notice)
  }

  var keys: List<(Str, Str)> = [("↑↓", "choose")]
  if app.audit.looks_left() > 0 { keys.push(("v", "camera")) }
  look.key_row(
    keys + [("Enter", "name {name}"), ("Esc", "records"), ("h", "handbook"), ("?", "keys")]
  )
  if ui.is_pressed(:up) { choose(edit app, -1, suspects.size) }
  if ui.is_pressed(:down) { choose(edit app, 1, suspects.size) }
  if ui.is_pressed(:char('v')) { app.look_up(chosen) }
  if ui.is_pressed(:enter) { app.mode = :asking_to_name }
  if look.is_back_pressed() { app.page = :desk }
}

// Past the first suspect or the last, the page scrolls on to the other pins.
fn choose(edit app: App, step: Int, count: Size) {
  row = app.suspect_row + step
  if 0 <= row < count { app.suspect_row = row } else { ui.scroll_by("pins", step) }
}

// The sums take the camera's times. The order stays the board's, so that a look moves no pin.
fn lay_out(audit: Audit) -> List<Working> {
  claim result.map(working => working.at)
    == workings.work_out(audit.dealt.file, audit.pins).map(working => working.at)
  claim workings.are_worked_out(audit.file_on_camera(), result)
  claim workings.is_in_order(audit.file_on_camera(), result.map(working => working.at))

  workings.add_up(audit.file_on_camera(), workings.in_order(audit.dealt.file, audit.pins))
}

fn pins(audit: Audit, laid_out: [Working], chosen: Size) {
  on_camera = audit.file_on_camera()
  var rows = List<List<Run>>(), chosen_row = 0
  for working in laid_out {
    rows.append(pin_rows.sum_rows(on_camera, working, marks_broken: true))
    if working.at == chosen { chosen_row = rows.size }
    row = pin_rows.record_row(audit.dealt.file, working.at)
    rows.push(if working.at == chosen { highlighted(row) } else { row })
    if audit.camera_time(working.at) is some(time) {
      rows.push(both_times(audit.dealt.file[working.at], time))
    }
  }

  ui.scroll_list("pins", rows.size, takes_focus: false, item => look.line(rows[item]))

  // The chosen suspect is centered whenever it or the room changes, with the sums on either side.
  (first, end) = ui.visible_items("pins")
  if ui.has_changed("center", "{chosen_row} of {rows.size} in {end - first}") {
    ui.scroll_to("pins", max(chosen_row - (end - first) / 2, 0))
  }
}

// This has a row of its own, since a long entry leaves no room to say which time is which.
fn both_times(entry: Record, on_camera: Minute) -> List<Run> {
  [
    run("     └ {entry.time_text()} as written, "),
    run("{records.clock(on_camera)} on camera", look.camera),
  ]
}

fn highlighted(row: [Run]) -> List<Run> {
  row.map(part => run(part.text, Style { ..part.style, reverse: true }))
}

fn ask_to_name(edit app: App, chosen: Size, name: Str) {
  proved require app.audit.is_suspect(chosen)

  words = "Name {name} as the false entry? You only name once."
  if question.confirms(edit app, words, "name {name}") { app.name(chosen) }
}
