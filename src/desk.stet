// The screen on which the player browses the records. An open search takes every letter and digit,
// so none is offered as a key until it's closed.
import extra/term_ui as ui
import extra/tui { Style }
import ./app { App }
import ./filters { Filter, Link }
import ./handbook
import ./link_notes
import ./look { run }
import ./records { Ledger, Record }

// A record names four things at most, and a time.
const link_keys: [Char; 5] = ['1', '2', '3', '4', '5']

// A panel's title has a corner and a space on each side.
const title_margin = 4

pub fn show(edit app: App) {
  ui.row(() => {
    ledger_tabs(app.browser.place.filter.ledger)
    if not app.is_searching() { put_away_keys() }
  })

  ui.with_size((columns, _) => record_list(edit app, columns))
  link_panel(app)
  if app.notice.is_empty() { pin_summary(app) } else { look.notice(app.notice) }
  if app.is_searching() { return search_box(edit app) }

  if app.audit.is_proved { keys_after_proof(edit app) } else { keys_before_proof(edit app) }
  browsing_keys(edit app)
}

fn tabs() -> List<Ledger?> {
  var all: List<Ledger?> = [none]
  for ledger in Ledger.all { all.push(ledger) }
  all
}

fn ledger_tabs(current: Ledger?) {
  look.line(tabs().map(tab => {
    style = if tab == current {
      Style { color: :cyan, bold: true, underline: true }
    } else {
      look.muted
    }

    title = tab?.title else "All"
    run(if tab == current { " [{title}]" } else { "  {title} " }, style)
  }))
}

// These are offered beside the tabs, since the rows at the bottom have no room at 80 columns.
fn put_away_keys() {
  ui.row(width: :fill, () => {
    ui.spacer()
    look.key_row([("d", "put away"), ("u", "undo")])
  })
}

fn record_list(edit app: App, columns: Size) {
  file = app.audit.dealt.file
  rows = app.browser.rows(file)
  ui.panel(list_title(app, rows.size, columns - title_margin), height: :fill, () => {
    if rows.is_empty() { return ui.label(" {why_empty(app)}", style: look.muted) }

    row = ui.list("records", rows.size, app.browser.place.row, takes_focus: false, item => {
      at = rows[item]
      pin = run(if app.audit.pins.has(at) { "●" } else { " " }, look.pinned)
      hint = run(if app.audit.hinted.has(at) { "!" } else { " " }, look.alarm)
      look.line([pin, hint] + look.record_runs(file, at))
    })

    app.browser.move_to(row)
  })
}

fn why_empty(app: App) -> Text {
  away = app.browser.matches_away(app.audit.dealt.file).size
  (reason, way_out) = if away == 0 {
    ("No records match", "x to clear the filters")
  } else {
    ("{away.with_noun("match is", "matches are")} put away", "u to bring one back")
  }

  "{reason}. Press {if app.is_searching() { "Esc to go back" } else { way_out }}."
}

// Names the last few links that were followed and the other filters, and counts the records.
fn list_title(app: App, listed: Size, room: Int) -> Text {
  filter = app.browser.place.filter
  var steps = app.browser.trail.last_items(2).filter_map(earlier => earlier.filter.link?.title())
  steps.push(filter.link?.title() else "Records")
  order = if filter.is_by_time { " · by time" } else { "" }
  ending = "{order} · {listed} of {app.audit.dealt.file.size}"

  // The panel cuts a long title off at its end. The other counts can be spared, but the count of
  // what's put away is the only sign that a list with rows may be missing some of its matches.
  if app.browser.away.is_empty() { return title_of(steps, filter.search, ending) }
  fitted_title(steps, filter.search, "{ending} · {app.browser.away.size} put away", room)
}

// Keeps the ending in view, by dropping the oldest links and then the end of the search.
fn fitted_title(take steps: List<Text>, search: Str, ending: Str, room: Int) -> Text {
  while steps.size > 1 and tui.display_width(title_of(steps, search, ending)) > room {
    _ = steps.remove(0)
  }

  excess = tui.display_width(title_of(steps, search, ending)) - room
  search_room = max(tui.display_width(search) - excess, 1)
  title_of(steps, tui.truncate(search, search_room), ending)
}

fn title_of(steps: [Text], search: Str, ending: Str) -> Text {
  words = if search.is_blank() { "" } else { " · with “{search}”" }
  "{steps.join(" › ")}{words}{ending}"
}

fn link_panel(app: App) {
  file = app.audit.dealt.file
  selected = app.browser.selected(file)
  title = if selected is some(at) { "Links from {records.reference(file, at)}" } else { "Links" }
  ui.panel(title, height: :fixed(link_keys.size + 2), () => {
    at = selected else return
    for index, link in filters.links_of(file[at]) {
      key = if app.is_searching() { ' ' } else { link_keys[index] }
      look.line([
        run(" {key} ", look.key_style),
        run(link.title().pad_end(12), look.strong),
        run(link_note(file, at, link)),
      ])
    }
  })
}

// What the handbook makes of a link, or else how many records it leads to.
fn link_note(file: [Record], at: Size, link: Link) -> Text {
  others = (file.count(other => link.reaches(other)) - 1).with_noun("other record", "other records")
  :thing(thing) = link else return "{others} within {filters.nearby_minutes} min"
  rule = "(rule {handbook.rule_for(thing).number()})"
  match link_notes.note_on(file, at, thing) {
    none => "in {others}"
    some(:starts(wait)) => "→ not ready until {wait} min after this {rule}"
    some(:waits_for(origin, wait)) => {
      when = if file[origin].time is some(time) {
        "at {records.clock(time)}"
      } else {
        "with no time"
      }

      "← not ready until {wait} min after {records.reference(file, origin)} {when} {rule}"
    }
  }
}

fn pin_summary(app: App) {
  names = app.audit.pins.map(at => records.reference(app.audit.dealt.file, at))
  ui.row(gap: 1, () => {
    if names.is_empty() {
      ui.label(" Nothing is pinned.", style: look.muted, width: :fill)
    } else {
      ui.label(" Pinned: {names.join(" ")}", style: look.pinned, width: :fill)
    }

    if app.is_searching() { return }
    tip = "tip-off: {app.audit.dealt.tip.title()}"
    if app.audit.is_proved {
      look.key_row([("t", tip)])
    } else {
      look.key_row([("t", tip), ("n", "nudge")])
    }
  })
}

fn keys_before_proof(edit app: App) {
  look.key_row([
    ("Space", "pin"),
    ("1-5", "follow"),
    ("Esc", "back"),
    ("b", "board"),
    ("a", "accuse"),
    ("h", "handbook"),
    ("?", "keys"),
  ])
  if app.browser.selected(app.audit.dealt.file) is some(at) and ui.is_pressed(:char(' ')) {
    app.audit.toggle_pin(at)
  }

  if ui.is_pressed(:char('b')) { app.page = :board }
  if ui.is_pressed(:char('n')) { app.nudge() }
  if ui.is_pressed(:char('a')) { app.accuse() }
}

// Once the proof is accepted, all that's left to do is in the office.
fn keys_after_proof(edit app: App) {
  look.key_row([
    ("1-5", "follow"),
    ("Esc", "back"),
    ("a or b", "back office"),
    ("h", "handbook"),
    ("?", "keys"),
  ])
  if ui.is_pressed(:char('a')) or ui.is_pressed(:char('b')) { app.page = :office }
}

fn search_box(edit app: App) {
  var filter = copy app.browser.place.filter
  ui.row(() => {
    ui.label(" Search: ", style: look.key_style)
    ui.autofocus("search")
    placeholder = "a name, a thing or a time. Enter keeps it, and Esc clears it"
    if ui.text_input("search", edit filter.search, placeholder: placeholder) { app.mode = :on_page }
  })

  if filter != app.browser.place.filter { app.browser.refilter(app.audit.dealt.file, filter) }
  if ui.is_pressed(:escape) {
    app.mode = :on_page
    app.browser.go_back(app.audit.dealt.file)
  }
}

fn browsing_keys(edit app: App) {
  file = app.audit.dealt.file
  filter = copy app.browser.place.filter
  if ui.is_pressed(:right) or ui.is_pressed(:tab) { turn_tab(edit app, 1) }
  if ui.is_pressed(:left) or ui.is_pressed(:tab, mods: :shift) { turn_tab(edit app, -1) }
  if ui.is_pressed(:char('t')) { app.follow_tip() }
  if ui.is_pressed(:char('d')) { app.put_away() }
  if ui.is_pressed(:char('u')) { app.undo_put_away() }
  if ui.is_pressed(:char('x')) { app.browser.clear_filters(file) }
  if look.is_back_pressed() { app.browser.go_back(file) }
  if ui.is_pressed(:char('/')) {
    app.mode = :searching
    app.browser.begin_search(file)
  }

  if ui.is_pressed(:char('s')) {
    app.browser.refilter(file, Filter { ..filter, is_by_time: not filter.is_by_time })
  }

  at = app.browser.selected(file) else return
  for index, link in filters.links_of(file[at]) {
    if ui.is_pressed(:char(link_keys[index])) { app.browser.follow(file, link) }
  }
}

fn turn_tab(edit app: App, step: Int) {
  all = tabs()
  filter = app.browser.place.filter
  current = all.find(filter.ledger) else panic("every ledger has a tab")
  app.browser.refilter(app.audit.dealt.file, Filter {
    ..filter,
    ledger: all[(current + step).floor_mod(all.size)],
  })
}
