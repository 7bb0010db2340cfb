// The kit that the screen tests share: a player who types keys and reads the screen.
import extra/term_ui as ui
import extra/tui { Frame }
import ./app { App }
import ./cases { CaseNumber }
import ./records
import ./view

pub const up = "\x1b[A"
pub const down = "\x1b[B"
pub const right = "\x1b[C"
pub const left = "\x1b[D"
pub const home = "\x1b[H"
pub const end = "\x1b[F"
pub const page_up = "\x1b[5~"
pub const page_down = "\x1b[6~"
pub const shift_tab = "\x1b[Z"
pub const backspace = "\x7f"
pub const escape = "\x1b"
pub const pasted_y = "\x1b[200~y\x1b[201~"

// The smallest screen that the game is laid out for, in columns and rows.
const standard_size = (80, 24)

// A proof of tour 11's last case, whose false entry is C20.
pub const long_proof = "S4 S7 D6 C8 C20 C27 C29"

// A Session runs the view with no terminal.
pub type Player { pub game: App, session: ui.Session }

pub fn Player.new(take game: App, size: (Int, Int) = standard_size) -> Player {
  Player { game, session: ui.Session.new(size) }
}

// Starts a case in its records, past the briefing.
pub fn at_desk(seed: u32, number: CaseNumber, size: (Int, Int) = standard_size) -> Player {
  Player.new(App { ..App.new(seed, number), page: :desk }, size)
}

// Starts a case, and accuses with these records, which have to be a proof with several suspects.
pub fn in_office(seed: u32, number: CaseNumber, names: Str) -> Player {
  var player = at_desk(seed, number)
  player.press_on(names, " ")
  expect player.press("a").contains("╭ The back office")
  player
}

// Returns the text on the screen after these keys are typed.
pub fn Player.press(edit self, keys: Str) -> Text {
  @session.send_keys(keys, uses_alt: false)
  @frame().text()
}

// Puts the cursor on a record of the list, or on a suspect in the office, by a name such as C6.
pub fn Player.move_to(edit self, name: Str) {
  _ = @press(if @game.page == :office { up.repeat(@game.audit.pins.size) } else { home })
  for _ in 0..@game.audit.dealt.file.size {
    if @cursor() == name { return }
    _ = @press(down)
  }

  panic("the cursor can't reach {name}")
}

// Types the keys on each of these records in turn. So `press_on("C6 C11", " ")` pins two.
pub fn Player.press_on(edit self, names: Str, keys: Str) {
  for name in names.words() {
    @move_to(name)
    _ = @press(keys)
  }
}

pub fn Player.look_at(edit self, suspect: Str) -> Text {
  @move_to(suspect)
  @press("v")
}

pub fn Player.pin_solution(edit self) {
  dealt = copy @game.audit.dealt
  for at in dealt.solution { @press_on(records.reference(dealt.file, at), " ") }
}

// Accuses with a proof, and names the false entry if that leads to the office.
pub fn Player.close_case(edit self) -> Text {
  screen = @press("a")
  if @game.page != :office { return screen }
  @move_to(records.reference(@game.audit.dealt.file, @game.audit.dealt.forged))
  @press("\ry")
}

pub fn Player.has_quit(self) -> Bool { @session.has_quit() }

pub fn Player.frame(edit self) -> Frame {
  @session.render((edit provider) => with ui.View = edit provider { view.show(edit @game) })
}

pub fn Player.cursor_row(edit self) -> Text { ui.highlighted_text(@frame()) }

// The name of the record or the suspect under the cursor, or "" if there's none.
pub fn Player.cursor(edit self) -> Text { name_on(@cursor_row()) }

// The screen's lines from the list's title to its last row.
pub fn Player.list_lines(edit self) -> List<Text> {
  lines = @press("").lines()
  last = lines.find_where(line => line.starts_with("╰")) else panic("the list has a frame")
  lines[2..last].map(line => "{line}")
}

pub fn Player.title(edit self) -> Text {
  @list_lines()[0].trim_prefix("╭ ").cut_text(" ─").0.trim_suffix(" ╮")
}

// The names of the list's records that are in view.
pub fn Player.listed(edit self) -> List<Text> {
  rows = @list_lines()[1..].filter(line => line.contains(":"))
  rows.map(row => name_on(row))
}

// What an empty list says in place of its rows.
pub fn Player.advice(edit self) -> Text { @list_lines()[1].replace("│", "").trim() }

// The name of the record on this row, such as C6.
pub fn name_on(row: Str) -> Text {
  row.replace("│", " ").replace("●", " ").replace("!", " ").words().first() else ""
}

// The rows that have this phrase, without their frames and padding.
pub fn rows_with(screen: Str, phrase: Str) -> List<Text> {
  screen.lines().filter(row => row.contains(phrase)).map(row => prose(row))
}

// The words alone, one space apart, so that a sentence can be found wherever it wraps.
pub fn prose(screen: Str) -> Text { screen.replace("│", " ").words().list().join(" ") }

// The words that follow this phrase, as far as the frame.
pub fn words_after(text: Str, phrase: Str) -> List<Text> {
  (_, some(rest)) = text.cut_text(phrase) else panic("no {phrase} in {text}")
  rest.cut_text("│").0.words().map(word => "{word}")
}

// The sums on the screen, each with the pin that it leads to, as `auditor.model_sums` writes them.
pub fn sums_on(screen: Str) -> List<Text> {
  var sums = List<Text>(), waiting = List<Text>()
  for row in rows_with(screen, " ") {
    if row.contains(" needs ") { waiting.push(row) }
    ["●", pin, ..] = row.words().list() else continue
    for sum in waiting { sums.push("{sum} for {pin}") }
    waiting.clear()
  }

  sums
}

// The row below this pin, if that has the camera's time.
pub fn times_of(screen: Str, pin: Str) -> Text? {
  rows = rows_with(screen, " ")
  at = rows.find_where(row => row.starts_with("● {pin} ")) else panic("{pin} isn't in {screen}")
  rows[at + 1].strip_prefix("└ ").map(times => "{times}")
}
