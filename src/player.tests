// The kit that the screen tests share: a player who types keys and reads the screen.
import extra/term_ui as ui
import extra/tui { Frame }
import ./app { App }
import ./cases { CaseNumber }
import ./view

pub const up = "\x1b[A"
pub const down = "\x1b[B"
pub const right = "\x1b[C"
pub const left = "\x1b[D"
pub const home = "\x1b[H"
pub const end = "\x1b[F"
pub const page_up = "\x1b[5~"
pub const page_down = "\x1b[6~"
pub const shift_tab = "\x1b[Z"
pub const backspace = "\x7f"
pub const escape = "\x1b"
pub const pasted_y = "\x1b[200~y\x1b[201~"

// The smallest screen that the game is laid out for, in columns and rows.
const standard_size = (80, 24)

// A Session runs the view with no terminal.
pub type Player { pub game: App, session: ui.Session }

pub fn Player.new(take game: App, size: (Int, Int) = standard_size) -> Player {
  Player { game, session: ui.Session.new(size) }
}

// Starts a case in its records, past the briefing.
pub fn at_desk(seed: u32, number: CaseNumber, size: (Int, Int) = standard_size) -> Player {
  Player.new(App { ..App.new(seed, number), page: :desk }, size)
}

// Returns the text on the screen after these keys are typed.
pub fn Player.press(edit self, keys: Str) -> Text {
  @session.send_keys(keys, uses_alt: false)
  @frame().text()
}

pub fn Player.has_quit(self) -> Bool { @session.has_quit() }

pub fn Player.frame(edit self) -> Frame {
  @session.render((edit provider) => with ui.View = edit provider { view.show(edit @game) })
}

pub fn Player.cursor_row(edit self) -> Text { ui.highlighted_text(@frame()) }

pub fn Player.pin(edit self, at: Size) -> Text { @press("x" + home + down.repeat(at) + " ") }

pub fn Player.choose(edit self, suspect: Str) {
  _ = @press(up.repeat(@game.audit.pins.size))
  for _ in 0..@game.audit.pins.size {
    if @cursor_row().contains("● {suspect} ") { return }
    _ = @press(down)
  }

  panic("{suspect} can't be chosen")
}

// The rows that have this phrase, without their frames and padding.
pub fn rows_with(screen: Str, phrase: Str) -> List<Text> {
  rows = screen.lines().filter(row => row.contains(phrase))
  rows.map(row => row.replace("│", " ").words().list().join(" "))
}
