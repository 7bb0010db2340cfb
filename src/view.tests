// A Session runs the view with no terminal.
import extra/tui { Frame }

const down = "\x1b[B"
const right = "\x1b[C"
const left = "\x1b[D"
const escape = "\x1b"

type Player { game: App, session: ui.Session }

fn Player.new(number: Int = 1, size: (Int, Int) = (80, 24)) -> Player {
  Player { game: App.new(1, number), session: ui.Session.new(size) }
}

fn Player.frame(edit self) -> Frame {
  @session.render((edit provider) => with ui.View = edit provider { show(edit @game) })
}

// Returns the text on the screen after these keys are typed.
fn Player.press(edit self, keys: Str) -> Text {
  @session.send_keys(keys, uses_alt: false)
  @frame().text()
}

fn Player.cursor_row(edit self) -> Text { ui.highlighted_text(@frame()) }

test "the links say what the handbook asks of the selected record" {
  var player = Player.new()
  screen = player.press("")
  expect screen.contains("C1  05:13 ✓ Freezer 2 passed as cold by Kofi")
  expect screen.contains("2 Kofi        ← not ready until 5 min after S1 at 05:08 (rule 1)")
  expect player.press(down.repeat(4)).contains("→ not ready until 15 min after this (rule 6)")
}

test "a number follows a link, and Esc or Backspace goes back" {
  var player = Player.new()
  expect player.press("2").contains("╭ Kofi · ")
  expect player.cursor_row().contains("S1  05:08   Kofi badged in")
  expect player.press("2").contains("╭ Kofi › Near 05:08 · ")
  expect player.press(each(escape, "\x7f").repeat(2)).contains("╭ Records · 32 of 32")
  expect player.cursor_row().contains("C1 ")
}

test "the arrows turn through the ledgers, and s sorts by time" {
  var player = Player.new()
  expect player.press(right + right).contains("[Staff]") and player.cursor_row().contains("S1 ")
  expect player.press(left.repeat(3)).contains("[Receipts]")
  expect player.press("xs\x1b[H").contains("by time") and player.cursor_row().contains("F1  04:52")
}

test "a search takes every letter, and can be kept or cleared" {
  var player = Player.new()
  expect player.press("/qx1").contains("No records match") and not player.session.has_quit()
  expect player.press(escape).contains("32 of 32")
  expect player.press("2/fryer\r").contains("with “fryer” · 5 of 32")
  expect player.press(escape).contains("╭ Kofi · ")
}
