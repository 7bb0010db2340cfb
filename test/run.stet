// Plays a whole tour of the built program, PROGRAM, on a terminal of its own, by taking nudges.
// The tour is a random one. A failure prints the screen, which has its number.
import exec
import net
import settings
import tasks
import extra/tui

// Plays the program's output on `screen`, which is a terminal emulator, until that shows any of
// `texts`.
fn wait_for(terminal: net.Conn, edit screen: tui.Pane, texts: [Str]) {
  while not texts.any(text => screen.frame(0).text().contains(text)) {
    output = tasks.limit_waits(10s, () => terminal.next()) catch _ { none }
    _ = screen.push(output else panic("it didn't show {texts}, but {screen.frame(0).text()}"))
  }
}

fn main() {
  program = settings.program("PROGRAM") else panic("PROGRAM isn't set")
  options = exec.Start {
    input: :terminal,
    output: :terminal,
    rows: 24,
    columns: 80,
    input_permit: exec.any_input(),
  }

  :started(child) = exec.start(program, options) else panic("it didn't start")
  terminal = Exec.stream(child, :input) else panic("it has no terminal")
  var screen = tui.Pane.new(80, 24, 0)
  for number in 1..=6 {
    wait_for(terminal, edit screen, ["takes {number + 1} records"])
    terminal.add("\r".bytes)
    wait_for(terminal, edit screen, ["passed as cold"])

    // The last case is the largest. Its records come back by u, and the second time by nudges.
    if number == 6 {
      terminal.add("d".repeat(99).bytes)
      wait_for(terminal, edit screen, ["matches are put away. Press u"])
      terminal.add("u".repeat(99).bytes)
      wait_for(terminal, edit screen, ["Links from C1 "])
      terminal.add("d".repeat(99).bytes)
      wait_for(terminal, edit screen, ["Records · 0 of "])
    }

    terminal.add("{"n ".repeat(number + 1)}a".bytes)

    // A proof that has just one suspect skips the office.
    wait_for(terminal, edit screen, ["The back office", "Case closed"])
    if screen.frame(0).text().contains("The back office") { terminal.add("\ry".bytes) }
    wait_for(terminal, edit screen, ["The false entry is C"])
    terminal.add("n".bytes)
  }

  wait_for(terminal, edit screen, ["Auditor on Probation"])
  terminal.add("q".bytes)
  wait_for(terminal, edit screen, ["Quit? Nothing is saved."])
  terminal.add("y".bytes)

  // Read to the end, since it can't end while the terminal's buffer is full.
  while tasks.limit_waits(10s, () => terminal.next()) is not none {}
  if not exec.wait_for_end(child) is :exited(0) { panic("it didn't end cleanly") }
}
