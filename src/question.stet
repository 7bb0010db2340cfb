// Asks the player to confirm something that can't be undone.
import extra/term_ui as ui
import extra/tui { Event }
import ./app { App }
import ./look

// Shows the question, and takes the next key as its answer, whatever that would otherwise do.
// Returns true for y. Any other key only withdraws the question.
pub fn confirms(edit app: App, words: Str, action: Str) -> Bool {
  look.notice(words)
  look.key_row([("y", action), ("Any other key", "don't")])
  var is_yes = false
  ui.intercept_keys(event => {
    is_yes = event is :key(:char('y'), :plain)
    app.close_question()
    not is_for_the_terminal(event)
  })

  is_yes
}

// These interrupt, suspend and redraw.
fn is_for_the_terminal(event: Event) -> Bool { event is :key(:char('c' | 'z' | 'l'), :ctrl) }
