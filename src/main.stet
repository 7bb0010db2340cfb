// checklist
//
// Runs the game on the terminal until the player quits.
import cli
import io
import screen_io { ScreenIo }
import terminal
import extra/term_ui as ui
import ./app { App }
import ./cases { CaseNumber }
import ./view

// Find the checklist entry that couldn't have happened as written.
data Options {
  seed: u32?,            // play the tour that has this number, and not a random one
  case: CaseNumber = 1,  // start at this case
}

Options is cli.Cli

// A tour that's picked at random has a number that's short enough to type again.
const fresh_seeds = 1_000_000

// How long the program has to finish after a signal such as SIGTERM.
const time_to_stop = 5s

// Takes over the terminal, runs the view until it ends, and then puts the terminal back.
fn run_on_screen(edit app: App) -> ui.Ending {
  // Esc is a key of its own, however soon another follows it.
  options = ui.Options { uses_alt: false }
  (ending, received) = terminal.full_screen(time_to_stop, screen => with ScreenIo = screen.io() {
    ui.run(edit app, options, (edit draft, edit provider) => with ui.View = edit provider {
      view.show(edit draft)
    })
  })

  // If a signal stopped the program, it exits by that signal once main has returned.
  if received is some(signal) { Signals.exit_with_signal(signal) }
  ending
}

fn main() -> u8 {
  options = cli.read<Options>("checklist") catch e { return cli.report(e) }
  var app = App.new(options.seed else u32(Random.below(fresh_seeds)), options.case)
  ending = run_on_screen(edit app) catch e {
    return io.report(1, "checklist: can't use the terminal: {e}")
  }

  if app.case_to_resume() is some(number) {
    Console.print(
      "To carry on from case {number}, run: checklist --seed {app.seed} --case {number}"
    )
  }

  match ending {
    :quit => 0
    :interrupted => 130  // as a shell reports Ctrl-C
  }
}
