// The colors, and the pieces that several screens share.
import extra/term_ui as ui
import extra/tui { Color, Run, Style }
import ./audit { Stars }
import ./records { Ledger, Record }

pub const plain = Style {}
pub const muted = Style { dim: true }
pub const strong = Style { bold: true }
pub const key_style = Style { color: :cyan, bold: true }
pub const speech = Style { italic: true }
pub const praise = Style { color: :green }
pub const alarm = Style { color: :red, bold: true }
pub const pinned = Style { color: :yellow, bold: true }
pub const camera = Style { color: :magenta, bold: true }
pub const banner = Style { color: :white, background: :red, bold: true }

table ledger_color(ledger: Ledger) -> Color {
  :checklist  => :green
  :staff      => :magenta
  :deliveries => :yellow
  :freezers   => :cyan
  :receipts   => :red
}

pub fn run(text: Str, style: Style = plain) -> Run { Run { text, style } }

// One row of text, in several styles.
pub fn line(take runs: List<Run>) { ui.styled_text(runs, wraps: false) }

// A record as it's listed. Every checklist entry has its tick, of course.
pub fn record_runs(file: [Record], at: Size) -> List<Run> {
  record = file[at]
  [
    run(records.reference(file, at).pad_end(4), Style { color: ledger_color(record.ledger()) }),
    run(record.time_text(), if record.time is none { muted } else { strong }),
    run(if record.ledger() == :checklist { " ✓ " } else { "   " }, praise),
    run(record.text()),
  ]
}

// A row of keys, each with what it does.
pub fn key_row(keys: [(Str, Str)]) {
  line(keys.flat_map(((key, action)) => [run(" {key}", key_style), run(" {action} ")]))
}

pub fn notice(text: Str) { ui.label(" {text}", style: pinned) }

pub fn stars(count: Stars) -> Text { "★".repeat(count) + "☆".repeat(audit.max_stars - count) }

pub fn is_back_pressed() -> Bool { ui.is_pressed(:escape) or ui.is_pressed(:backspace) }
