// The state of the game. This module knows nothing about the screen.
import ./audit { Audit }
import ./browser { Browser }
import ./cases { CaseNumber }

pub type Page = desk | board | closed

pub data App {
  seed: u32,
  number: CaseNumber,
  audit: Audit,
  browser: Browser = Browser.new(),
  page: Page = :desk,
  is_searching: Bool = false,
  board_row: Size = 0,
  // The answer to the player's last key, if it needs one.
  notice: Text = "",
}

pub fn App.new(seed: u32, number: CaseNumber) -> App {
  App { seed, number, audit: Audit.new(cases.deal(seed, number)) }
}

pub fn App.accuse(edit self) {
  // That's a slip of the finger, so it costs nothing.
  if @audit.pins.size < 2 {
    @notice = "Pin at least two records first, with Space."
    return
  }

  match @audit.accuse() {
    :proof => @page = :closed
    :consistent => @notice = "Refused: the pinned records could all be true."
    :cluttered(count) => @notice =
      "Refused: something's wrong here, but {count.with_noun("pin is", "pins are")} irrelevant."
  }
}
