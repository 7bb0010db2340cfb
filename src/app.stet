// The state of the game. This module knows nothing about the screen.
import ./browser { Browser }
import ./cases { Case, CaseNumber }

pub data App {
  seed: u32,
  number: CaseNumber,
  dealt: Case,
  browser: Browser,
  is_searching: Bool = false,
}

pub fn App.new(seed: u32, number: CaseNumber) -> App {
  App { seed, number, dealt: cases.deal(seed, number), browser: Browser.new() }
}
