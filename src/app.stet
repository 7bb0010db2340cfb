// The state of the game. This module knows nothing about the screen.
import ./cases
import ./records { Record }

pub data App { records: List<Record>, row: Size = 0 }

pub fn App.new() -> App { App { records: cases.deal(1, 1).file } }
