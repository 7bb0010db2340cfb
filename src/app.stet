// The state of the game. This module knows nothing about the screen.
import random
import ./morning
import ./records { Record }

pub data App { records: List<Record>, row: Size = 0 }

pub fn App.new() -> App {
  var rng = random.new(1)
  App { records: morning.simulate_morning(edit rng, 4, 1) }
}
