// The state of the game. This module knows nothing about the screen.
import ./records { Record }

pub data App { records: List<Record>, row: Size = 0 }

pub fn App.new() -> App {
  App {
    records: [
      Record { event: :badged_in(:mara), time: 360 },
      Record { event: :switched_on(:fries, 1), signer: :mara, time: 370 },
    ],
  }
}
