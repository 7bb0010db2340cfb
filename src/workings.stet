// The sums that an auditor would pencil beside the pinned records.
import ./cases
import ./handbook { Start }
import ./judge
import ./records { Record }

// A wait that the pin at `from` puts on another. `ready` is when it's over at the earliest, if the
// pins say.
pub data Step { from: Size, start: Start, ready: Int? }

// `at` is a position in the file.
pub data Working { at: Size, steps: List<Step>, earliest: Int? }

// Returns the pins in order, so that each follows those that it waits for.
pub fn work_out(file: [Record], pins: [Size]) -> List<Working> {
  windows = judge.windows(cases.pick(file, pins))
  order = List.filled_by(pins.size, index => index).sorted_by(index => windows[index].earliest)
  var done = List<Working>()
  for at in order.map(index => pins[index]) {
    steps = done.filter_map(earlier => step_from(earlier, file[earlier.at], file[at]))
    earliest: Int? = if file[at].time is some(time) {
      time
    } else {
      steps.filter_map(step => step.ready).max()
    }

    done.push(Working { at, steps, earliest })
  }

  done
}

fn step_from(earlier: Working, origin: Record, record: Record) -> Step? {
  start = try handbook.link(origin, record)
  Step { from: earlier.at, start, ready: earlier.earliest.map(time => time + start.wait) }
}

// How many minutes too soon `record` is for this step, if it is.
pub fn Step.shortfall(self, record: Record) -> Int? {
  minutes = (try @ready) - (try record.time)
  if minutes > 0 { minutes } else { none }
}
