// The sums that an auditor would pencil beside the pinned records.
part workings_proofs

import ./cases
import ./evidence
import ./handbook { Start }
import ./judge
import ./records { Minute, Record }
import ./timeline

// A wait that the pin at `from` puts on another. `ready` is when it's over at the earliest, if the
// pins say.
pub data Step { from: Size, start: Start, ready: Int? }

// `at` is a position in the file.
pub data Working { at: Size, steps: List<Step>, earliest: Int? }

// Returns the pins in order, so that each follows those that it waits for.
pub fn work_out(file: [Record], pins: [Size]) -> List<Working> {
  require every at in pins { at < file.size }
  claim is_permutation(result.map(working => working.at), pins)
  claim are_worked_out(file, result)

  // A pin only shows its waits for those above it, and that leaves none out.
  claim if evidence.ends_within_the_day(file) {
    is_in_order(file, result.map(working => working.at))
  }

  add_up(file, in_order(file, pins))
}

// Works out the sums for pins that are already in order.
pub fn add_up(file: [Record], order: [Size]) -> List<Working> {
  require every at in order { at < file.size }
  claim result.map(working => working.at) == order and are_worked_out(file, result)

  var done = List<Working>()
  for at in order { done.push(work_out_one(file, done, at)) }

  done
}

pub fn in_order(file: [Record], pins: [Size]) -> List<Size> {
  require every at in pins { at < file.size }
  claim is_permutation(result, pins) and every at in result { at < file.size }
  claim if evidence.ends_within_the_day(file) { is_in_order(file, result) }

  pinned = cases.pick(file, pins)
  windows = judge.windows(pinned)
  proof evidence.pins_inherit(file, pins, pinned, 0)
  proof judge.windows_follow_the_waits(pinned)
  order = List.filled_by(pins.size, index => index).sorted_by(index => windows[index].earliest)
  proof permutation_map(order, range_list(0, pins.size), index => pins[index])
  sorted = order.map(index => pins[index])
  prove every below in 0..order.size {
    every above in 0..=below {
      if evidence.ends_within_the_day(file) {
        evidence.gap(file, sorted[below], sorted[above]) == 0
      }
    }
  } by {
    prove evidence.gap(pinned, order[below], order[above]) == 0
  }

  sorted
}

fn work_out_one(file: [Record], above: [Working], at: Size) -> Working {
  require at < file.size and every row in above { row.at < file.size }
  claim result.at == at and is_worked_out(file, above, result)

  steps = above.filter_map(earlier => step_from(earlier, file[earlier.at], file[at]))
  earliest: Int? = if file[at].time is some(time) {
    time
  } else {
    steps.filter_map(step => step.ready).max()
  }

  Working { at, steps, earliest }
}

fn step_from(earlier: Working, origin: Record, record: Record) -> Step? {
  start = try handbook.link(origin, record)
  Step { from: earlier.at, start, ready: earlier.earliest.map(time => time + start.wait) }
}

// How many minutes too soon `record` is for this step, if it is.
pub fn Step.shortfall(self, record: Record) -> Int? {
  claim if @ready is some(ready) and record.time is some(time) and time < ready {
    result == ready - time
  } else {
    result is none
  }

  minutes = (try @ready) - (try record.time)
  if minutes > 0 { minutes } else { none }
}
