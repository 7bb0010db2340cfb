// What it means for a record to be relevant: it's on a chain that breaks the handbook. The claims
// about the judge, the cases and the board are written in these words, and no code uses them.
import ./handbook
import ./records { Record, last_minute }

// Positions in a file of records. A claim says `every trail: Trail` to speak of all chains.
pub spec data Trail { links: [Int] }

// Each record has to wait for the one before it. A chain may go round a circle more than once.
pub spec fn is_chain(file: [Record], links: [Int]) -> Bool {
  links.size > 0
    and every k in 0..links.size { 0 <= links[k] < file.size }
    and every k in 1..links.size { gap(file, links[k - 1], links[k]) > 0 }
}

// The handbook's wait between two records, or 0 if it has none.
pub spec fn gap(file: [Record], earlier: Int, later: Int) -> Int {
  claim result >= 0

  if not (0 <= earlier < file.size and 0 <= later < file.size) { return 0 }
  handbook.wait(file[earlier], file[later]) else 0
}

// A record with no time may have happened at any minute of the day.
pub spec fn not_before(file: [Record], at: Int) -> Int { file.get(at)?.time else 0 }

pub spec fn not_after(file: [Record], at: Int) -> Int { file.get(at)?.time else last_minute }

// The first record's time, plus all the waits along the chain.
pub spec fn soonest(file: [Record], links: [Int]) -> Int {
  claim result >= 0

  last = links.last() else return 0
  before = links[..links.size - 1]
  previous = before.last() else return not_before(file, last)
  soonest(file, before) + gap(file, previous, last)
}

// The waits add up to more than the times at the two ends allow.
pub spec fn is_broken(file: [Record], links: [Int]) -> Bool {
  is_chain(file, links) and soonest(file, links) > not_after(file, links[links.size - 1])
}

pub spec fn is_broken_among(file: [Record], positions: [Size], links: [Int]) -> Bool {
  is_broken(file, links) and every at in links {
    any position in positions { position == at }
  }
}

pub spec fn is_relevant(file: [Record], at: Int) -> Bool {
  any path: Trail { is_broken(file, path.links) and path.links.has(at) }
}

// No chain of fewer than `length` records breaks the handbook.
pub spec fn breaks_no_sooner(file: [Record], length: Int) -> Bool {
  every trail: Trail {
    if is_broken(file, trail.links) { trail.links.size >= length }
  }
}

// No chain of waits runs past midnight, so none goes round in a circle.
pub spec fn ends_within_the_day(file: [Record]) -> Bool {
  every trail: Trail {
    if is_chain(file, trail.links) { soonest(file, trail.links) <= last_minute }
  }
}

// `pins` are the records at these positions of the file.
pub spec fn are_picked(file: [Record], positions: [Size], pins: [Record]) -> Bool {
  pins.size == positions.size
    and every k in 0..pins.size { positions[k] < file.size and pins[k] == file[positions[k]] }
}

// What's true of all of a file's chains is true of those among any pins from it.
pub proof fn pins_inherit(file: [Record], positions: [Size], pins: [Record], length: Int) {
  require are_picked(file, positions, pins)
  claim if ends_within_the_day(file) { ends_within_the_day(pins) }
  claim if breaks_no_sooner(file, length) { breaks_no_sooner(pins, length) }

  prove every trail: Trail {
    if is_chain(pins, trail.links) {
      (if ends_within_the_day(file) { soonest(pins, trail.links) <= last_minute })
        and (if breaks_no_sooner(file, length) and is_broken(pins, trail.links) {
          trail.links.size >= length
        })
    }
  } by {
    spec filed = Trail { links: in_file(file, positions, pins, trail.links) }
    prove is_chain(file, filed.links)
    prove is_broken(file, filed.links) == is_broken(pins, trail.links)
  }
}

// A pin that's relevant among the others is relevant in the whole file.
pub proof fn relevance_carries_over(file: [Record], positions: [Size], pins: [Record], pin: Int) {
  require are_picked(file, positions, pins) and 0 <= pin < pins.size and is_relevant(pins, pin)
  claim is_relevant(file, positions[pin])

  prove every trail: Trail {
    if is_broken(pins, trail.links) and trail.links.has(pin) { is_relevant(file, positions[pin]) }
  } by {
    spec filed = Trail { links: in_file(file, positions, pins, trail.links) }
    prove is_broken(file, filed.links) and filed.links.has(positions[pin])
  }
}

// Relevant pins have a chain among them that's broken in the whole file.
pub proof fn a_broken_chain_carries_over(
  file: [Record],
  positions: [Size],
  pins: [Record],
  pin: Int,
) {
  require are_picked(file, positions, pins) and is_relevant(pins, pin)
  claim any trail: Trail { is_broken_among(file, positions, trail.links) }

  prove every trail: Trail {
    if is_broken(pins, trail.links) {
      any filed: Trail { is_broken_among(file, positions, filed.links) }
    }
  } by {
    spec found = Trail { links: in_file(file, positions, pins, trail.links) }
    prove is_broken_among(file, positions, found.links)
  }
}

// A chain of pins, as a chain of the file that they came from.
spec fn in_file(file: [Record], positions: [Size], pins: [Record], links: [Int]) -> [Int] {
  require are_picked(file, positions, pins) and is_chain(pins, links)
  claim result.size == links.size and every k in 0..links.size { result[k] == positions[links[k]] }
  claim is_chain(file, result) and soonest(file, result) == soonest(pins, links)

  last = links.size - 1
  if last == 0 { return [positions[links[0]]] }
  in_file(file, positions, pins, links[..last]) + [positions[links[last]]]
}
