// What it means for a record to be relevant: it's on a chain that breaks the handbook. The claims
// about the judge, the cases and the board are written in these words, and no code uses them.
import ./handbook
import ./records { Record, last_minute }

// Positions in a file of records.
pub spec data Trail { links: [Int] }

// Each record has to wait for the one before it. A chain may go round a circle more than once.
pub spec fn is_chain(file: [Record], links: [Int]) -> Bool {
  links.size > 0
    and every k in 0..links.size { 0 <= links[k] < file.size }
    and every k in 1..links.size { gap(file, links[k - 1], links[k]) > 0 }
}

// The handbook's wait between two records, or 0 if it has none.
pub spec fn gap(file: [Record], earlier: Int, later: Int) -> Int {
  claim result >= 0

  if not (0 <= earlier < file.size and 0 <= later < file.size) { return 0 }
  handbook.wait(file[earlier], file[later]) else 0
}

// A record with no time may have happened at any minute of the day.
pub spec fn not_before(file: [Record], at: Int) -> Int { file.get(at)?.time else 0 }

pub spec fn not_after(file: [Record], at: Int) -> Int { file.get(at)?.time else last_minute }

// The first record's time, plus all the waits along the chain.
pub spec fn soonest(file: [Record], links: [Int]) -> Int {
  claim result >= 0

  last = links.last() else return 0
  before = links[..links.size - 1]
  previous = before.last() else return not_before(file, last)
  soonest(file, before) + gap(file, previous, last)
}

// The waits add up to more than the times at the two ends allow.
pub spec fn is_broken(file: [Record], links: [Int]) -> Bool {
  is_chain(file, links) and soonest(file, links) > not_after(file, links[links.size - 1])
}

pub spec fn is_relevant(file: [Record], at: Int) -> Bool {
  any path: Trail { is_broken(file, path.links) and path.links.has(at) }
}
