// Shows that a file of records has no proof shorter than the one that a case promises.
import ./evidence { Trail, gap, is_chain, soonest }
import ./handbook
import ./records { Record, last_minute }

// Whether every chain that breaks the handbook has at least `length` records.
pub fn has_none(file: [Record], length: Size) -> Bool {
  claim if result { evidence.breaks_no_sooner(file, length) }

  // How late a chain of up to `count` records forces each one to be.
  var forced: List<Int> = file.map(record => record.time else 0)
  var count = 1
  while count + 1 < length {
    invariant count >= 1 and bounds_chains(file, forced, count)

    forced = one_link_further(file, forced)
    count += 1
  }

  for at, record in file {
    if forced[at] > (record.time else last_minute) { return false }
  }

  true
}

// How late each record is forced to be, by chains that are one record longer.
fn one_link_further(file: [Record], forced: [Int]) -> List<Int> {
  require forced.size == file.size
  claim follows(file, forced, result)

  var next = List<Int>()
  for later, record in file {
    var due = forced[later]
    for earlier, other in file {
      invariant due >= forced[later] and every at in 0..earlier {
        if gap(file, at, later) > 0 { due >= forced[at] + gap(file, at, later) }
      }

      if handbook.wait(other, record) is some(wait) { due = max(due, forced[earlier] + wait) }
    }

    next.push(due)
  }

  next
}

// No chain of up to `count` records keeps its last one waiting longer than `forced` says.
spec fn bounds_chains(file: [Record], forced: [Int], count: Int) -> Bool {
  forced.size == file.size and every trail: Trail {
    if is_chain(file, trail.links) and trail.links.size <= count {
      soonest(file, trail.links) <= forced[trail.links[trail.links.size - 1]]
    }
  }
}

spec fn follows(file: [Record], forced: [Int], next: [Int]) -> Bool {
  forced.size == file.size
    and next.size == file.size
    and every at in 0..file.size { is_after_all(file, forced, at, next[at]) }
}

spec fn is_after_all(file: [Record], forced: [Int], later: Int, due: Int) -> Bool {
  due >= forced[later] and every at in 0..file.size {
    if gap(file, at, later) > 0 { due >= forced[at] + gap(file, at, later) }
  }
}
