// Shows that a file of records has no proof shorter than the one that a case promises.
import ./evidence { Trail, gap, is_broken, is_chain, not_after, not_before, soonest }
import ./handbook
import ./records { Record, last_minute }

// Whether every chain that breaks the handbook has at least `length` records.
pub fn has_none(file: [Record], length: Size) -> Bool {
  claim if result { evidence.breaks_no_sooner(file, length) }

  // How late a chain of up to `count` records forces each one to be.
  var forced: List<Int> = file.map(record => record.time else 0)
  var count = 1
  prove bounds_chains(file, forced, 1)
  while count + 1 < length {
    invariant count >= 1 and bounds_chains(file, forced, count)

    next = one_link_further(file, forced)
    proof longer_chains_are_bounded(file, forced, next, count)
    forced = next
    count += 1
  }

  for at, record in file {
    invariant every before in 0..at { forced[before] <= not_after(file, before) }

    if forced[at] > (record.time else last_minute) { return false }
  }

  true
}

fn one_link_further(file: [Record], forced: [Int]) -> List<Int> {
  require forced.size == file.size
  claim follows(file, forced, result)

  var next = List<Int>()
  for later, record in file {
    invariant next.size == later
      and every at in 0..later { is_after_all(file, forced, at, next[at]) }

    var due = forced[later]
    for earlier, other in file {
      invariant due >= forced[later] and every at in 0..earlier {
        if gap(file, at, later) > 0 { due >= forced[at] + gap(file, at, later) }
      }

      if handbook.wait(other, record) is some(wait) { due = max(due, forced[earlier] + wait) }
    }

    next.push(due)
  }

  next
}

spec fn bounds_chains(file: [Record], forced: [Int], count: Int) -> Bool {
  forced.size == file.size and every trail: Trail {
    if is_chain(file, trail.links) and trail.links.size <= count {
      soonest(file, trail.links) <= forced[trail.links[trail.links.size - 1]]
    }
  }
}

spec fn follows(file: [Record], forced: [Int], next: [Int]) -> Bool {
  forced.size == file.size
    and next.size == file.size
    and every at in 0..file.size { is_after_all(file, forced, at, next[at]) }
}

spec fn is_after_all(file: [Record], forced: [Int], later: Int, due: Int) -> Bool {
  due >= forced[later] and every at in 0..file.size {
    if gap(file, at, later) > 0 { due >= forced[at] + gap(file, at, later) }
  }
}

proof fn longer_chains_are_bounded(file: [Record], forced: [Int], next: [Int], count: Int) {
  require count >= 1 and bounds_chains(file, forced, count) and follows(file, forced, next)
  claim bounds_chains(file, next, count + 1)

  prove every trail: Trail {
    if is_chain(file, trail.links) and trail.links.size <= count + 1 {
      soonest(file, trail.links) <= next[trail.links[trail.links.size - 1]]
    }
  } by {
    spec last = trail.links.size - 1
    prove is_after_all(file, forced, trail.links[last], next[trail.links[last]])
    if last > 0 {
      spec shorter = Trail { links: trail.links[..last] }
      prove is_chain(file, shorter.links)
        and soonest(file, shorter.links) <= forced[trail.links[last - 1]]
    }
  }
}
