// What the link panel says of a thing that the selected record names.
import ./evidence { not_before }
import ./handbook { Start, Wait }
import ./records { Record, Thing }

pub type Note =
  // The record starts getting the thing ready.
  | starts(Wait)
  // It can't use the thing until this long after the record at `origin`.
  | waits_for(origin: Size, Wait)

// None if the record neither starts the thing nor has to wait for it.
pub fn note_on(file: [Record], at: Size, thing: Thing) -> Note? {
  require at < file.size
  claim (result is some(:starts(_))) == (wait_for(thing, file[at]) is not none)
  claim (result is not none)
    == (wait_for(thing, file[at]) is not none
      or (handbook.needs(file[at], thing)
        and any record in file { wait_for(thing, record) is not none }))

  // The wait that's shown is the one that the judge applies.
  claim if result is some(:starts(wait)) {
    wait_for(thing, file[at]) == wait and every user in file {
      if handbook.needs(user, thing) { handbook.wait(file[at], user) == wait }
    }
  }

  claim if result is some(:waits_for(origin, wait)) {
    origin < file.size and handbook.link(file[origin], file[at]) == Start { thing, wait }
  }

  // Whoever waits as the note says is never caught out by another record, such as a second reading.
  claim if result is some(:waits_for(origin, wait)) {
    every other in 0..file.size {
      if handbook.link(file[other], file[at]) is some(start) and start.thing == thing {
        not_before(file, other) + start.wait <= not_before(file, origin) + wait
      }
    }
  }

  if handbook.start_of(file[at]) is some(start) and start.thing == thing {
    return :starts(start.wait)
  }

  if not handbook.needs(file[at], thing) { return none }
  (origin, wait) = try origin_of(file, thing)
  :waits_for(origin, wait)
}

// The record that keeps this thing from being ready for longest, and its wait. Only a freezer has
// several, and of two readings that say the same, this is the one that's listed last.
fn origin_of(file: [Record], thing: Thing) -> (Size, Wait)? {
  claim is_slowest(file, thing, file.size, result)

  var slowest: (Size, Wait)? = none, latest = 0
  for at, record in file {
    invariant latest
      == if slowest is some((origin, wait)) { not_before(file, origin) + wait } else { 0 }

    start = handbook.start_of(record) else continue
    ready = (record.time else 0) + start.wait
    if start.thing == thing and ready >= latest { (slowest, latest) = ((at, start.wait), ready) }
  }

  slowest
}

// How long the thing takes to be ready after this record, if the record starts it.
pub spec fn wait_for(thing: Thing, record: Record) -> Wait? {
  if handbook.start_of(record) is some(start) and start.thing == thing { start.wait } else { none }
}

// Whether `found` is the thing's slowest origin among the first `count` records.
spec fn is_slowest(file: [Record], thing: Thing, count: Int, found: (Size, Wait)?) -> Bool {
  count <= file.size
    and if found is some((origin, wait)) {
      origin < count and wait_for(thing, file[origin]) == wait and every at in 0..count {
        if wait_for(thing, file[at]) is some(other) {
          not_before(file, at) + other <= not_before(file, origin) + wait
        }
      }
    } else {
      every at in 0..count { wait_for(thing, file[at]) is none }
    }
}
