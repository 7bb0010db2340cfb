// What it means for records to be true. A timeline gives each record a minute of the day.
import ./handbook
import ./records { Minute, Record }

// Whether the timeline keeps to every written time and every rule of the handbook. The record at
// `ignored`, if there is one, is left out.
pub spec fn explains(timeline: [Minute], file: [Record], ignored: Size?) -> Bool {
  timeline.size == file.size and every later in 0..file.size {
    later == ignored or explains_one(timeline, file, ignored, later)
  }
}

pub spec fn explains_one(timeline: [Minute], file: [Record], ignored: Size?, later: Int) -> Bool {
  (if file[later].time is some(written) { timeline[later] == written })
    and every earlier in 0..file.size {
      if earlier != ignored and handbook.wait(file[earlier], file[later]) is some(wait) {
        timeline[earlier] + wait <= timeline[later]
      }
    }
}

// An ignored record binds nothing, and the others still do. Here Mara badges in at 06:00, and can't
// switch the fryer on until 06:05.
pub proof fn only_the_ignored_record_is_excused() {
  spec file = [
    Record { event: :badged_in(:mara), time: 360 },
    Record { event: :switched_on(:fries, 1), signer: :mara },
  ]
  claim explains([360, 364], file, 0) and explains([360, 364], file, 1)
  claim explains([359, 365], file, 0) and not explains([359, 365], file, 1)
}

// Rule 3, in the handbook's words: from one reading of a freezer to the next it only gets colder,
// and each degree takes at least 2 minutes.
pub proof fn freezers_cool_slowly(timeline: [Minute], file: [Record], first: Size, second: Size) {
  require explains(timeline, file, none) and first < file.size and second < file.size
  require timeline[first] <= timeline[second]
  claim if file[first].event is :measured(freezer, before)
      and file[second].event is :measured(other, after)
      and other == freezer {
    0 <= (before - after) * 2 <= timeline[second] - timeline[first]
  }
}

pub fn fits(timeline: [Minute], file: [Record]) -> Bool {
  claim result == explains(timeline, file, none)

  if timeline.size != file.size { return false }

  for later, record in file {
    if record.time is some(written) and timeline[later] != written { return false }
    for earlier, other in file {
      if handbook.wait(other, record) is some(wait) and timeline[earlier] + wait > timeline[later] {
        return false
      }
    }
  }

  true
}
