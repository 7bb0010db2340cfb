// Decides whether pinned records are a proof. It isn't told which entry was forged.
part judge_proofs, judge_chains

import ./evidence { Trail, gap, is_broken, is_chain, is_relevant, not_after, not_before, soonest }
import ./handbook
import ./records { Minute, Record, last_minute }
import ./timeline { explains }

pub type Verdict =
  | proof
  // The records could all be true.
  | consistent
  // They break the handbook, but this many of them play no part in that.
  | cluttered(irrelevant: Size)

// The first and last minutes at which a record can have happened. If the first is after the last,
// the record is on a chain that breaks the handbook.
pub data Window { earliest: Int, latest: Int }

pub fn Window.is_impossible(self) -> Bool { @earliest > @latest }

pub fn judge(pins: [Record]) -> Verdict {
  found = windows(pins)
  involved = found.count(window => window.is_impossible())
  if involved == 0 { return :consistent }
  if involved == pins.size { :proof } else { :cluttered(pins.size - involved) }
}

// Whether all the waits among these records can be over by midnight.
pub fn fit_in_a_day(pins: [Record]) -> Bool {
  claim result == evidence.ends_within_the_day(pins)

  found = windows(pins)
  proof windows_open_within_the_day(pins, found)
  found.all(window => window.earliest <= last_minute)
}

// Works out when each record can have happened, from these records and the handbook alone.
pub fn windows(pins: [Record]) -> List<Window> {
  claim are_justified(pins, result) and are_settled(pins, result)
  claim terminates

  var found = pins.map(written_window)
  loop {
    decreases room(found)

    if not narrow(pins, edit found) { return found }
  }
}

fn written_window(record: Record) -> Window {
  Window { earliest: record.time else 0, latest: record.time else last_minute }
}

// Applies each rule once, and returns whether any window shrank. A bound stops just outside the
// day, so that this settles even for records that wait on each other in a circle.
fn narrow(pins: [Record], edit found: List<Window>) -> Bool {
  proved require are_justified(pins, found)
  claim are_justified(pins, found)
  claim if result { 0 <= room(found) < room(old found) } else { are_settled(pins, found) }

  var has_shrunk = false
  for earlier in 0..pins.size {
    for later in 0..pins.size {
      invariant room(found) <= room(old found) and (if has_shrunk { room(found) < room(old found) })
      invariant are_justified(pins, found)
      invariant has_shrunk or every a in 0..earlier {
        every b in 0..pins.size { is_settled(pins, found, a, b) }
      }

      invariant has_shrunk or every b in 0..later { is_settled(pins, found, earlier, b) }

      wait = handbook.wait(pins[earlier], pins[later]) else continue
      earliest = min(found[earlier].earliest + wait, last_minute + 1)
      latest = max(found[later].latest - wait, -1)
      if earliest > found[later].earliest { (found[later].earliest, has_shrunk) = (earliest, true) }
      if latest < found[earlier].latest { (found[earlier].latest, has_shrunk) = (latest, true) }
    }
  }

  has_shrunk
}
