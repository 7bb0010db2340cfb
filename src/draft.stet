// A case in the making. Its records are falsified, then lose some of their times, and then are
// sorted. Nothing here checks that the result is fair.
import random { Rng }
import ./chains { Chain }
import ./forgery { Lie }
import ./morning
import ./records { Minute, Record }

// These mean what they do in a Case.
pub type Draft {
  pub readonly file: List<Record>,
  pub readonly true_times: List<Minute>,
  pub readonly forged: Size,
  pub readonly lie: Lie,
  pub readonly truth: Record,
}
  claim @forged < @file.size and @file[@forged].ledger() == :checklist
  // The entry tells the lie, unless that was about a time which has since been hidden.
  claim forgery.is_told(@lie, @truth, @file[@forged]) or @truth == @file[@forged]

// Tells the lie in a random checklist entry of an honest log. Returns none if it doesn't suit that
// entry.
pub fn tell_lie(edit rng: Rng, log: [Record], lie: Lie) -> Draft? {
  entries = List.filled_by(log.size, at => Size(at)).filter(at => log[at].ledger() == :checklist)
  forged: Size = try rng.choice(entries)
  entry = try forgery.falsify(edit rng, log[forged], lie, log)
  var file = log.map(as_written)
  file[forged] = entry
  Draft { file, true_times: log.map(morning.true_time), forged, lie, truth: log[forged] }
}

// With no badge, there's nothing to stamp the time.
fn as_written(record: Record) -> Record {
  if record.event is :let_in(_) { Record { ..record, time: none } } else { record }
}

// Rubs out the times in the middle of each chain, so that it has to be followed from end to end.
pub fn Draft.hide_times(edit self, guilty: Chain, decoys: [Chain]) {
  claim @file.size == (old @file).size and every at, record in old @file {
    @file[at] == record or @file[at] == Record { ..record, time: none }
  }

  for at in guilty.middle() { @hide_time(at) }
  for decoy in decoys {
    for at in decoy.middle() {
      if not guilty.links.has(at) { @hide_time(at) }
    }
  }
}

// The truth loses its time along with the false entry, so that the two differ in no other detail.
fn Draft.hide_time(edit self, at: Size) {
  @file[at].time = none
  if at == @forged { @truth.time = none }
}

// Puts the records in the order that they're listed, and returns the new positions of `tracked`.
pub fn Draft.sort(edit self, tracked: [Size]) -> List<Size> {
  order = List.filled_by(@file.size, at => Size(at)).sorted_by(at => filing_key(@file[at]))
  @file = order.map(at => @file[at])
  @true_times = order.map(at => @true_times[at])
  @forged = position_in(order, @forged)
  tracked.map(at => position_in(order, at))
}

fn position_in(order: [Size], at: Size) -> Size {
  order.find(at) else panic("every record is filed")
}

// Records are listed by ledger, then by the kind of job, and then by their written times.
fn filing_key(record: Record) -> (Int, Int, Int) {
  job = match record.event {
    :passed(_) => 1
    :stowed(_, _, _, _) => 2
    :switched_on(_, _) => 3
    :thawed(_, _, _) => 4
    :cooked(_, _, _, _) => 5
    :tasted(_, _) => 6
    :floated(_) => 7
    :badged_in(_) | :let_in(_) | :delivered(_, _) | :measured(_, _) | :sold(_, _, _) => 0
  }

  (Int(record.ledger()), job, record.time else records.last_minute)
}
