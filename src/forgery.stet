// The ways in which a manager falsifies a checklist entry.
import random { Rng }
import ./handbook
import ./morning
import ./records { Event, Food, Label, Minute, Record, Thing }

pub type Lie = too_early | too_late | wrong_signer | wrong_thing

// Whether `entry` differs from `truth` in the one detail that the lie names, and in no other.
pub spec fn is_told(lie: Lie, truth: Record, entry: Record) -> Bool {
  is_same_job = entry.event == truth.event and entry.signer == truth.signer
  match lie {
    :too_early =>
      is_same_job and entry.time is some(said) and truth.time is some(was) and said < was
    :too_late => is_same_job and entry.time is some(said) and truth.time is some(was) and said > was
    :wrong_signer =>
      entry.event == truth.event and entry.time == truth.time and entry.signer != truth.signer
    :wrong_thing => entry.signer == truth.signer
      and entry.time == truth.time
      and swaps_one_thing(truth.event, entry.event)
  }
}

// The two events do the same job and make the same thing, and just one thing that they use differs.
pub spec fn swaps_one_thing(truth: Event, entry: Event) -> Bool {
  match (truth, entry) {
    (:stowed(food, crate, freezer, bin), :stowed(food2, crate2, freezer2, bin2)) =>
      food == food2 and bin == bin2 and (crate == crate2) != (freezer == freezer2)
    (:thawed(food, bin, tray), :thawed(food2, bin2, tray2)) =>
      food == food2 and tray == tray2 and bin != bin2
    (:cooked(food, tray, appliance, batch), :cooked(food2, tray2, appliance2, batch2)) =>
      food == food2 and batch == batch2 and (tray == tray2) != (appliance == appliance2)
    (:tasted(food, batch), :tasted(food2, batch2)) => food == food2 and batch != batch2
    else => false
  }
}

// Returns the entry with one detail changed, or none if this lie doesn't suit it. The change may be
// one that no record contradicts.
pub fn falsify(edit rng: Rng, entry: Record, lie: Lie, log: [Record]) -> Record? {
  claim if result is some(forged) { is_told(lie, entry, forged) }

  things = log.filter_map(record => handbook.start_of(record)?.thing)
  forged = match lie {
    :too_early => Record { ..entry, time: Minute(morning.true_time(entry) - rng.between(5, 30)) }
    :too_late => Record { ..entry, time: Minute(morning.true_time(entry) + rng.between(5, 30)) }
    :wrong_signer => {
      :person(signer) = try rng.choice(things.filter(thing => thing is :person(_))) else return none
      Record { ..entry, signer }
    }
    :wrong_thing => {
      events = things.filter_map(thing => using(entry.event, thing))
      Record { ..entry, event: try rng.choice(events) }
    }
  }

  if forged == entry { none } else { forged }
}

// The event, with `thing` in place of the one of that kind that it used. None if it used no such
// thing.
fn using(event: Event, thing: Thing) -> Event? {
  claim if result is some(changed) { changed == event or swaps_one_thing(event, changed) }

  match (event, thing) {
    (:stowed(food, _, freezer, bin), :crate(other, crate)) if other == food =>
      :stowed(food, crate, freezer, bin)
    (:stowed(food, crate, _, bin), :freezer(freezer)) => :stowed(food, crate, freezer, bin)
    (:thawed(food, _, tray), :bin(other, bin)) if other == food => :thawed(food, bin, tray)
    (:cooked(food, _, appliance, batch), :tray(other, tray)) if other == food =>
      :cooked(food, tray, appliance, batch)
    (:cooked(food, tray, _, batch), :appliance(other, appliance)) if other == food =>
      :cooked(food, tray, appliance, batch)
    (:tasted(food, _), :batch(other, batch)) if other == food => :tasted(food, batch)
    else => none
  }
}
