// The ways in which a manager falsifies a checklist entry.
import random { Rng }
import ./handbook
import ./morning
import ./records { Event, Food, Label, Minute, Record, Thing }

pub type Lie = too_early | too_late | wrong_signer | wrong_thing

// Returns the entry with one detail changed, or none if this lie doesn't suit it. The change may be
// one that no record contradicts.
pub fn falsify(edit rng: Rng, entry: Record, lie: Lie, log: [Record]) -> Record? {
  things = log.filter_map(record => handbook.start_of(record)?.thing)
  forged = match lie {
    :too_early => Record { ..entry, time: Minute(morning.true_time(entry) - rng.between(5, 30)) }
    :too_late => Record { ..entry, time: Minute(morning.true_time(entry) + rng.between(5, 30)) }
    :wrong_signer => {
      :person(signer) = try rng.choice(things.filter(thing => thing is :person(_))) else return none
      Record { ..entry, signer }
    }
    :wrong_thing => {
      events = things.filter_map(thing => using(entry.event, thing))
      Record { ..entry, event: try rng.choice(events) }
    }
  }

  if forged == entry { none } else { forged }
}

// The event, with `thing` in place of the one of that kind that it used. None if it used no such
// thing.
fn using(event: Event, thing: Thing) -> Event? {
  match (event, thing) {
    (:stowed(food, _, freezer, bin), :crate(other, crate)) if other == food =>
      :stowed(food, crate, freezer, bin)
    (:stowed(food, crate, _, bin), :freezer(freezer)) => :stowed(food, crate, freezer, bin)
    (:thawed(food, _, tray), :bin(other, bin)) if other == food => :thawed(food, bin, tray)
    (:cooked(food, _, appliance, batch), :tray(other, tray)) if other == food =>
      :cooked(food, tray, appliance, batch)
    (:cooked(food, tray, _, batch), :appliance(other, appliance)) if other == food =>
      :cooked(food, tray, appliance, batch)
    (:tasted(food, _), :batch(other, batch)) if other == food => :tasted(food, batch)
    else => none
  }
}
