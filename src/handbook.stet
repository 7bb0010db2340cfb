// The chain's handbook. Every rule has one shape: a record starts getting a thing ready, and no
// record may use that thing until so many minutes later. A colder reading of a freezer waits for a
// warmer one in the same way.
import ./records { Celsius, Food, Record, Thing }

pub type Wait = Int where 1 <= it <= 120

pub const safe_degrees: Celsius = -18

const minutes_to_change = 5
const minutes_to_unload = 6
const minutes_per_degree = 2
const minutes_to_settle = 10
const minutes_to_thaw = 8
const minutes_to_boot = 7

table minutes_to_heat(food: Food) -> Wait {
  :fries    => 15
  :patties  => 10
  :biscuits => 20
}

table minutes_to_cook(food: Food) -> Wait {
  :fries    => 4
  :patties  => 6
  :biscuits => 12
}

pub table Rule | title: Str {
  staff        | "Staff"
  crates       | "Crates"
  freezers     | "Freezers"
  bins         | "Bins"
  trays        | "Trays"
  appliances   | "Appliances"
  batches      | "Batches"
  tills        | "Tills"
}

pub fn Rule.number(self) -> Int { Int(self) + 1 }

// The rule as the player reads it.
pub fn Rule.text(self) -> Text {
  match self {
    :staff => "Nobody signs, serves or lets a colleague in until {minutes_to_change} minutes after they came in."
    :crates => "A crate can't be opened until {minutes_to_unload} minutes after it's signed for."
    :freezers => "A freezer can't be passed or stocked until it's down to {safe_degrees}°C. It only gets colder, "
      + "and each degree takes at least {minutes_per_degree} minutes."
    :bins => "Nothing leaves a bin until {minutes_to_settle} minutes after it's filled."
    :trays => "A tray thaws for {minutes_to_thaw} minutes before anything on it is cooked."
    :appliances =>
      "Before it cooks, a fryer heats for {minutes_to_heat(:fries)} minutes, a grill for "
        + "{minutes_to_heat(:patties)} and an oven for {minutes_to_heat(:biscuits)}."
    :batches => "Before they're tasted or sold, fries cook for {minutes_to_cook(:fries)} minutes, patties for "
      + "{minutes_to_cook(:patties)} and biscuits for {minutes_to_cook(:biscuits)}."
    :tills => "A till can't ring up a sale until {minutes_to_boot} minutes after it's started up."
  }
}

pub table rule_for(thing: Thing) -> Rule {
  :person(_)       => :staff
  :crate(_, _)     => :crates
  :freezer(_)      => :freezers
  :bin(_, _)       => :bins
  :tray(_, _)      => :trays
  :appliance(_, _) => :appliances
  :batch(_, _)     => :batches
  :till(_)         => :tills
}

// A thing that can't be used until `wait` minutes after some record.
pub data Start { thing: Thing, wait: Wait }

// What this record starts getting ready, if anything.
pub fn start_of(record: Record) -> Start? {
  match record.event {
    :badged_in(person) | :let_in(person) => Start {
      thing: :person(person),
      wait: minutes_to_change,
    }
    :delivered(food, crate) => Start { thing: :crate(food, crate), wait: minutes_to_unload }
    :measured(freezer, degrees) if degrees > safe_degrees => Start {
      thing: :freezer(freezer),
      wait: (degrees - safe_degrees) * minutes_per_degree,
    }
    :switched_on(food, appliance) => Start {
      thing: :appliance(food, appliance),
      wait: minutes_to_heat(food),
    }
    :floated(till) => Start { thing: :till(till), wait: minutes_to_boot }
    :stowed(food, _, _, bin) => Start { thing: :bin(food, bin), wait: minutes_to_settle }
    :thawed(food, _, tray) => Start { thing: :tray(food, tray), wait: minutes_to_thaw }
    :cooked(food, _, _, batch) => Start { thing: :batch(food, batch), wait: minutes_to_cook(food) }
    :measured(_, _) | :passed(_) | :tasted(_, _) | :sold(_, _, _) => none
  }
}

// Whether `thing` has to be ready before this record can happen.
pub fn needs(record: Record, thing: Thing) -> Bool {
  if thing is :person(person) { return record.signer == person }

  match record.event {
    :passed(freezer) => thing == :freezer(freezer)
    :stowed(food, crate, freezer, _) => thing == :crate(food, crate) or thing == :freezer(freezer)
    :thawed(food, bin, _) => thing == :bin(food, bin)
    :cooked(food, tray, appliance, _) =>
      thing == :tray(food, tray) or thing == :appliance(food, appliance)
    :tasted(food, batch) => thing == :batch(food, batch)
    :sold(food, batch, till) => thing == :batch(food, batch) or thing == :till(till)
    :badged_in(_) | :let_in(_) | :delivered(_, _) | :measured(_, _) => false
    :switched_on(_, _) | :floated(_) => false
  }
}

// What `later` has to wait for after `earlier`, or none if no rule links them.
pub fn link(earlier: Record, later: Record) -> Start? {
  if later.event is :measured(freezer, colder)
      and earlier.event is :measured(other, warmer)
      and other == freezer
      and colder < warmer {
    return Start { thing: :freezer(freezer), wait: (warmer - colder) * minutes_per_degree }
  }

  start = try start_of(earlier)
  if needs(later, start.thing) { start } else { none }
}

// The least time that has to pass from `earlier` to `later`, or none if no rule links them.
pub fn wait(earlier: Record, later: Record) -> Wait? { link(earlier, later)?.wait }
