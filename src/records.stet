// The records that a branch keeps of its morning, and how they read.

pub const last_minute = 24 * 60 - 1

// A time of day, in minutes after midnight.
pub type Minute = Int where 0 <= it <= last_minute

// The number that's written on a crate, a till or the like.
pub type Label = Int where 1 <= it <= 99

pub type Celsius = Int where -30 <= it <= 30

pub table Person | title: Str {
  ada            | "Ada"
  bruno          | "Bruno"
  chidi          | "Chidi"
  dolly          | "Dolly"
  emeka          | "Emeka"
  farah          | "Farah"
  gus            | "Gus"
  hana           | "Hana"
  ivo            | "Ivo"
  juno           | "Juno"
  kofi           | "Kofi"
  lotte          | "Lotte"
  mara           | "Mara"
  nils           | "Nils"
}

pub table Food | appliance: Str {
  fries        | "Fryer"
  patties      | "Grill"
  biscuits     | "Oven"
}

// Anything that links one record to another. Food arrives in a crate, is frozen in a bin, thaws on
// a tray and is cooked as a batch.
pub type Thing =
  | person(Person)
  | freezer(Label)
  | till(Label)
  | appliance(Food, Label)
  | crate(Food, Label)
  | bin(Food, Label)
  | tray(Food, Label)
  | batch(Food, Label)

pub type Event =
  | badged_in(Person)
  | let_in(Person)
  | delivered(Food, crate: Label)
  | measured(freezer: Label, Celsius)
  | passed(freezer: Label)
  | switched_on(Food, appliance: Label)
  | floated(till: Label)
  | stowed(Food, crate: Label, freezer: Label, bin: Label)
  | thawed(Food, bin: Label, tray: Label)
  | cooked(Food, tray: Label, appliance: Label, batch: Label)
  | tasted(Food, batch: Label)
  | sold(Food, batch: Label, till: Label)

// `time` is none if the record doesn't give one. `signer` is none if a machine made the record.
pub data Record { event: Event, signer: Person? = none, time: Minute? = none }

pub table Ledger | title: Str   | letter: Str {
  checklist      | "Checklist"  | "C"
  staff          | "Staff"      | "S"
  deliveries     | "Deliveries" | "D"
  freezers       | "Freezers"   | "F"
  receipts       | "Receipts"   | "R"
}

pub fn clock(time: Minute) -> Text { "{(time / 60).zero_pad(2)}:{(time % 60).zero_pad(2)}" }

pub fn Thing.title(self) -> Text {
  match self {
    :person(person) => person.title
    :freezer(label) => "Freezer {label}"
    :till(label) => "Till {label}"
    :appliance(food, label) => "{food.appliance} {label}"
    :crate(_, label) => "Crate {label}"
    :bin(_, label) => "Bin {label}"
    :tray(_, label) => "Tray {label}"
    :batch(_, label) => "Batch {label}"
  }
}

pub fn Record.ledger(self) -> Ledger {
  match @event {
    :badged_in(_) | :let_in(_) => :staff
    :delivered(_, _) => :deliveries
    :measured(_, _) => :freezers
    :sold(_, _, _) => :receipts
    :passed(_) | :switched_on(_, _) | :floated(_) | :tasted(_, _) => :checklist
    :stowed(_, _, _, _) | :thawed(_, _, _) | :cooked(_, _, _, _) => :checklist
  }
}

pub fn Record.time_text(self) -> Text {
  if @time is some(time) { clock(time) } else { "--:--" }
}

// What the record says, apart from its time.
pub fn Record.text(self) -> Text {
  what = match @event {
    :badged_in(person) => "{person.title} badged in"
    :let_in(person) => "{person.title} had no badge, and was let in"
    :delivered(food, crate) => "Crate {crate} of {food.name} signed for"
    :measured(freezer, degrees) => "Freezer {freezer} probe read {degrees}°C"
    :passed(freezer) => "Freezer {freezer} passed as cold"
    :switched_on(food, appliance) => "{food.appliance} {appliance} switched on"
    :floated(till) => "Till {till} started up"
    :stowed(_, crate, freezer, bin) =>
      "Bin {bin} filled from Crate {crate}, put in Freezer {freezer}"
    :thawed(_, bin, tray) => "Tray {tray} set out to thaw from Bin {bin}"
    :cooked(food, tray, appliance, batch) =>
      "Batch {batch} started in {food.appliance} {appliance} from Tray {tray}"
    :tasted(food, batch) => "Batch {batch} of {food.name} tasted and praised"
    :sold(food, batch, till) => "Batch {batch} {food.name} sold at Till {till}"
  }

  if @signer is some(signer) { "{what} by {signer.title}" } else { what }
}

// Everything that the record names, in the order that its text does.
pub fn Record.things(self) -> List<Thing> {
  var named: List<Thing> = match @event {
    :badged_in(person) | :let_in(person) => [:person(person)]
    :delivered(food, crate) => [:crate(food, crate)]
    :measured(freezer, _) | :passed(freezer) => [:freezer(freezer)]
    :switched_on(food, appliance) => [:appliance(food, appliance)]
    :floated(till) => [:till(till)]
    :stowed(food, crate, freezer, bin) => [:bin(food, bin), :crate(food, crate), :freezer(freezer)]
    :thawed(food, bin, tray) => [:tray(food, tray), :bin(food, bin)]
    :cooked(food, tray, appliance, batch) => [
      :batch(food, batch),
      :appliance(food, appliance),
      :tray(food, tray),
    ]
    :tasted(food, batch) => [:batch(food, batch)]
    :sold(food, batch, till) => [:batch(food, batch), :till(till)]
  }

  if @signer is some(signer) { named.push(:person(signer)) }
  named
}

// A record's short name, such as C12 for the twelfth entry of the checklist.
pub fn reference(file: [Record], at: Size) -> Text {
  ledger = file[at].ledger()
  "{ledger.letter}{file[..at].count(record => record.ledger() == ledger) + 1}"
}
