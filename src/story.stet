// The words around a case: the branch, its manager, and what they say.
import random
import ./cases { CaseNumber }
import ./forgery { Lie }

pub const chain_name = "Captain Spudwell's"

pub data Branch { place: Text, manager: Text, boast: Text }

const places: List<Text> = [
  "Dunmere Bypass",
  "Little Gravy Lane",
  "Upper Crumpton",
  "Pickering Pier",
  "Saltash Retail Park",
  "Old Mustard Mill",
  "Fennel Junction",
  "Batterby Airfield",
  "Nether Relish",
  "Kettlewick Ferry",
]

const managers: List<Text> = [
  "Mr Plimsoll", "Ms Okonkwo-Bright", "Mrs Varga", "Mr Tuppence", "Dr Lindqvist", "Ms Featherby",
  "Mr Castellano", "Mrs Adeyemi", "Mr Wren", "Ms Takahara",
]

const boasts: List<Text> = [
  "Every box ticked, auditor. I've had the checklist laminated.",
  "You'll find nothing. We open like a Swiss watch that sells fries.",
  "Head office uses our mornings in the training video.",
  "I'd offer you a coffee, but you won't be here that long.",
  "Nine hundred flawless openings in a row. There's a plaque.",
  "Mistakes? I believe I once read about one, at another branch.",
  "Audit away. I've already written your report, to save you time.",
  "My crew don't walk to their stations. They glide.",
]

// No place, manager or boast comes up twice in a tour.
pub fn branch(seed: u32, number: CaseNumber) -> Branch {
  var rng = random.new(seed)
  Branch {
    place: rng.sample(places, cases.last_case)[number - 1],
    manager: rng.sample(managers, cases.last_case)[number - 1],
    boast: rng.sample(boasts, cases.last_case)[number - 1],
  }
}

pub table confession(lie: Lie) -> Str {
  :too_early    => "We were running behind, so I wrote the time that it ought to have been."
  :too_late     => "I filled that one in at lunch, from memory. It felt like about then."
  :wrong_signer => "They're up for Crew Member of the Month. I lent them a signature."
  :wrong_thing  => "Nobody wrote the number down, so I picked one that I liked."
}

// What head office calls an auditor who averaged this many stars.
pub table rank(stars: Int) -> Str {
  5    => "Grand Inquisitor of the Fryers"
  4    => "Senior Doubter"
  3    => "Keeper of the Clipboard"
  else => "Auditor on Probation"
}
