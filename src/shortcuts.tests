import random
import ./chains
import ./forgery { Lie }
import ./morning

const file = [
  Record { event: :sold(:fries, 44, 1), signer: :gus, time: 380 },
  Record { event: :badged_in(:mara), time: 360 },
  Record { event: :switched_on(:fries, 1), signer: :mara, time: 365 },
  Record { event: :cooked(:fries, 33, 1, 44), signer: :gus },
]

test "a broken chain of three is a shortcut only to a longer one" {
  expect has_none(file, each(0..=3)) and not has_none(file, each(4, 9))
  expect has_none(file[1..], 9) and has_none([], 2)
}

test "the check for shortcuts agrees with the search for chains" (seed: u32, lie: Lie) {
  var rng = random.new(seed)
  var log = morning.simulate_morning(edit rng, 5, 1)
  for at, entry in copy log {
    if entry.ledger() == :checklist and rng.chance(0.2) {
      log[at] = forgery.falsify(edit rng, entry, lie, log) else entry
    }
  }

  for edit record in log {
    if record.ledger() != :freezers and rng.chance(0.3) { record.time = none }
  }

  shortest = chains.shortest_broken(log)?.links.size else 99
  for length in 2..=8 { expect has_none(log, length) == (shortest >= length) }
}
