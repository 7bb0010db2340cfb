const file = [
  Record { event: :sold(:fries, 44, 1), signer: :gus, time: 380 },
  Record { event: :badged_in(:mara), time: 360 },
  Record { event: :switched_on(:fries, 1), signer: :mara, time: 365 },
  Record { event: :cooked(:fries, 33, 1, 44), signer: :gus },
]

pub fn broken_in(log: [Record]) -> List<Chain> {
  all_chains(log).filter(chain => chain.is_broken())
}

// The positions of the records that are on any of these chains, each once.
pub fn records_on(found: [Chain]) -> List<Size> {
  Set.of(found.flat_map(chain => chain.links)).keys()
}

// Every record that's on a broken chain. Together they make the longest proof.
pub fn witnesses_in(log: [Record]) -> List<Size> { records_on(broken_in(log)) }

// What the search finds is the model for shortcuts.stet, which counts links another way.
pub fn shortest_broken(log: [Record]) -> Chain? { broken_in(log).min_by(chain => chain.links.size) }

test "a chain runs from one written time to another, and may pass through a third" {
  expect all_chains(file) == [
    Chain { links: [1, 2], shortfall: 0 },
    Chain { links: [1, 2, 3, 0], shortfall: 4 },
    Chain { links: [2, 3, 0], shortfall: 4 },
  ]
}

test "the shortest broken chain passes over shorter ones that hold" {
  expect shortest_broken(file) == Chain { links: [2, 3, 0], shortfall: 4 }
  expect shortest_broken(file[1..]) is none
}
