import random
import ./browser { Browser }
import ./cases

pub const file = [
  Record { event: :switched_on(:fries, 1), signer: :mara, time: 370 },
  Record { event: :cooked(:fries, 33, 1, 44), signer: :gus },
  Record { event: :badged_in(:mara), time: 360 },
  Record { event: :badged_in(:gus), time: 359 },
  Record { event: :sold(:fries, 44, 1), signer: :mara, time: 380 },
]

fn listed(filter: Filter, all: [Record] = file) -> List<Size> {
  var browser = Browser.new()
  browser.refilter(all, filter)
  browser.rows(all)
}

test "records are filtered by ledger and by words, and sorted by time" {
  expect listed(Filter {}) == [0, 1, 2, 3, 4]
  expect listed(Filter { ledger: :staff }) == [2, 3]
  expect listed(Filter { search: " MARA fry" }) == [0]
  expect listed(Filter { search: "s2" }) == [3] and listed(Filter { search: "--:--" }) == [1]
  expect listed(Filter { ledger: :staff, search: "gus" }) == [3]
  expect listed(Filter { search: "é" }).is_empty()
  expect listed(Filter { is_by_time: true }) == [3, 2, 0, 4, 1]
}

test "a search finds what's half typed, and a number that's no label anywhere in the row" {
  expect listed(Filter { search: each("tray", "tray 3", "TRAY  33", "gus 33") }) == [1]
  expect listed(Filter { search: each("till 06", "till 06:2", "44 till") }) == [4]
  expect listed(Filter { search: "tray 4" }).is_empty()
}

// What a player can search for: the record's people and things, and its time.
fn details_of(record: Record) -> List<Text> {
  record.things().map(thing => thing.title()) + [record.time_text()]
}

fn check_search(dealt: [Record], details: [Text]) {
  expect cases.pick(dealt, listed(Filter { search: details.join(" ") }, dealt))
    == dealt.filter(record => details.all(detail => details_of(record).has(detail)))
}

test "a search for names, things and times lists just the records that have them all" (seed: u32) {
  set_time_limit(120s)
  dealt = cases.deal(seed, 1 + seed % 5).file
  var rng = random.new(seed)
  for record in rng.sample(dealt, 12) {
    check_search(dealt, rng.sample(details_of(record), rng.between(1, 3)))
  }
}

test "a link lists a thing's origin first, or the records within ten minutes" {
  expect listed(Filter { link: :thing(:person(:mara)) }) == [2, 0, 4]
  expect listed(Filter { link: :around(370) }) == [2, 0, 4]
}
