expect clock(0) == "00:00" and clock(365) == "06:05" and clock(last_minute) == "23:59"

test "a record reads as a sentence" {
  sale = Record { event: :sold(:fries, 37, 2), signer: :mara, time: 410 }
  expect sale.text() == "Batch 37 fries sold at Till 2 by Mara"
  expect sale.time_text() == "06:50" and sale.ledger() == :receipts

  tick = Record { event: :switched_on(:patties, 1), signer: :gus }
  expect tick.text() == "Grill 1 switched on by Gus"
  expect tick.time_text() == "--:--" and tick.ledger() == :checklist
}

test "every record fits on a row of an 80-column screen" (record: Record) {
  expect record.text().char_count() <= 56
}

test "a record names each of its things" (record: Record) {
  expect record.things().all(thing => record.text().contains(thing.title()))
}
