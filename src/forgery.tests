test "a lie changes one detail of an entry, and only the one it names" (seed: u32, lie: Lie) {
  var rng = random.new(seed)
  log = morning.simulate_morning(edit rng, 6, 2)
  for entry in log.filter(record => record.ledger() == :checklist) {
    forged = falsify(edit rng, entry, lie, log) else continue
    expect (forged.time != entry.time) == (lie is :too_early | :too_late)
    expect (forged.signer != entry.signer) == (lie == :wrong_signer)
    expect (forged.event != entry.event) == (lie == :wrong_thing)
    expect forged.ledger() == :checklist and handbook.start_of(forged) == handbook.start_of(entry)
  }
}

test "a thing only stands in for one of its own kind and food" {
  expect using(:thawed(:fries, 22, 33), :bin(:fries, 55)) == :thawed(:fries, 55, 33)
  expect using(:thawed(:fries, 22, 33), each(:bin(:patties, 55), :tray(:fries, 55))) is none
}
