import ./auditor

fn lie_in(dealt: Case) -> Lie {
  entry = dealt.file[dealt.forged]
  if entry.signer != dealt.truth.signer { return :wrong_signer }
  if entry.event != dealt.truth.event { return :wrong_thing }
  if morning.true_time(entry) < morning.true_time(dealt.truth) { :too_early } else { :too_late }
}

fn check_case(seed: u32, number: CaseNumber) {
  dealt = deal(seed, number)
  entry = dealt.file[dealt.forged]
  expect entry.ledger() == :checklist and entry != dealt.truth and lie_in(dealt) == dealt.lie

  // Machines always stamp the time, and no two records go by one name.
  expect dealt.file.all(record => record.signer is not none or record.time is not none)
  expect dealt.file.all(record => record.ledger() != :receipts or record.time is not none)
  names = List.filled_by(dealt.file.size, at => records.reference(dealt.file, at))
  expect Set.of(names).size == dealt.file.size

  // It can be solved from the words on the screen, with no shortcut, and only one entry is false.
  expect auditor.smallest_contradiction(dealt.file) == number + 1
  expect dealt.solution.size == number + 1
  expect dealt.solution.count(at => dealt.file[at].text().contains(dealt.tip.title())) >= 2
  expect auditor.disagree(dealt.solution.map(at => dealt.file[at]))
  expect not auditor.disagree(dealt.file.filter(record => record != entry))
  expect not auditor.disagree(dealt.file.filter(record => record != entry) + [dealt.truth])

  // The player's own proof is accepted, whichever it is, and pinning everything isn't.
  var shuffled = copy dealt.file, rng = random.new(seed)
  rng.shuffle(edit shuffled)
  expect judge.judge(auditor.pared_down(shuffled)) == :proof
  expect judge.judge(dealt.file) is :cluttered(_)

  // Every witness may be pinned at once, but no other record can be added to them.
  witnesses = pick(dealt.file, chains.witnesses_in(dealt.file))
  expect judge.judge(witnesses) == :proof
  for record in dealt.file {
    expect witnesses.has(record) or judge.judge(witnesses + [record]) == :cluttered(1)
  }
}

test "every case of a tour is fair" {
  set_time_limit(120s)
  check_case(u32(each(0..8)), each(1..=last_case))
}

test "the first cases are fair, whatever the seed" (seed: u32) {
  set_time_limit(120s)
  check_case(seed, each(1, 2))
}

test "the later cases are fair, whatever the seed" (seed: u32) {
  set_time_limit(120s)
  check_case(seed, 3 + seed % 4)
}

test "the judge and the model agree on whether any pins disagree" (seed: u32, picks: List<u8>) {
  dealt = deal(seed, 2)
  positions = Set.of(dealt.solution[seed % 2..] + picks.map(pick => Size(pick % dealt.file.size)))
  pins = positions.map(at => dealt.file[at])
  expect (judge.judge(pins) != :consistent) == auditor.disagree(pins)

  // The relevant pins are exactly those on a broken chain.
  relevant = chains.witnesses_in(pins)
  spare = pins.size - relevant.size
  if not relevant.is_empty() {
    expect judge.judge(pins) == if spare == 0 { :proof } else { :cluttered(spare) }
  }
}

test "the waits between a morning's records are those that their words call for" (seed: u32) {
  var rng = random.new(seed)
  file = morning.simulate_morning(edit rng, 8, 3)
  var coded = List<(Int, Int, Int)>()
  for earlier, first in file {
    for later, second in file {
      if handbook.wait(first, second) is some(wait) { coded.push((earlier, later, wait)) }
    }
  }

  expect coded == auditor.waits_in(file)
}

test "a seed repeats its case, and another seed doesn't" {
  expect deal(7, 3) == deal(7, 3) and deal(7, 3).file != deal(8, 3).file
}

test "managers tell every kind of lie" {
  expect Set.of(List.filled_by(30, seed => lie_in(deal(u32(seed), 2)))).size == Lie.all.size
}

test "a record's place in the list doesn't give away its hidden time" {
  var in_true_order = 0
  for seed in 0..40 {
    dealt = deal(u32(seed), 3)
    positions = List.filled_by(dealt.file.size, at => Size(at))
    [first, second] = positions.filter(at => dealt.file[at].event is :let_in(_))
      else panic("two of the six have no badge")
    if dealt.true_times[first] < dealt.true_times[second] { in_true_order += 1 }
  }

  expect 10 <= in_true_order <= 30
}

test "innocent checklist entries lose their times too" {
  dealt = deal(1, each(3..=last_case))
  innocent = dealt.file.filter(record => not pick(dealt.file, dealt.solution).has(record))
  expect innocent.any(record => record.ledger() == :checklist and record.time is none)
}
