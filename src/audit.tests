fn solved_but_for_one() -> Audit {
  var audit = Audit.new(cases.deal(1, 3))
  for at in copy audit.dealt.solution[1..] { audit.toggle_pin(at) }
  audit
}

test "a second press takes a pin out" {
  var audit = Audit.new(cases.deal(1, 1))
  for at in [4, 2, 9, 2] { audit.toggle_pin(at) }
  expect audit.pins == [4, 9]
  audit.unpin_all()
  expect audit.pins.is_empty()
}

test "each new refusal costs a star, down to the last, and keeps its pins" {
  var audit = solved_but_for_one()
  expect audit.accuse() == :consistent and audit.stars == 4
  for at in 0..9 {
    audit.toggle_pin(at)
    if at != audit.dealt.solution[0] { _ = audit.accuse() }
    audit.toggle_pin(at)
  }

  expect audit.stars == 1 and audit.pins.size == 3 and not audit.is_proved
}

test "a proof is accepted, and its pins then stay" {
  var audit = solved_but_for_one()
  audit.toggle_pin(audit.dealt.solution[0])
  expect audit.accuse() == :proof and audit.is_proved and audit.stars == 5
  audit.toggle_pin(0)
  audit.unpin_all()
  expect audit.pins.size == 4
}

fn proved(seed: u32, number: cases.CaseNumber) -> Audit {
  var audit = Audit.new(cases.deal(seed, number))
  for at in copy audit.dealt.solution { audit.toggle_pin(at) }
  expect audit.accuse() == :proof
  audit
}

test "any name closes the case, a wrong one costs a star, and only the first counts" {
  var audit = proved(11, 6)
  suspects = audit.suspects()
  expect suspects.size == 4 and not audit.is_closed()
  first = each(suspects)
  audit.name(first)
  audit.name(each(suspects))
  expect audit.named == first and audit.is_named_rightly() == (first == audit.dealt.forged)
  expect audit.stars == if first == audit.dealt.forged { 5 } else { 4 }
}

test "pinning everything is refused, in either order" {
  var audit = Audit.new(cases.deal(1, each(1, 6)))
  everything = List.filled_by(audit.dealt.file.size, at => Size(at))
  for at in each(everything, everything.reversed()) { audit.toggle_pin(at) }
  expect audit.accuse() is :cluttered(_) and not audit.is_proved
}

test "nudges give away the whole solution, starting with what isn't pinned" {
  var audit = solved_but_for_one()
  expect audit.nudge() == audit.dealt.solution[0] and audit.stars == 4
  while audit.nudge() is not none {}
  expect audit.hinted.sorted() == audit.dealt.solution.sorted() and audit.stars == 1
}

test "a nudge with nothing left to give is free" {
  var audit = Audit.new(cases.deal(1, 1))
  for _ in 0..4 { _ = audit.nudge() }
  expect audit.stars == 3
}

test "nudges are off once the proof is accepted" {
  var audit = proved(11, 6)
  expect audit.nudge() is none and audit.stars == 5
}
