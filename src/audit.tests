fn solved_but_for_one() -> Audit {
  var audit = Audit.new(cases.deal(1, 3))
  for at in copy audit.dealt.solution[1..] { audit.toggle_pin(at) }
  audit
}

test "a second press takes a pin out" {
  var audit = Audit.new(cases.deal(1, 1))
  for at in [4, 2, 9, 2] { audit.toggle_pin(at) }
  expect audit.pins == [4, 9]
  audit.unpin_all()
  expect audit.pins.is_empty()
}

test "a refused proof costs a star, down to the last, and keeps its pins" {
  var audit = solved_but_for_one()
  expect audit.accuse() == :consistent and audit.stars == 4
  for _ in 0..9 { _ = audit.accuse() }
  expect audit.stars == 1 and audit.pins.size == 3 and not audit.is_closed
}

test "a proof closes the case, and its pins then stay" {
  var audit = solved_but_for_one()
  audit.toggle_pin(audit.dealt.solution[0])
  expect audit.accuse() == :proof and audit.is_closed and audit.stars == 5
  audit.toggle_pin(0)
  audit.unpin_all()
  expect audit.pins.size == 4
}

test "pinning everything is refused, in either order" {
  var audit = Audit.new(cases.deal(1, each(1, 6)))
  everything = List.filled_by(audit.dealt.file.size, at => Size(at))
  for at in each(everything, everything.reversed()) { audit.toggle_pin(at) }
  expect audit.accuse() is :cluttered(_) and not audit.is_closed
}

test "nudges give away the whole solution, starting with what isn't pinned" {
  var audit = solved_but_for_one()
  expect audit.nudge() == audit.dealt.solution[0] and audit.stars == 4
  while audit.nudge() is not none {}
  expect audit.hinted.sorted() == audit.dealt.solution.sorted() and audit.stars == 1
}

test "a nudge with nothing left to give is free" {
  var audit = Audit.new(cases.deal(1, 1))
  for _ in 0..4 { _ = audit.nudge() }
  expect audit.stars == 3
}
