// The first reading says that the freezer is cold at 05:30 at best, and the second at 05:34.
const first = Record { event: :measured(1, -3), time: 300 }
const second = Record { event: :measured(1, -11), time: 320 }
const cold = Record { event: :measured(1, -20), time: 340 }
const passed = Record { event: :passed(1), signer: :gus, time: 332 }

test "of two warm readings the note names the one that says the most, in any order" {
  expect note_on([passed, first, second, cold], 0, :freezer(1)) == :waits_for(2, 14)
  expect note_on([passed, cold, second, first], 0, :freezer(1)) == :waits_for(2, 14)
}

test "of two readings that say the same, the note names the last" {
  tie = Record { event: :measured(1, -13), time: 320 }
  expect note_on([passed, first, tie], 0, :freezer(1)) == :waits_for(2, 10)
}

test "each warm reading has its own wait, and a cold one has none" {
  file = [first, second, cold]
  expect note_on(file, 0, :freezer(1)) == :starts(30)
    and note_on(file, 1, :freezer(1)) == :starts(14)
  expect note_on(file, 2, :freezer(1)) is none
  expect note_on([passed, cold], 0, each(:freezer(1), :person(:gus))) is none
}
