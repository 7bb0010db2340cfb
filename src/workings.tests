const file = [
  Record { event: :sold(:fries, 44, 1), signer: :gus, time: 380 },
  Record { event: :badged_in(:mara), time: 360 },
  Record { event: :cooked(:fries, 33, 1, 44), signer: :mara },
  Record { event: :switched_on(:fries, 1), signer: :mara },
]

test "times are carried down the chain, by the slowest route" {
  found = work_out(file, [0, 1, 2, 3])
  expect found.map(working => (working.at, working.earliest))
    == [(1, 360), (3, 365), (2, 380), (0, 380)]
  expect found[2].steps.map(step => step.ready) == [365, 380]
  expect found[3].steps[0].shortfall(file[0]) == 4
}

test "no time is made up for a chain that starts with none" {
  found = work_out(file, [0, 2, 3])
  expect found.map(working => working.at) == [3, 2, 0]
  expect found.all(working => working.steps.all(step => step.ready is none))
}

test "the sums for a solution show the one place where it breaks" {
  dealt = cases.deal(u32(each(0..5)), each(1..=cases.last_case))
  found = work_out(dealt.file, dealt.solution.reversed())
  expect found.map(working => working.at) == dealt.solution
  last = found[found.size - 1]
  expect last.steps.any(
    step => step.shortfall(dealt.file[last.at]) is some(minutes) and minutes >= 3
  )
}

test "each of a freezer's warm readings has its own sum, and the second follows from the first" {
  freezer = [
    Record { event: :passed(1), signer: :gus, time: 332 },
    Record { event: :measured(1, -11), time: 320 },
    Record { event: :measured(1, -3), time: 300 },
  ]
  found = work_out(freezer, [0, 1, 2])
  expect found.map(working => working.at) == [2, 1, 0]
  expect found[1].steps.map(step => step.ready) == [316]
  expect found[2].steps.map(step => step.ready) == [330, 334]
  expect found[2].steps.map(step => step.shortfall(freezer[0])) == [none, 2]
}
