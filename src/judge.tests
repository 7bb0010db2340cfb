import ./records { Celsius, Minute }

const arrival = Record { event: :badged_in(:mara), time: 360 }
const fryer = Record { event: :switched_on(:fries, 1), signer: :mara }
const batch = Record { event: :cooked(:fries, 33, 1, 44), signer: :gus }
const probe = Record { event: :measured(1, -10), time: 330 }

// Mara is in at 06:00, so there are no fries until 5 + 15 + 4 minutes later.
fn sale_at(time: Minute) -> Record { Record { event: :sold(:fries, 44, 1), signer: :gus, time } }

test "fries sold before the fryer could have heated are a proof, in any order" {
  expect judge([arrival, fryer, batch, sale_at(383)]) == :proof
  expect judge([sale_at(383), fryer, arrival, batch]) == :proof
}

test "waiting for exactly the handbook's time breaks no rule" {
  expect judge([arrival, fryer, batch, sale_at(384)]) == :consistent
  expect windows([arrival, fryer, batch, sale_at(384)])[2] == Window { earliest: 380, latest: 380 }
}

test "a chain with a link missing proves nothing" {
  var pins: List<Record> = [arrival, fryer, batch, sale_at(361)]
  _ = pins.remove(each(0..4))
  expect judge(pins) == :consistent
}

expect judge([]) == :consistent and judge([arrival]) == :consistent

test "an irrelevant record spoils a proof, even if it's linked to it" {
  expect judge([arrival, fryer, batch, sale_at(383), each(probe, sale_at(384))]) == :cluttered(1)
}

test "a second witness to the same lie is relevant" {
  expect judge([arrival, fryer, batch, sale_at(383), sale_at(380)]) == :proof
}

// The probe read -10°C at 05:30.
fn reading(degrees: Celsius, time: Minute) -> Record {
  Record { event: :measured(1, degrees), time }
}

test "a freezer that cools too fast, or warms up, breaks the handbook" {
  expect judge([probe, each(reading(-20, 349), reading(-11, 330), reading(-9, 400))]) == :proof
  expect judge([probe, each(reading(-20, 350), reading(-10, 400), reading(-9, 328))]) == :consistent
}

test "of two warm readings, only one that the entry contradicts is relevant" {
  // They say that the freezer is cold at 05:46 and at 05:52, at best.
  second = reading(-17, 350)
  passed = Record { event: :passed(1), signer: :gus }
  expect judge([probe, second, Record { ..passed, time: 345 }]) == :proof
  expect judge([probe, second, Record { ..passed, time: each(346, 351) }]) == :cluttered(1)
  expect judge([probe, second, Record { ..passed, time: 352 }]) == :consistent
}

test "two people can't have let each other in" {
  gus = Record { event: :let_in(:gus), signer: :mara }
  mara = Record { event: :let_in(:mara), signer: :gus }
  expect judge([gus, mara]) == :proof
  expect fit_in_a_day([gus, arrival]) and not fit_in_a_day([gus, mara])
}
