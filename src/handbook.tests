import ./records { Event }

fn wait_between(earlier: Event, later: Event) -> Wait? {
  wait(Record { event: earlier }, Record { event: later, signer: :mara })
}

test "staff wait 5 minutes before whatever they sign" (event: Event) {
  expect wait_between(each(:badged_in(:mara), :let_in(:mara)), event) == 5
  expect wait_between(:badged_in(:gus), event) is none
}

test "food waits at each step from the crate to the counter" {
  expect wait_between(:delivered(:fries, 11), :stowed(:fries, 11, 1, 22)) == 6
  expect wait_between(:stowed(:fries, 11, 1, 22), :thawed(:fries, 22, 33)) == 10
  expect wait_between(:thawed(:fries, 22, 33), :cooked(:fries, 33, 1, 44)) == 8
  expect wait_between(:floated(2), :sold(:fries, 44, 2)) == 7
}

test "each food has its own times to heat and to cook" {
  (food, heat, cook) = each((Food.fries, 15, 4), (Food.patties, 10, 6), (Food.biscuits, 20, 12))
  batch = Event.cooked(food, 33, 1, 44)
  expect wait_between(:switched_on(food, 1), batch) == heat
  expect wait_between(batch, each(:sold(food, 44, 2), :tasted(food, 44))) == cook
}

test "a warm freezer needs 2 minutes for each degree, and a cold one needs none" {
  use: Event = each(:passed(1), :stowed(:fries, 11, 1, 22))
  expect wait_between(:measured(1, -10), use) == 16
  expect wait_between(:measured(1, -17), use) == 2
  expect wait_between(:measured(1, each(-18, -22)), use) is none
  expect wait_between(:measured(2, -10), use) is none
}

test "a colder reading waits 2 minutes a degree for a warmer one of the same freezer" {
  expect wait_between(:measured(1, -3), :measured(1, -11)) == 16
  expect wait_between(:measured(1, -19), :measured(1, -21)) == 4
  expect wait_between(:measured(1, 30), :measured(1, -30)) == 120
  expect wait_between(:measured(1, -11), each(:measured(1, -11), :measured(1, -3))) is none
  expect wait_between(:measured(1, -3), :measured(2, -11)) is none
}

test "different things aren't linked, even if their numbers match" {
  expect wait_between(:switched_on(:fries, 2), :cooked(:fries, 33, 1, 44)) is none
  expect wait_between(:switched_on(:patties, 1), :cooked(:fries, 33, 1, 44)) is none
  expect wait_between(:floated(1), :passed(1)) is none
  expect wait_between(:thawed(:fries, 22, 33), :stowed(:fries, 11, 1, 22)) is none
}

test "the player reads the numbers that the rules use" {
  expect Rule.appliances.text()
    == "Before it cooks, a fryer heats for 15 minutes, a grill for 10 and an oven for 20."
  expect Rule.batches.text()
    .ends_with("fries cook for 4 minutes, patties for 6 and biscuits for 12.")
  expect Rule.freezers.text()
    == "A freezer can't be passed or stocked until it's down to -18°C. It only gets colder, "
      + "and each degree takes at least 2 minutes."
  (rule, minutes) =
    each((Rule.staff, 5), (Rule.crates, 6), (Rule.bins, 10), (Rule.trays, 8), (Rule.tills, 7))
  expect rule.text().contains(" {minutes} minutes")
}

test "a record needs all that it names, apart from what it starts or measures" (record: Record) {
  for at, thing in record.things() {
    is_subject = at == 0 and (start_of(record) is not none or record.event is :measured(_, _))
    expect is_subject or needs(record, thing)
  }

  if start_of(record) is some(start) { expect record.things()[0] == start.thing }
}
