import ./timeline

fn morning_from(seed: u32, staff_count: StaffCount, food_count: FoodCount) -> List<Record> {
  var rng = random.new(seed)
  simulate_morning(edit rng, staff_count, food_count)
}

test "an honest morning obeys the handbook" (seed: u32, staff: StaffCount, foods: FoodCount) {
  log = morning_from(seed, staff, foods)
  expect timeline.fits(log.map(true_time), log)
  expect log.all(record => 4 * 60 < true_time(record) < 9 * 60)
}

test "only freezers are started twice, and every signer came in" (seed: u32, staff: StaffCount) {
  log = morning_from(seed, staff, 3)
  started = log.filter_map(record => handbook.start_of(record)?.thing)
  expect started.all(thing => thing is :freezer(_) or started.count(other => other == thing) == 1)
  expect log.filter_map(record => record.signer).all(person => started.has(:person(person)))
}

test "a freezer only gets colder, by a degree in 2 minutes at most" (seed: u32) {
  log = morning_from(seed, 4, 1)
  for first in log {
    for second in log {
      (:measured(one, before), :measured(other, after)) = (first.event, second.event) else continue
      minutes = true_time(second) - true_time(first)
      if one == other and minutes >= 0 { expect 0 <= (before - after) * 2 <= minutes }
    }
  }
}
