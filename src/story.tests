test "a tour visits six different branches" (seed: u32) {
  tour = List.filled_by(cases.last_case, at => branch(seed, at + 1))
  expect Set.of(tour.map(stop => stop.place)).size == 6
  expect Set.of(tour.map(stop => stop.manager)).size == 6
}
