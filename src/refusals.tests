// What an accusation that's refused says, and what it costs.
import random
import ./player { at_desk, down }

test "a refusal says why, until the next key" {
  var player = at_desk(1, 1)
  expect player.press(" a").contains("Pin at least two") and player.game.audit.stars == 5
  screen = player.press("2 a")
  expect screen.contains("could all be true") and screen.contains("★★★★☆")
  expect not player.press(down).contains("Refused")
}

test "a proof is refused until its irrelevant pin is gone" {
  var player = at_desk(1, 2)
  player.pin_solution()
  player.press_on("C1", " ")
  expect player.press("a").contains("1 pin is irrelevant")
  _ = player.press(" ")
  expect player.close_case().contains("Case closed")
}

test "a refusal counts every irrelevant pin" {
  var player = at_desk(1, 2)
  player.pin_solution()
  player.press_on("C1 C2", " ")
  expect player.press("a").contains("2 pins are irrelevant")
}

test "the same refused pins cost one star in a case, and another in the next" {
  var player = at_desk(3, 1)
  player.press_on("C1 C2", " ")
  refusal = player.press("a")
  expect refusal.contains("could all be true") and refusal.contains("★★★★☆")
  expect player.press("a") == refusal and player.press("a") == refusal
  player.press_on("C3", " ")
  expect player.press("a").contains("★★★☆☆")

  _ = player.press("bcb")
  player.press_on("C2 C1", " ")
  screen = player.press("ba")
  expect screen.contains("could all be true") and screen.contains("★★★☆☆")

  _ = player.press("cb")
  player.press_on("C6 C11", " ")
  _ = player.press("a")
  player.move_to("C11")
  expect player.press("\ryn\r").contains("★★★★★")
  player.press_on("C1 C2", " ")
  expect player.press("a").contains("★★★★☆")
}

test "whatever comes between, refused pins get the same answer, and cost a star just once" (
  seed: u32,
) {
  set_time_limit(120s)
  var player = at_desk(3, 1), rng = random.new(seed)
  var refusals = Map<Text, Text>(), stars = 5

  // Few enough that they come up again. The last two have a proof in them, and an irrelevant pin.
  sets: List<Text> = ["C1 C2", "C1 C2 C3", "C2 C3", "C1 C6 C11", "C1 C2 C6 C11"]
  for _ in 0..8 {
    name = sets[rng.below(sets.size)]
    var pins = name.words().list()
    rng.shuffle(edit pins)
    _ = player.press("bcb")
    player.press_on(pins.join(" "), " ")
    _ = player.press(if rng.below(2) == 0 { "a" } else { "bab" })
    if not refusals.has(name) { stars = max(stars - 1, 1) }
    expect player.game.audit.stars == stars

    _ = player.press("a")
    expect player.game.notice.starts_with("Refused") and player.game.audit.stars == stars
    expect refusals.get_or_insert(name, player.game.notice) == player.game.notice
    if rng.below(8) == 0 {
      _ = player.press("n")
      stars = player.game.audit.stars
    }
  }
}
