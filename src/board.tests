import random
import ./auditor { model_sums }
import ./cases
import ./player { at_desk, down, end, escape, name_on, rows_with, sums_on }
import ./records

test "pins show in the list, and come off on the board" {
  var player = at_desk(1, 1)
  screen = player.press(" 2 ")
  expect screen.contains("● S1 ") and screen.contains("Pinned: C1 S1")
  expect player.press("b").contains("Kofi needs 5 min after S1 (rule 1): 05:13 at best")
  expect player.press(" " + escape).contains("Pinned: C1  ")
  expect player.press("bcb").contains("Nothing is pinned")
}

test "the board's sums are those that the model would write" (seed: u32, percent: u8) {
  set_time_limit(120s)
  var player = at_desk(seed, 2 + seed % 3, (80, 250)), rng = random.new(seed)
  file = copy player.game.audit.dealt.file
  pins =
    rng.sample(List.filled_by(file.size, at => Size(at)), file.size * (100 - percent % 100) / 100)
  for at in pins { player.game.audit.toggle_pin(at) }
  screen = player.press("b")
  expect sums_on(screen).sorted() == model_sums(file, pins, false).sorted()
  expect rows_with(screen, "●").size == pins.size
}

test "the board doesn't mark the broken rule, and the closing page does" {
  var player = at_desk(1, each(1..=cases.last_case))
  player.pin_solution()
  expect not player.press("b").contains("✗")
  forged = records.reference(player.game.audit.dealt.file, player.game.audit.dealt.forged)
  expect player.close_case().contains("The false entry is {forged}. You were right")
  expect player.press(end).contains("min short")
}

test "the board accuses, and a refused proof is accepted once its irrelevant pin is off" {
  var player = at_desk(3, 1)
  var screen = player.press("ba")
  expect screen.contains("Pin at least two records first, with Space.") and screen.contains("★★★★★")
  _ = player.press(escape)
  player.press_on("C6 C11 C13", " ")
  screen = player.press("ba")
  expect screen.contains("Refused: something's wrong here, but 1 pin is irrelevant.")
  expect screen.contains("★★★★☆")
  screen = player.press(end + " a")
  expect screen.contains("╭ The back office") and screen.contains("★★★★☆")
  expect rows_with(screen, "●").map(row => name_on(row)) == ["C6", "C11"]
  expect player.cursor() == "C6"
  _ = player.press(down)
  expect player.cursor() == "C11"
}
