// The briefing, the handbook, the keys, the closing page and the report.
import ./app { Page }
import ./auditor { model_sums }
import ./chains
import ./player {
  Player, at_desk, down, escape, in_office, long_proof, prose, rows_with, sums_on, times_of,
  words_after,
}
import ./sweep { every_key, every_screen }

test "the briefing and the keys tell of the office, and need no scrolling at 80 by 24" {
  var player = Player.new(App.new(u32(each(0..12)), 2))
  briefing = prose(player.press(""))
  expect briefing.contains("two looks at the kitchen camera and name the false entry")
  expect briefing.contains("one written time to the next.")

  keys = player.press("?")
  expect keys.contains("two looks per case") and keys.contains("A wrong name costs a star")
  expect keys.contains("n, t    Go on from a closing page") and keys.contains("which y confirms")
  expect keys.contains("↑ ↓     Move") and keys.contains("a or b brings you back")
}

test "the keys say what a nudge costs" {
  var player = at_desk(1, 1)
  expect prose(player.press("?")).contains("a proof and costs a star")
}

test "the whole handbook can be read, and leaves the page as it was" {
  var player = at_desk(1, 1)
  before = player.press("2 ")
  words = prose(player.press("h"))
  expect words.contains(each(handbook.Rule.all).text())
  expect player.press("?").contains("Pin or unpin")
  expect player.press(escape) == before
}

test "the closing page marks just the sums that break, whichever witnesses are pinned" (seed: u32) {
  set_time_limit(120s)
  var player = at_desk(seed, 1 + seed % 4, (80, 250))
  file = copy player.game.audit.dealt.file
  pins = chains.witnesses_in(file)
  for at in pins { player.game.audit.toggle_pin(at) }
  sums = sums_on(player.close_case())
  expect sums.sorted() == model_sums(file, pins, true).sorted()
  expect sums.any(sum => sum.starts_with("✗"))
}

fn check_confession(seed: u32, number: cases.CaseNumber) {
  var player = at_desk(seed, number)
  player.pin_solution()
  screen = player.close_case()
  (said, truth) = (words_after(screen, "It says"), words_after(screen, "In truth"))
  expect said.size == truth.size
  expect List.filled_by(said.size, at => said[at] != truth[at]).count(differs => differs) == 1

  dealt = player.game.audit.dealt
  entry = dealt.file[dealt.forged]
  expect said.join(" ") == "{entry.time_text()} {entry.text()}"
  expect truth.join(" ") == "{dealt.truth.time_text()} {dealt.truth.text()}"
  expect prose(screen).contains(story.confession(dealt.lie))
}

test "the closing page's truth differs from the false entry in one word" (seed: u32) {
  set_time_limit(120s)
  check_confession(seed, each(1, 2, 3))
}

test "the truth of an entry with no time has no time either" {
  expect cases.deal(1, 6).truth.time is none
  check_confession(1, 6)
}

test "Enter after y leaves the verdict in view, and n goes on to the next briefing" {
  var player = in_office(3, 1, "C6 C11")
  player.move_to("C11")
  expect player.press("\ry\r\r").contains("The false entry is C11. You were right.")
  screen = player.press("nnn")
  expect screen.contains("Case 2 of 6") and screen.contains("takes 3 records")
  expect screen.contains("★★★★★")
}

test "a tour runs through six briefings to a report, and then starts again" {
  var player = Player.new(App.new(1, 1))
  for number in 1..=6 {
    expect player.press("").contains("takes {number + 1} records")
    _ = player.press(if number == 2 { "\r " + down + " abcb" } else { "\r" })
    player.pin_solution()
    expect player.close_case().contains("Case closed")
    _ = player.press("n")
  }

  expect player.press("").contains("29 of 30 stars")
  expect player.press("").contains("named 6 of 6")  // Some of them had just one suspect.
  expect player.press("t").contains("Case 1 of 6") and player.game.seed == 2
  expect player.game.results.is_empty()
}

test "a tour that began at a later case is ranked on the cases that were played" {
  var player = at_desk(1, cases.last_case)
  player.pin_solution()
  _ = player.close_case()
  screen = player.press("n")
  expect screen.contains("5 of 5 stars") and screen.contains("Grand Inquisitor")
}

test "after q, the first n or t only withdraws the question, and a second goes on" {
  var player = at_desk(11, 6)
  _ = player.press("nnx")
  player.press_on(long_proof, " ")
  closing_page = player.close_case()
  expect closing_page.contains("The false entry is C20. You were right.")
  expect player.press("q") != closing_page and player.press("n") == closing_page
  report = player.press("n")
  expect report.contains("3 of 5 stars") and report.contains("Keeper of the Clipboard")
  expect player.press("q") != report and player.press("t") == report
  expect player.press("t").contains("Tour 12 · Case 1 of 6")
}

test "the tour with the last number can end on one star, and tour 0 follows it with five" {
  var player = at_desk(4294967295, 6)
  var screen = player.press("n ".repeat(7) + "a\ry")
  expect screen.contains("The false entry is C31. You named C8, which was wrong.")
  screen = player.press("n")
  expect screen.contains("1 of 5 stars") and screen.contains("Auditor on Probation")
  screen = player.press("t")
  expect screen.contains("Tour 0 · Case 1 of 6") and screen.contains("takes 2 records")
  expect screen.contains("★★★★★")
}

test "each case has fresh looks, and the report marks and counts the right names" {
  var player = in_office(11, 5, "S4 S7 D6 C8 C23 C24")
  expect times_of(player.look_at("C8"), "C8") is some(times) and times.ends_with("05:35 on camera")
  _ = player.press("\ryn\r")

  player.press_on(long_proof, " ")
  var screen = player.press("a")
  expect screen.contains("2 looks left") and not screen.contains("on camera")
  player.move_to("C27")
  screen = player.press("\ryn")
  [fifth, sixth] =
    rows_with(screen, "ly named ").filter(row => row.contains("★")) else panic("{screen}")
  expect fifth.starts_with("5 ") and fifth.ends_with("★★★★★ ✓ rightly named")
  expect sixth.starts_with("6 ") and sixth.ends_with("★★★★☆ ✗ wrongly named")
  expect screen.contains("named 1 of 2") and screen.contains("9 of 10 stars")
  expect screen.contains("Senior Doubter")
}

test "neither n nor Enter passes over the report, and t starts the next tour" {
  var player = in_office(11, 6, long_proof)
  player.move_to("C20")
  expect player.press("\ry").contains(" n your report")
  report = player.press("nnn\r")
  expect report.contains("5 of 5 stars") and report.contains(" t start a new tour")
  screen = player.press("tt")
  expect screen.contains("Tour 12 · Case 1 of 6") and screen.contains("takes 2 records")
}

// A proof with one suspect, which an accusation takes straight to the closing page.
fn about_to_close(page: Page) -> App {
  var game = App { ..App.new(3, 2), page }
  for at in copy game.audit.dealt.solution { game.audit.toggle_pin(at) }
  game
}

fn screens_to_try() -> List<App> {
  var closed_early = about_to_close(:desk)
  closed_early.accuse()
  expect closed_early.page == :closed
  every_screen() + [about_to_close(:desk), about_to_close(:board), closed_early]
}

fn is_an_outcome(game: App) -> Bool { game.page is :closed | :report and game.leaflet() is none }

test "a key that shows a closing page or the report never leaves it, however often it's repeated" {
  set_time_limit(120s)
  for game in screens_to_try() {
    for key in every_key() {
      var player = Player.new(game), shown: Page? = none
      for _ in 0..3 {
        before = (player.game.page, player.game.leaflet())
        _ = player.press(key)
        if shown is some(page) { expect player.game.page == page }
        if is_an_outcome(player.game) and before != (player.game.page, none) {
          shown = player.game.page
        }
      }
    }
  }
}

test "only n leaves a closing page, and only t leaves the report" {
  set_time_limit(120s)
  for game in screens_to_try().filter(is_an_outcome) {
    way_on = if game.page == :closed { "n" } else { "t" }
    for key in every_key() {
      var player = Player.new(game)
      _ = player.press(key)
      expect (player.game.page != game.page) == (key == way_on)
    }
  }
}
