import ./auditor { model_sums }
import ./chains
import ./handbook
import ./player { Player, at_desk, down, end, escape, home, prose, rows_with, sums_on, words_after }
import ./sweep { every_key, every_screen, game_keys, takes_shortcuts }

test "the closing page marks just the sums that break, whichever witnesses are pinned" (seed: u32) {
  set_time_limit(120s)
  var player = at_desk(seed, 1 + seed % 4, (80, 250))
  file = copy player.game.audit.dealt.file
  pins = chains.witnesses_in(file)
  for at in pins { player.game.audit.toggle_pin(at) }
  sums = sums_on(player.close_case())
  expect sums.sorted() == model_sums(file, pins, true).sorted()
  expect sums.any(sum => sum.starts_with("✗"))
}

fn check_confession(seed: u32, number: cases.CaseNumber) {
  var player = at_desk(seed, number)
  player.pin_solution()
  screen = player.close_case()
  (said, truth) = (words_after(screen, "It says"), words_after(screen, "In truth"))
  expect said.size == truth.size
  expect List.filled_by(said.size, at => said[at] != truth[at]).count(differs => differs) == 1

  dealt = player.game.audit.dealt
  entry = dealt.file[dealt.forged]
  expect said.join(" ") == "{entry.time_text()} {entry.text()}"
  expect truth.join(" ") == "{dealt.truth.time_text()} {dealt.truth.text()}"
  expect prose(screen).contains(story.confession(dealt.lie))
}

test "the closing page's truth differs from the false entry in one word" (seed: u32) {
  set_time_limit(120s)
  check_confession(seed, each(1, 2, 3))
}

test "the truth of an entry with no time has no time either" {
  expect cases.deal(1, 6).truth.time is none
  check_confession(1, 6)
}

test "the whole handbook can be read, and leaves the page as it was" {
  var player = at_desk(1, 1)
  before = player.press("2 ")
  words = prose(player.press("h"))
  expect words.contains(each(handbook.Rule.all).text())
  expect player.press("?").contains("Pin or unpin")
  expect player.press(escape) == before
}

test "the keys say what a nudge costs" {
  var player = at_desk(1, 1)
  expect prose(player.press("?")).contains("a proof and costs a star")
}

test "the briefing and the keys tell of the office, and need no scrolling at 80 by 24" {
  var player = Player.new(App.new(u32(each(0..12)), 2))
  briefing = prose(player.press(""))
  expect briefing.contains("two looks at the kitchen camera and name the false entry")
  expect briefing.contains("one written time to the next.")

  keys = player.press("?")
  expect keys.contains("two looks per case") and keys.contains("A wrong name costs a star")
  expect keys.contains("n, t    Go on from a closing page") and keys.contains("which y confirms")
  expect keys.contains("↑ ↓     Move") and keys.contains("a or b brings you back")
}

test "a tour runs through six briefings to a report, and then starts again" {
  var player = Player.new(App.new(1, 1))
  for number in 1..=6 {
    expect player.press("").contains("takes {number + 1} records")
    _ = player.press(if number == 2 { "\r " + down + " abcb" } else { "\r" })
    player.pin_solution()
    expect player.close_case().contains("Case closed")
    _ = player.press("n")
  }

  expect player.press("").contains("29 of 30 stars")
  expect player.press("").contains("named 6 of 6")  // Some of them had just one suspect.
  expect player.press("t").contains("Case 1 of 6") and player.game.seed == 2
  expect player.game.results.is_empty()
}

test "a tour that began at a later case is ranked on the cases that were played" {
  var player = at_desk(1, cases.last_case)
  player.pin_solution()
  _ = player.close_case()
  screen = player.press("n")
  expect screen.contains("5 of 5 stars") and screen.contains("Grand Inquisitor")
}

test "only the keys for pins change them, at any size of screen" (
  choices: List<u8>,
  columns: u8,
  rows: u8,
) {
  set_time_limit(120s)
  var player = at_desk(1, 2, (columns % 100, rows % 40))
  player.game.audit.toggle_pin(0)
  for choice in choices {
    key = game_keys[choice % game_keys.size]
    before = copy player.game
    _ = player.press(key)
    is_pin_key =
      (key == " " and before.page is :desk | :board) or (key == "c" and before.page == :board)
    expect player.game.audit.pins == before.audit.pins
      or (is_pin_key and not before.is_searching and before.leaflet is none)
      or player.game.number != before.number
  }
}

fn Player.check_nothing_is_cut(edit self, keys: Str) { expect rows_with(@press(keys), "…") == [] }

test "no page of a case has words cut off at 80 by 24" (seed: u32) {
  set_time_limit(120s)
  number = 1 + seed % cases.last_case
  var player = Player.new(App.new(seed, number))
  for keys in ["", "h", "?", escape, "\r", "a", "t", "1", "s", "/", "zz", escape, "x" + home] {
    player.check_nothing_is_cut(keys)
  }

  for keys in ["d".repeat(10), "t", "1", "1", "s", "/", "zz", escape, "x" + home] {
    player.check_nothing_is_cut(keys)
  }

  for _ in 1..player.game.audit.dealt.file.size { player.check_nothing_is_cut(down) }
  for _ in 0..=number { player.check_nothing_is_cut("n ") }
  for keys in ["n", "b", end, "a"] { player.check_nothing_is_cut(keys) }
  if player.game.page == :office {
    for keys in ["v", escape, "b", down, "v", down, "v", "\r", "y"] {
      player.check_nothing_is_cut(keys)
    }
  }

  for keys in [end, "n"] { player.check_nothing_is_cut(keys) }
  expect player.game.results.size == 1
}

const quit_question = "Quit? Nothing is saved."

test "a slip onto q only asks, and y quits" {
  var player = at_desk(3, 1)
  before = player.press(" ")
  expect player.press("q").contains(quit_question) and not player.has_quit()
  expect player.press("n") == before and player.game.audit.hinted == []
  expect before.contains("Pinned: C1 ") and before.contains("★★★★★")
  expect player.press("qqq").contains(quit_question) and not player.has_quit()
  _ = player.press("y")
  expect player.has_quit()
}

test "no key quits from any screen, however often it's repeated" {
  set_time_limit(120s)
  for game in every_screen() {
    for key in every_key() {
      var player = Player.new(game)
      _ = player.press(key.repeat(4))
      expect not player.has_quit()
    }
  }
}

test "q asks wherever it's a key, y then quits, and any other key only withdraws the question" {
  set_time_limit(120s)
  for game in every_screen().filter(takes_shortcuts) {
    var player = Player.new(game)
    before = (player.press(down.repeat(15)), player.cursor_row(), copy player.game)
    for key in every_key().filter(each => each != "y") {
      expect player.press("q").contains(quit_question)
      expect (player.press(key), player.cursor_row(), player.game) == before
    }

    expect not player.has_quit()
    _ = player.press("qy")
    expect player.has_quit() and player.game.case_to_resume() == game.case_to_resume()
  }
}

test "a click does nothing while it asks, and a redraw withdraws the question" {
  var player = at_desk(3, 1)
  click = "\x1b[<0;10;6M\x1b[<0;10;6m"
  before = player.press("")
  expect player.press("q" + click).contains(quit_question)
  expect player.press("\x0c") == before and player.cursor_row().contains("C1 ")
  _ = player.press(click)
  expect player.cursor_row().contains("C3 ")
}
