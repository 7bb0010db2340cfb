// What holds on every screen, and the question about quitting.
import ./player { Player, at_desk, down, end, escape, home, rows_with }
import ./sweep { every_key, every_screen, game_keys, takes_shortcuts }

test "only the keys for pins change them, at any size of screen" (
  choices: List<u8>,
  columns: u8,
  rows: u8,
) {
  set_time_limit(120s)
  var player = at_desk(1, 2, (columns % 100, rows % 40))
  player.game.audit.toggle_pin(0)
  for choice in choices {
    key = game_keys[choice % game_keys.size]
    before = copy player.game
    _ = player.press(key)
    is_pin_key =
      (key == " " and before.page is :desk | :board) or (key == "c" and before.page == :board)
    expect player.game.audit.pins == before.audit.pins
      or (is_pin_key and before.mode == :on_page)
      or player.game.number != before.number
  }
}

fn Player.check_nothing_is_cut(edit self, keys: Str) { expect rows_with(@press(keys), "…") == [] }

test "no page of a case has words cut off at 80 by 24" (seed: u32) {
  set_time_limit(120s)
  number = 1 + seed % cases.last_case
  var player = Player.new(App.new(seed, number))
  for keys in ["", "h", "?", escape, "\r", "a", "t", "1", "s", "/", "zz", escape, "x" + home] {
    player.check_nothing_is_cut(keys)
  }

  for keys in ["d".repeat(10), "t", "1", "1", "s", "/", "zz", escape, "x" + home] {
    player.check_nothing_is_cut(keys)
  }

  for _ in 1..player.game.audit.dealt.file.size { player.check_nothing_is_cut(down) }
  for _ in 0..=number { player.check_nothing_is_cut("n ") }
  for keys in ["n", "b", end, "a"] { player.check_nothing_is_cut(keys) }
  if player.game.page == :office {
    for keys in ["v", escape, "b", down, "v", down, "v", "\r", "y"] {
      player.check_nothing_is_cut(keys)
    }
  }

  for keys in [end, "n"] { player.check_nothing_is_cut(keys) }
  expect player.game.results.size == 1
}

const quit_question = "Quit? Nothing is saved."

test "a slip onto q only asks, and y quits" {
  var player = at_desk(3, 1)
  before = player.press(" ")
  expect player.press("q").contains(quit_question) and not player.has_quit()
  expect player.press("n") == before and player.game.audit.hinted == []
  expect before.contains("Pinned: C1 ") and before.contains("★★★★★")
  expect player.press("qqq").contains(quit_question) and not player.has_quit()
  _ = player.press("y")
  expect player.has_quit()
}

test "no key quits from any screen, however often it's repeated" {
  set_time_limit(120s)
  for game in every_screen() {
    for key in every_key() {
      var player = Player.new(game)
      _ = player.press(key.repeat(4))
      expect not player.has_quit()
    }
  }
}

test "q asks wherever it's a key, y then quits, and any other key only withdraws the question" {
  set_time_limit(120s)
  for game in every_screen().filter(takes_shortcuts) {
    var player = Player.new(game)
    before = (player.press(down.repeat(15)), player.cursor_row(), copy player.game)
    for key in every_key().filter(each => each != "y") {
      expect player.press("q").contains(quit_question)
      expect (player.press(key), player.cursor_row(), player.game) == before
    }

    expect not player.has_quit()
    _ = player.press("qy")
    expect player.has_quit() and player.game.case_to_resume() == game.case_to_resume()
  }
}

test "a click does nothing at the question about quitting, and a redraw withdraws it" {
  var player = at_desk(3, 1)
  click = "\x1b[<0;10;6M\x1b[<0;10;6m"
  before = player.press("")
  expect player.press("q" + click).contains(quit_question)
  expect player.press("\x0c") == before and player.cursor_row().contains("C1 ")
  _ = player.press(click)
  expect player.cursor_row().contains("C3 ")
}
