// Putting records away with d, and bringing them back with u, as the player sees it.
import random
import ./app { App }
import ./browser { Browser }
import ./player { Player, at_desk, down, end, escape, home, left, right, up }
import ./sweep { every_key, every_screen }

test "d puts a record away for free, and the cursor goes to the one below" {
  var player = at_desk(3, 1)
  expect player.title() == "Records · 33 of 33"
  _ = player.press("d")
  expect player.listed()[0] == "C2" and player.cursor() == "C2"
  expect player.title() == "Records · 32 of 33 · 1 put away"
  expect player.press("d").contains("★★★★★") and player.cursor() == "C3"
  expect player.title() == "Records · 31 of 33 · 2 put away"
}

test "the cursor goes up when the last record is put away, and every ledger counts that one" {
  var player = at_desk(3, 1)
  expect not player.press(end + "d").contains("R5") and player.cursor() == "R4"
  _ = player.press(left)
  expect player.listed() == ["R1", "R2", "R3", "R4"]
  expect player.title() == "Records · 4 of 33 · 1 put away"
  _ = player.press(left.repeat(3))
  expect player.listed() == ["S1", "S2", "S3", "S4"]
  expect player.title() == "Records · 4 of 33 · 1 put away"
}

test "a sort leaves out the records that are put away, and the links still speak of them" {
  var player = at_desk(3, 1)
  player.press_on("S1 F1", "d")
  _ = player.press("s" + home)
  expect player.listed()[..3] == ["F2", "F3", "C1"]
  expect player.title() == "Records · by time · 31 of 33 · 2 put away"
  player.move_to("C1")
  expect player.press("").contains("Mara        ← not ready until 5 min after S1 at 05:08")
}

test "the tip-off leaves out the records that are put away" {
  var player = at_desk(3, 1)
  player.press_on("C13", "d")
  _ = player.press("t")
  expect player.listed() == ["C6", "C11", "C14"]
  expect player.title() == "Fryer 1 · 3 of 33 · 1 put away"
}

test "d is a letter in an open search, and does nothing when nothing is listed" {
  var player = at_desk(3, 1)
  player.press_on("S2", "d")
  _ = player.press("/badged")
  expect player.listed() == ["S1", "S3"] and player.title().ends_with("2 of 33 · 1 put away")
  before = player.press("\r/zz\r")
  expect player.press("d") == before and player.listed() == []
  expect player.title().ends_with("0 of 33 · 1 put away")
}

test "going back finds the record that it left, though one above it was put away" {
  var player = at_desk(3, 1)
  player.press_on("C12", "2")
  expect player.listed() == ["C5", "C12"] and player.cursor() == "C5"
  _ = player.press("d" + escape)
  expect player.cursor() == "C12" and player.title() == "Records · 32 of 33 · 1 put away"
  player.press_on("C4", down)
  expect player.cursor() == "C6"
}

test "going back to a record that was put away finds the next, or else the last" {
  var player = at_desk(3, 1)
  player.press_on("C12", "2dd" + escape)
  expect player.cursor() == "C13"
  _ = player.press(end + "/R5\rd" + escape)
  expect player.cursor() == "R4"
}

test "records stay away through the board and the office, but not into the next case" {
  var player = at_desk(3, 1)
  _ = player.press("dbb")
  player.press_on("C6 C11", " ")
  expect player.press("a").contains("╭ The back office")
  _ = player.press(escape + home)
  expect player.cursor() == "C2" and player.title() == "Records · 32 of 33 · 1 put away"
  _ = player.press("d")
  expect player.title() == "Records · 31 of 33 · 2 put away"
  _ = player.press("b")
  player.move_to("C11")
  screen = player.press("\ry")
  expect screen.contains("The false entry is C11. You were right.") and screen.contains("★★★★★")
  _ = player.press("n\r")
  expect player.title() == "Records · 36 of 36"
}

test "a pin that's put away is still on the board, in the proof and in the office" {
  var player = at_desk(3, 1), untidy = at_desk(3, 1)
  player.press_on("C6 C11", " d")
  untidy.press_on("C6 C11", " ")
  expect player.press("").contains("Pinned: C6 C11")
  for keys in ["b", "a", "v", down + "\r", "y"] { expect player.press(keys) == untidy.press(keys) }
  expect player.game.audit.is_closed()
}

test "x keeps the cursor on its record, and u can then bring back the whole file" {
  var player = at_desk(3, 1)
  _ = player.press("dd" + right + "x")
  expect player.title() == "Records · 31 of 33 · 2 put away" and player.cursor() == "C3"
  _ = player.press("d".repeat(34) + "x")
  expect player.title() == "Records · 0 of 33 · 33 put away"
  _ = player.press("u".repeat(33))
  expect player.title() == "Records · 33 of 33" and player.cursor() == "C1"
}

test "a nudge brings back the record that it shows, and no other" {
  var player = at_desk(3, 1)
  player.press_on(each("C1 C6", "C1 C6 C11"), "d")
  expect player.press("n").contains("C11 is part of a proof") and player.cursor() == "C11"
  expect player.title() == "Records · 31 of 33 · 2 put away"
}

test "a nudge that says to pin the marked records brings those back" {
  var player = at_desk(3, 1)
  _ = player.press("dndnd")
  player.move_to("C13")
  expect player.title() == "Records · 30 of 33 · 3 put away"
  screen = player.press("n")
  expect screen.contains("are a whole proof") and screen.contains("★★★☆☆")
  expect screen.contains("!C6 ") and screen.contains("!C11 ") and player.cursor() == "C13"
  expect player.title() == "Records · 32 of 33 · 1 put away"
}

// Puts ten records away, and then follows two links to times, which have the longest titles.
fn far_along_a_trail(columns: Int) -> Player {
  var player = at_desk(3, 1, (columns, 24))
  _ = player.press("d".repeat(10))
  player.press_on("S1", "2")
  _ = player.press("2s")
  player
}

test "a long title drops its oldest links, and then the end of its search, but not its counts" {
  var player = far_along_a_trail(80)
  expect player.title() == "Near 05:08 › Near 05:03 · by time · 3 of 33 · 10 put away"
  _ = player.press("/zz")
  expect player.title() == "Near 05:03 › Records · with “zz” · by time · 0 of 33 · 10 put away"
  _ = player.press("z".repeat(23))
  expect player.title() == "Records · with “{"z".repeat(25)}” · by time · 0 of 33 · 10 put away"
  _ = player.press(each("z", "z".repeat(99), "界界"))
  expect player.title() == "Records · with “{"z".repeat(24)}…” · by time · 0 of 33 · 10 put away"
}

test "a long search cuts off the title's counts, unless a record is put away" {
  var player = at_desk(3, 1)
  search = "/" + "z".repeat(70)
  _ = player.press(search)
  expect player.title().ends_with("z…") and not player.title().contains(" of 33")
  _ = player.press(escape)
  player.press_on("C1", "d")
  _ = player.press(search)
  expect player.title().ends_with("…” · 0 of 33 · 1 put away")
}

test "a wide screen keeps the title's oldest links beside the count of what's put away" {
  var player = far_along_a_trail(120)
  _ = player.press("/zz")
  expect player.title().starts_with("Near 05:08 › Near 05:03 › Records · with “zz”")
}

test "the records offer d and u, before and after a proof, and the page of keys tells of them" {
  var player = at_desk(3, 1)
  for is_proved in [false, true] {
    if is_proved {
      player.press_on("C6 C11", " ")
      _ = player.press("a" + escape)
    }

    screen = player.press("")
    expect screen.contains("Receipts") and screen.contains(" d put away  u undo")
    expect not screen.contains("…")
    keys = player.press("?")
    expect keys.contains("d       Put away the record") and keys.contains("u       Bring back")
    expect keys.contains("that matches this list") and keys.contains("put away stays away")
    expect keys.contains("a or b brings you back") and not keys.contains("…")
    _ = player.press(escape)
  }
}

test "on a narrow screen, the offer of d and u gives way to the ledgers' names" {
  var player = at_desk(3, 1, (64, 24))
  expect player.press("").contains("Freezers   Receipts")
}

// The whole of a first or second case is in view at this size.
const tall = (80, 60)

// The same list, as it's shown to someone who has put nothing away.
fn Player.untidy(self) -> Player {
  var game = App { ..@game, browser: Browser.new() }
  game.browser.refilter(game.audit.dealt.file, @game.browser.place.filter)
  Player.new(game, tall)
}

// Where the cursor belongs after putting away or going back: on the record that it was left on, or
// else on the next that's listed, or else on the last.
fn model_cursor(whole: [Text], away: [Text], left_on: Str) -> Text {
  listed = whole.filter(name => not away.has(name))
  if left_on == "" { return listed.first() else "" }

  onward = whole[whole.find_where(name => name == left_on) else panic("it was in this list")..]
  onward.first_where(name => listed.has(name)) else (listed.last() else "")
}

test "whatever the keys, a list lacks just what's put away, and the cursor is the model's" (
  seed: u32,
) {
  set_time_limit(120s)
  var player = at_desk(seed, 1 + seed % 2, tall), rng = random.new(seed)
  var away = List<Text>(), left_on = List<Text>()
  keys: List<Text> = [
    "d",
    "d",
    "d",
    "d",
    "u",
    "u",
    escape,
    escape,
    up,
    down,
    end,
    left,
    right,
    "s",
    "1",
    "2",
    "t",
    "/by\r",
    "bb",
  ]
  for _ in 0..30 {
    key = if rng.below(40) == 0 { "x" } else { keys[rng.below(keys.size)] }
    before = player.cursor()
    _ = player.press(key)
    if key == "d" and before != "" { away.push(before) }
    if key == "x" { left_on = [] }
    if key == "t" or key == "/by\r" or (before != "" and (key == "1" or key == "2")) {
      left_on.push(before)
    }

    var untidy = player.untidy()
    whole = untidy.listed()
    if key == "u" {
      returning = away.find_last_where(name => whole.has(name))
      expect player.cursor() == if returning is some(at) { away.remove(at) } else { before }
    }

    listed = whole.filter(name => not away.has(name))
    expect player.listed() == listed
    counts = "{listed.size} of {player.game.audit.dealt.file.size}"
    expect player.title()
      .ends_with(if away.is_empty() { counts } else { "{counts} · {away.size} put away" })
    if key == "d" { expect player.cursor() == model_cursor(whole, away, before) }
    if key == escape and left_on.pop() is some(name) {
      expect player.cursor() == model_cursor(whole, away, name)
    }
  }
}

test "on any screen, only u or the next tour undoes putting an innocent record away" {
  set_time_limit(120s)
  for game in every_screen() {
    is_browsing = game.page == :desk and game.mode == :on_page
    for key in every_key() {
      var player = Player.new(game)
      _ = player.press(key)
      is_undone = (is_browsing and key == "u") or player.game.seed != game.seed
      expect game.browser.away.all(at => player.game.browser.away.has(at)) != is_undone
    }
  }
}

// The lines of the screen other than the list's.
fn Player.surroundings(edit self) -> List<Text> {
  lines = @press("").lines().map(line => "{line}")
  lines[..2] + lines[2 + @list_lines().size..]
}

test "guilty or innocent, a record goes and comes back the same way, and changes nothing else" {
  set_time_limit(120s)
  (seed, number) = each((3, 1), (11, 2))
  var untidy = at_desk(u32(seed), number, tall)
  game = copy untidy.game
  rows = untidy.list_lines()[1..=game.audit.dealt.file.size]
  for at in 0..rows.size {
    var player = Player.new(game, tall)
    player.game.browser.move_to(at)
    _ = player.press("d")
    expect player.title() == "Records · {rows.size - 1} of {rows.size} · 1 put away"
    expect player.list_lines()[1..rows.size] == rows[..at] + rows[at + 1..]

    untidy.game.browser.move_to(if at + 1 < rows.size { at + 1 } else { at - 1 })
    expect player.surroundings() == untidy.surroundings()

    untidy.game.browser.move_to(at)
    expect player.press("u") == untidy.press("") and player.game == untidy.game
  }
}

test "with every record put away, accusing and nudging go as they would have" (
  seed: u32,
  extra_pins: List<u8>,
  is_solved: Bool,
) {
  set_time_limit(120s)
  var untidy = at_desk(seed, 1 + seed % 3)
  dealt = copy untidy.game.audit.dealt
  for at in dealt.solution[if is_solved { 0 } else { 1 }..] { untidy.game.audit.toggle_pin(at) }
  for pin in extra_pins.first_items(2) { untidy.game.audit.toggle_pin(pin % dealt.file.size) }

  var player = Player.new(untidy.game)
  _ = player.press("d".repeat(dealt.file.size))
  expect player.listed() == []
  for key in ["", "a", "n"] {
    _ = player.press(key)
    _ = untidy.press(key)
    expect App { ..player.game, browser: untidy.game.browser } == untidy.game
  }
}

test "x, which an empty list advises, leaves records away, and u brings back one at a time" {
  var player = at_desk(3, 1)
  player.press_on("C1 C2 C3", "d")
  empty = player.press("/zz\r")
  expect player.advice() == "No records match. Press x to clear the filters."
  expect player.press("u") == empty
  _ = player.press("x")
  expect player.title() == "Records · 30 of 33 · 3 put away"
  for name in ["C3", "C2", "C1"] {
    _ = player.press("u")
    expect player.listed()[0] == name and player.cursor() == name
  }

  whole = player.press("")
  expect player.title() == "Records · 33 of 33" and whole.contains("★★★★★")
  expect player.press("u") == whole and player.cursor() == "C1"
}

test "u passes over a record that a nudge has brought back" {
  var player = at_desk(3, 1)
  player.press_on("C1 C11", "d")
  expect player.press("n").contains("C11 is part of a proof")
  expect player.press("u").contains("★★★★☆") and player.cursor() == "C1"
  expect player.title() == "Records · 33 of 33"
}

test "u is a letter in an open search, and works once the proof is accepted" {
  var player = at_desk(3, 1)
  player.press_on("C6 C11", " d")
  _ = player.press("/u")
  expect player.title().contains("with “u”") and player.title().ends_with("2 put away")
  expect player.press(escape + "a" + escape + "u").contains("● C11 ") and player.cursor() == "C11"
  expect player.title() == "Records · 32 of 33 · 1 put away"
}

test "a search whose match is put away says so, and u brings back that one" {
  var player = at_desk(3, 1)
  player.press_on("C6 S1", "d")
  _ = player.press("/fryer 1 sw")
  expect player.advice() == "1 match is put away. Press Esc to go back."
  _ = player.press("\r")
  expect player.advice() == "1 match is put away. Press u to bring one back."
  _ = player.press("u")
  expect player.listed() == ["C6"]
  expect player.title() == "Records · with “fryer 1 sw” · 1 of 33 · 1 put away"
}

test "a ledger that's all put away says so, and u brings back nothing that the list doesn't match" {
  var player = at_desk(3, 1)
  _ = player.press(right + right + "dddd")
  expect player.advice() == "4 matches are put away. Press u to bring one back."
  _ = player.press("u")
  expect player.listed() == ["S4"]
  _ = player.press("tu")
  expect player.listed() == ["C6", "C11", "C13", "C14"] and player.title().ends_with("3 put away")
}

test "any empty list says truly what it would have shown, and its advice works" (seed: u32) {
  set_time_limit(120s)
  var player = at_desk(seed, 1, tall), rng = random.new(seed)
  keys: List<Text> = [left, right, "t", "1", "2", "x", "uuu", "/zz\r", "/fryer\r", "/s1\r"]
  for _ in 0..4 {
    _ = player.press(keys[rng.below(keys.size)] + "d".repeat(player.game.audit.dealt.file.size))
    var untidy = player.untidy()
    count = untidy.listed().size
    fact = match count {
      0 => "No records match."
      1 => "1 match is put away."
      else => "{count} matches are put away."
    }

    var searcher = Player.new(App { ..player.game, mode: :searching })
    expect searcher.advice() == "{fact} Press Esc to go back."
    if count == 0 {
      expect player.advice() == "{fact} Press x to clear the filters."
    } else {
      expect player.advice() == "{fact} Press u to bring one back."
      _ = player.press("u")
      expect player.listed().size == 1
    }
  }
}
