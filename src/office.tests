import ./cases
import ./view { Player, down, escape, rows_with, up }

// A proof of tour 11's last case, whose false entry is C20.
const long_proof = "S4 S7 D6 C8 C20 C27 C29"

fn Player.accuse_with(edit self, names: Str) -> Text {
  file = copy @game.audit.dealt.file
  references = List.filled_by(file.size, at => records.reference(file, at))
  for name in names.words() {
    _ = @pin(references.find_where(each => each == name) else panic("there's no {name}"))
  }

  @press("a")
}

fn in_office(seed: u32, number: cases.CaseNumber, names: Str) -> Player {
  var player = Player.on_tour(seed, number)
  expect player.accuse_with(names).contains("╭ The back office")
  player
}

fn Player.chosen(edit self) -> Text { @cursor_row().words().get(1) else panic("nothing is chosen") }

// What's chosen at first, and after each of these keys.
fn Player.choices(edit self, keys: [Str]) -> Text {
  var names = @chosen()
  for key in keys {
    _ = @press(key)
    names += " {@chosen()}"
  }

  names
}

test "the arrows choose among the pinned checklist entries, from the top" {
  var player = in_office(11, 6, each(long_proof, "C29 C27 C20 C8 D6 S7 S4"))
  expect player.choices([up, down, down, down, down, up]) == "C8 C8 C20 C27 C29 C29 C27"
}

test "a receipt can't be chosen" {
  var player = in_office(0, 1, "C4 C9 C12 C14 R4")
  expect player.choices([down, down, down, down]) == "C4 C9 C12 C14 C14"
}

test "the office says what can be false, and what a wrong name costs" {
  var player = in_office(11, 6, long_proof)
  words = rows_with(player.press(""), " ").join(" ")
  expect words.contains("one detail is false: the time, the signer or a thing used")
  expect words.contains("never the thing that the job made or started")
  expect words.contains("A wrong name costs a star")
}

test "h and ? work in the office, and leave it as it was" {
  var player = in_office(11, 6, long_proof)
  before = player.press(down)
  expect player.press("h").contains("Opening Handbook") and player.press("?").contains("╭ Keys")
  expect player.press(each(escape, "\r")) == before and player.chosen() == "C20"
}

test "the right name keeps five stars" {
  var player = in_office(11, 6, long_proof)
  expect player.press(down + "\r").contains("Name C20 as the false entry?")
  screen = player.press("y")
  expect screen.contains("The false entry is C20. You were right.") and screen.contains("★★★★★")
}

test "a wrong name costs a star, and the closing page gives both entries" {
  var player = in_office(11, 6, long_proof)
  screen = player.press(down + down + "\ry")
  expect screen.contains("The false entry is C20. You named C27, which was wrong.")
  expect screen.contains("★★★★☆")
}

test "any key but y withdraws the question, and does nothing else" {
  var player = in_office(11, 6, long_proof)
  before = player.press(down + down)
  key = each(escape, "\r", up, down, "n", "Y", "v", "h", "?", "q", "\t", "\x1b[200~y\x1b[201~")
  expect player.press("\r" + key) == before and player.chosen() == "C27"
  expect player.press("y") == before and not player.session.has_quit()
}

test "a single suspect skips the office, and counts as rightly named" {
  var player = Player.on_tour(3, 2)
  screen = player.accuse_with("S2 S5 C5")
  expect screen.contains("The false entry is C5. You were right") and screen.contains("★★★★★")
  expect screen.contains("05:27 at best, 12 min short")
}

test "a wrong name doesn't take the last star, and the tour goes on" {
  var player = Player.on_tour(3, 1)
  _ = player.accuse_with("S1 S2")
  expect player.press("aaabcb").contains("★☆☆☆☆")
  _ = player.accuse_with("C6 C11")
  player.choose("C6")
  screen = player.press("\ry")
  expect screen.contains("The false entry is C11. You named C6") and screen.contains("★☆☆☆☆")
  expect player.press("\r").contains("Case 2 of 6")
}

test "Esc leaves for the records, and a or b comes back to the office as it was" {
  var player = in_office(11, 6, long_proof)
  before = player.press(down)
  expect player.press(escape).contains("╭ Records")
  expect player.press("t").contains("╭ Bin 41") and player.press("/ab\r").contains("with “ab”")
  expect player.press(each("a", "b")) == before and player.chosen() == "C20"
}

test "the records then neither offer nor take the keys for pins and nudges" {
  var player = in_office(11, 6, long_proof)
  screen = player.press(escape + each("", down))
  expect screen.contains("a or b back office") and screen.contains("t tip-off")
  expect not ["Space", "nudge", "board", "accuse"].any(word => screen.contains(word))
  before = copy player.game
  expect player.press(each(" ", "n", "c", "\r")) == screen and player.game == before
}
