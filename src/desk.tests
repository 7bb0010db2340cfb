// Browsing the records. Putting them away has its own tests, in putting_away.tests.
import ./auditor
import ./cases
import ./player {
  at_desk, backspace, down, escape, home, in_office, left, long_proof, right, rows_with, shift_tab,
  words_after,
}
import ./sweep { game_keys }

test "the links say what the handbook asks of the selected record" {
  var player = at_desk(1, 1)
  screen = player.press("")
  expect screen.contains("C1  05:13 ✓ Freezer 2 passed as cold by Kofi")
  expect screen.contains("2 Kofi        ← not ready until 5 min after S1 at 05:08 (rule 1)")
  expect player.press(down.repeat(4)).contains("→ not ready until 15 min after this (rule 6)")
}

// The notes that the model would write beside the record at `at`.
fn model_notes(file: [Record], readings: [auditor.Reading], at: Size) -> List<Text> {
  var notes = List<Text>()
  if readings[at].readies is some(thing) {
    notes.push(
      "{thing} → not ready until {readings[at].wait} min after this (rule {auditor.rule_about(thing)})"
    )
  }

  for thing in readings[at].uses {
    origins =
      List.filled_by(file.size, each => Size(each)).filter(each => readings[each].readies == thing)
    origin = origins.sorted_by(each => (readings[each].time else 0) + readings[each].wait).last()
      else panic("nothing readies {thing}")
    when = if readings[origin].time is none {
      "with no time"
    } else {
      "at {file[origin].time_text()}"
    }

    wait = "{readings[origin].wait} min after {records.reference(file, origin)} {when}"
    notes.push("{thing} ← not ready until {wait} (rule {auditor.rule_about(thing)})")
  }

  notes
}

fn check_notes(seed: u32, number: cases.CaseNumber) {
  var player = at_desk(seed, number)
  file = copy player.game.audit.dealt.file
  readings = file.map(auditor.read_record)
  for at in 0..file.size {
    rows = rows_with(player.press(if at == 0 { "" } else { down }), "not ready")
    shown = rows.map(row => "{row[2..]}")  // Each begins with its key.
    expect shown.sorted() == model_notes(file, readings, at).sorted()
  }
}

test "the link panel's notes on every record are those that the model would write" (seed: u32) {
  set_time_limit(120s)
  check_notes(seed, 2)
}

test "the link panel's notes are the model's in all of tour 1, where a freezer has two warm readings" {
  set_time_limit(120s)
  number = each(1..=cases.last_case)
  warm = cases.deal(1, number).file
    .filter(record => record.event is :measured(1, degrees) and degrees > -18)
  expect number != 1 or warm.size == 2
  check_notes(1, number)
}

test "a number follows a link, and Esc or Backspace goes back" {
  var player = at_desk(1, 1)
  expect player.press("2").contains("╭ Kofi · ")
  expect player.cursor_row().contains("S1  05:08   Kofi badged in")
  expect player.press("2").contains("╭ Kofi › Near 05:08 · ")
  expect player.press(each(escape, backspace).repeat(2)).contains("╭ Records · 32 of 32")
  expect player.cursor_row().contains("C1 ")
}

test "a link with no wait says how many other records it leads to" {
  var player = at_desk(1, 1)
  expect player.press("").contains("3 Near 05:13  3 other records within 10 min")
  expect player.press("3").contains("╭ Near 05:13 · 4 of 32")
}

test "t follows the tip-off" {
  var player = at_desk(1, 3)
  expect player.press("t").contains("╭ {player.game.audit.dealt.tip.title()} · ")
}

test "a link to the thing that's already followed moves the cursor on, and Esc moves it back" {
  var player = at_desk(3, 1)
  _ = player.press("t")
  expect player.title() == "Fryer 1 · 4 of 33" and player.cursor() == "C6"
  _ = player.press("1")
  expect player.title() == "Fryer 1 › Fryer 1 · 4 of 33" and player.cursor() == "C11"
  _ = player.press(escape)
  expect player.title() == "Fryer 1 · 4 of 33" and player.cursor() == "C6"
}

test "the arrows turn through the ledgers, and s sorts by time" {
  var player = at_desk(1, 1)
  expect player.press(right + right).contains("[Staff]") and player.cursor_row().contains("S1 ")
  expect player.press(left.repeat(3)).contains("[Receipts]")
  expect player.press("xs" + home).contains("by time") and player.cursor_row().contains("F1  04:52")
}

test "Tab and Shift-Tab turn through the ledgers, and round from the first to the last" {
  var player = at_desk(3, 1)
  expect player.press("\t\t").contains("[Staff]")
  expect player.title() == "Records · 4 of 33" and player.cursor() == "S1"
  expect player.press(shift_tab.repeat(3)).contains("[Receipts]")
  expect player.title() == "Records · 5 of 33" and player.cursor() == "R1"
}

test "a search takes every letter, and can be kept or cleared" {
  var player = at_desk(1, 1)
  expect player.press("/qx1").contains("No records match") and not player.has_quit()
  expect player.press(escape).contains("32 of 32")
  expect player.press("2/fryer\r").contains("with “fryer” · 5 of 32")
  expect player.press(escape).contains("╭ Kofi · ")
}

test "a search for one freezer doesn't list the other" {
  var player = at_desk(1, 1)
  screen = player.press("/Freezer 1")
  expect screen.contains("Freezer 1 passed") and not screen.contains("Freezer 2")
}

test "when nothing matches, the key that's advised brings the records back" {
  var player = at_desk(1, 1)
  key = words_after(player.press(each("/zz", "/zz\r")), "No records match. Press")[0]
  expect player.press(if key == "Esc" { escape } else { key }).contains("32 of 32")
}

// The letters and digits that the desk offers as keys. A letter stands alone, and a digit begins
// its row. The rows that repeat the player's search are left out.
fn typed_keys_on(screen: Str) -> List<Text> {
  var keys = List<Text>()
  for row in rows_with(screen, " ") {
    if row.starts_with("╭") or row.starts_with("Search:") { continue }
    for at, word in row.words().list() {
      if word.size == 1 and (word[0].is_letter() or (at == 0 and word[0].is_digit())) {
        keys.push(word)
      }
    }
  }

  keys
}

test "the screen offers no key that an open search would take as text" (choices: List<u8>) {
  set_time_limit(120s)
  var player = at_desk(1, 1)
  expect Set.of(typed_keys_on(player.press(""))).has_all(Set.of(["1", "t", "n", "b", "d", "u"]))
  for key in ["/"] + choices.map(choice => game_keys[choice % game_keys.size]) {
    screen = player.press(key)
    if player.game.is_searching() { expect typed_keys_on(screen) == [] }
  }
}

test "a player who's stuck can finish any case by nudges" {
  number = each(1..=cases.last_case)
  var player = at_desk(1, number)
  expect player.press("/zz\r" + "n ".repeat(number + 1)).contains("●!")
  expect player.press("n").contains("a whole proof")
  expect player.close_case().contains("Case closed")
}

test "a nudge with nothing left to give leaves the filters on, and a search doesn't see its marks" {
  var player = at_desk(3, 1)
  screen = player.press("nn" + right + right + "n")
  expect screen.contains("The records marked with a ! are a whole proof. Pin just those.")
  expect player.listed() == ["S1", "S2", "S3", "S4"] and screen.contains("★★★☆☆")
  _ = player.press("x/!\r")
  expect player.advice() == "No records match. Press x to clear the filters."
}

test "after a proof, the records neither offer nor take the keys for pins and nudges" {
  var player = in_office(11, 6, long_proof)
  screen = player.press(escape + each("", down))
  expect screen.contains("a or b back office") and screen.contains("t tip-off")
  expect not ["Space", "nudge", "board", "accuse"].any(word => screen.contains(word))
  before = copy player.game
  expect player.press(each(" ", "n", "c", "\r")) == screen and player.game == before
  keys = player.press("?")
  expect keys.contains("╭ Keys") and not keys.contains("Space") and not keys.contains("nudge")
}
