import random
import ./auditor { model_sums }
import ./cases
import ./chains
import ./player {
  Player, at_desk, down, escape, in_office, long_proof, name_on, page_down, pasted_y, prose,
  rows_with, sums_on, times_of, up, words_after,
}
import ./sweep { game_keys }

// What's chosen at first, and after each of these keys.
fn Player.choices(edit self, keys: [Str]) -> Text {
  var names = @cursor()
  for key in keys {
    _ = @press(key)
    names += " {@cursor()}"
  }

  names
}

test "the arrows choose among the pinned checklist entries, from the top" {
  var player = in_office(11, 6, each(long_proof, "C29 C27 C20 C8 D6 S7 S4"))
  expect player.choices([up, down, down, down, down, up]) == "C8 C8 C20 C27 C29 C29 C27"
}

test "a receipt can't be chosen" {
  var player = in_office(0, 1, "C4 C9 C12 C14 R4")
  expect player.choices([down, down, down, down]) == "C4 C9 C12 C14 C14"
}

test "the office says what can be false, and what a wrong name costs" {
  var player = in_office(11, 6, long_proof)
  words = prose(player.press(""))
  expect words.contains("one detail is false: the time, the signer or a thing used")
  expect words.contains("never the thing that the job made or started")
  expect words.contains("A wrong name costs a star")
}

test "h and ? work in the office, and leave it as it was" {
  var player = in_office(11, 6, long_proof)
  before = player.press(down)
  expect player.press("h").contains("Opening Handbook") and player.press("?").contains("╭ Keys")
  expect player.press(each(escape, "\r")) == before and player.cursor() == "C20"
}

test "the right name keeps five stars" {
  var player = in_office(11, 6, long_proof)
  expect player.press(down + "\r").contains("Name C20 as the false entry?")
  screen = player.press("y")
  expect screen.contains("The false entry is C20. You were right.") and screen.contains("★★★★★")
}

test "a wrong name costs a star, and the closing page gives both entries" {
  var player = in_office(11, 6, long_proof)
  screen = player.press(down + down + "\ry")
  expect screen.contains("The false entry is C20. You named C27, which was wrong.")
  expect screen.contains("★★★★☆")
}

test "any key but y withdraws the naming question, and does nothing else" {
  var player = in_office(11, 6, long_proof)
  before = player.press(down + down)
  key = each(escape, "\r", up, down, "n", "Y", "v", "h", "?", "q", "\t", pasted_y)
  expect player.press("\r" + key) == before and player.cursor() == "C27"
  expect player.press("y") == before and not player.has_quit()
}

test "a single suspect skips the office, and counts as rightly named" {
  var player = at_desk(3, 2)
  player.press_on("S2 S5 C5", " ")
  screen = player.press("a")
  expect screen.contains("The false entry is C5. You were right") and screen.contains("★★★★★")
  expect screen.contains("05:27 at best, 12 min short")
}

test "a wrong name doesn't take the last star, and the tour goes on" {
  var player = at_desk(3, 1)
  player.press_on("S1", " ")
  player.press_on("S2 S3 S4 D1", " a")  // Each pin makes a new set to refuse.
  expect player.press("bcb").contains("★☆☆☆☆")
  player.press_on("C6 C11", " ")
  _ = player.press("a")
  player.move_to("C6")
  screen = player.press("\ry")
  expect screen.contains("The false entry is C11. You named C6") and screen.contains("★☆☆☆☆")
  expect player.press("n").contains("Case 2 of 6")
}

test "Esc leaves for the records, and a or b comes back to the office as it was" {
  var player = in_office(11, 6, long_proof)
  before = player.press(down)
  expect player.press(escape).contains("╭ Records")
  expect player.press("t").contains("╭ Bin 41") and player.press("/ab\r").contains("with “ab”")
  expect player.press(each("a", "b")) == before and player.cursor() == "C20"
}

// What the sums above this pin come to, with "✗" if they're marked as broken.
fn sums_above(screen: Str, pin: Str) -> List<Text> {
  sums_on(screen).filter(sum => sum.ends_with(" for {pin}")).map(sum => {
    (_, some(total)) = sum.trim_suffix(" for {pin}").cut_text("): ") else panic("it has no time")
    if sum.starts_with("✗") { "✗ {total}" } else { "{total}" }
  })
}

test "two looks move the broken mark to the false entry" {
  var player = in_office(11, 6, long_proof)
  var screen = player.press("")
  expect sums_above(screen, "C29") == ["✗ 06:08 at best, 6 min short"]
  expect screen.contains("2 looks left") and not screen.contains("on camera")

  screen = player.look_at("C20")
  expect times_of(screen, "C20") == "--:-- as written, 05:44 on camera"
  expect sums_above(screen, "C20") == ["✗ 05:54 at best, 10 min short"]
  expect sums_above(screen, "C29") == ["05:58 at best"]

  screen = player.look_at("C8")
  expect times_of(screen, "C8") == "--:-- as written, 05:48 on camera"
  expect sums_above(screen, "C8") == ["05:38 at best", "05:44 at best"]
  expect sums_above(screen, "C20") == ["✗ 05:58 at best, 14 min short"]

  player.move_to("C20")
  screen = player.press("\ry")
  expect screen.contains("You were right.") and screen.contains("★★★★★")
  expect sums_above(screen, "C29") == ["✗ 06:08 at best, 6 min short"]
  expect not screen.contains("camera")
}

test "a second look at one entry uses none, and a third entry is refused" {
  var player = in_office(11, 6, long_proof)
  var screen = player.look_at("C27")
  expect times_of(screen, "C27") == "--:-- as written, 05:52 on camera"
  expect player.press("v") == screen
    and screen.contains("1 look left")
    and screen.contains("v camera")

  screen = player.look_at("C29")
  expect times_of(screen, "C29") == "06:02 as written, 06:02 on camera"
  expect screen.contains("0 looks left") and not screen.contains("v camera")
  expect player.press("v") == screen

  before = copy player.game.audit
  screen = player.look_at("C8")
  expect screen.contains("Refused")
    and times_of(screen, "C8") is none
    and player.game.audit == before

  player.move_to("C27")
  screen = player.press("\r" + escape)
  expect screen.contains("╭ The back office") and player.game.audit == before
  screen = player.press("\ry")
  expect screen.contains("The false entry is C20. You named C27") and screen.contains("★★★★☆")
}

test "a look at an entry that was written too early mends its sum" {
  var player = in_office(11, 3, "S2 D4 C6 C11")
  screen = player.look_at("C11")
  expect times_of(screen, "C11") == "05:34 as written, 05:48 on camera"
  expect sums_above(screen, "C11").has("05:39 at best") and not screen.contains("✗")
  expect player.press("\ry").contains("The false entry is C11. You were right.")
}

test "a look at an entry that was written too late mends the sums that start there" {
  var player = in_office(0, 1, "C4 C9 C12 C14 R4")
  expect player.press("").contains("✗")
  screen = player.look_at("C4")
  expect times_of(screen, "C4") == "06:44 as written, 06:15 on camera" and not screen.contains("✗")
}

test "there's no camera before a proof, and its times stay out of the records" {
  var player = at_desk(11, 6)
  for keys in [" ", "b", "cb"] {
    screen = player.press(keys)
    before = copy player.game
    expect player.press("v") == screen and player.game == before
  }

  player.press_on(long_proof, " ")
  _ = player.press("a")
  var unseen = Player.new(player.game)
  office = player.look_at("C20")
  for keys in [escape, "/C20\r", "1", "x", "s", "v", "x/05:44\r"] {
    expect player.press(keys) == unseen.press(keys)
  }

  expect player.press("").contains("· 1 of ") and player.cursor_row().contains("F6 ")
  expect player.press("x/C20\r").contains("C20 --:--")
  expect player.press(" nb") == office
  expect office.contains("05:44 on camera")
    and office.contains("1 look left")
    and office.contains("★★★★★")
}

// Accuses with every record that's on a broken chain, which makes for the longest page.
fn with_every_witness(seed: u32, number: cases.CaseNumber, size: (Int, Int)) -> Player {
  var player = at_desk(seed, number, size)
  for at in chains.witnesses_in(player.game.audit.dealt.file) { player.game.audit.toggle_pin(at) }
  _ = player.press("a")
  player
}

// The office's pins and sums, without the scroll bar.
fn page_rows(screen: Str) -> List<Text> {
  rows = screen.lines().filter(row => row.starts_with("│"))
  rows.map(row => row.char_list()[1..77].map(c => "{c}").join(""))
}

test "the arrows bring every row of a long page into view, and keep the chosen suspect there" {
  (seed, number) = each((115, 1), (31, 2), (58, 4), (6, 6))
  var player = with_every_witness(u32(seed), number, (80, 24))
  var tall = with_every_witness(u32(seed), number, (80, 250))
  whole = page_rows(tall.press("v")).filter(row => not row.is_blank())
  var seen = Set.of(page_rows(player.press("v")))
  expect whole.size > 20 and not seen.has_all(Set.of(whole))

  for _ in 1..player.game.audit.suspects().size {
    seen.extend(page_rows(player.press(down)))
    _ = tall.press(down)
    expect player.cursor() == tall.cursor()

    // It's in view on coming back, too.
    expect player.press("") == player.press(each("hh", escape + "b"))
  }

  for key in [down, up] {
    for _ in whole { seen.extend(page_rows(player.press(key))) }
  }

  expect seen == Set.of(whole)
}

test "Page Up and Page Down scroll without choosing, and a look shows its suspect again" {
  var player = with_every_witness(31, 2, (80, 24))
  first = player.cursor()
  expect not player.press(page_down).contains("● {first} ")
  expect times_of(player.press("v"), first) is not none
}

// Pins some of the case's broken chains, in any order. Every proof is made of those.
fn with_any_proof(seed: u32, number: cases.CaseNumber, size: (Int, Int)) -> Player {
  var player = at_desk(seed, number, size), rng = random.new(seed)
  broken = chains.broken_in(player.game.audit.dealt.file)
  var positions = chains.records_on(rng.sample(broken, 1 + rng.below(broken.size)))
  rng.shuffle(edit positions)
  for at in positions { player.game.audit.toggle_pin(at) }
  player
}

fn pin_names(screen: Str) -> List<Text> { rows_with(screen, "●").map(row => name_on(row)) }

// The checklist entries that a broken sum rests on, from the top, by the screen's words alone.
fn entries_behind_the_mark(screen: Str) -> List<Text> {
  sums = sums_on(screen)
  var sum = sums.first_where(each => each.starts_with("✗")) else panic("no sum is broken")
  var path: List<Text> = [words_after(sum, " for ")[0]]
  for _ in sums {
    origin = words_after(sum, " after ")[0]
    path.insert(0, origin)
    if not screen.contains("● {origin.pad_end(4)}--:--") { break }
    above = sums.filter(each => each.ends_with(" for {origin}") and each.contains("at best"))
    sum = above.max_by(each => words_after(each, "): ")[0])
      else panic("its time came from somewhere")
  }

  path.filter(name => name.starts_with("C"))
}

// Each look halves the entries. A time that differs, or a broken sum above the entry, puts the lie
// there or higher up.
fn check_deduction(seed: u32, number: cases.CaseNumber) {
  var player = with_any_proof(seed, number, (80, 60))
  var screen = player.press("a")
  if screen.contains("╭ The back office") {
    var entries = entries_behind_the_mark(screen)
    while entries.size > 1 {
      middle = (entries.size - 1) / 2
      screen = player.look_at(entries[middle])
      times = times_of(screen, entries[middle]) else panic("it took a third look")
      [written, _, _, seen, ..] = times.words().list() else panic("it gives both times")
      is_marked =
        sums_on(screen).any(sum => sum.starts_with("✗") and sum.ends_with(" for {entries[middle]}"))
      is_at_or_above = is_marked or (written != "--:--" and written != seen)
      entries = if is_at_or_above { entries[..=middle] } else { entries[middle + 1..] }
    }

    player.move_to(entries[0])
    screen = player.press("\ry")
  }

  expect screen.contains("You were right") and screen.contains("★★★★★")
}

test "a player who reads only the screen finds the false entry in two looks" (seed: u32) {
  set_time_limit(120s)
  check_deduction(seed, 1 + seed % cases.last_case)
}

test "a player who reads only the screen finds the false entry in every case of four tours" {
  set_time_limit(120s)
  check_deduction(u32(each(0, 3, 6, 11)), each(1..=cases.last_case))
}

// The styles of each row that has this phrase, apart from the chosen suspect's highlight.
fn Player.styles_of(edit self, phrase: Str) -> List<List<Style>> {
  rows = @frame().runs().filter(row => row.map(part => part.text).join("").contains(phrase))
  rows.map(row => {
    var styles = row.map(part => Style { ..part.style, reverse: false })
    styles.dedup()  // The highlight ends where the text does, which splits a run in two.
    styles
  })
}

test "whatever is looked up, the sums are the model's, and no pin moves or stands out" (seed: u32) {
  set_time_limit(120s)
  var player = with_any_proof(seed, 2 + seed % 3, (80, 60)), rng = random.new(seed)
  dealt = copy player.game.audit.dealt
  on_board = pin_names(player.press("b"))
  suspects = on_board.filter(name => name.starts_with("C"))
  expect player.press("a").contains("╭ The back office") == (suspects.size > 1)
  if suspects.size == 1 { return }
  expect player.cursor() == suspects[0]

  var file = copy dealt.file
  for at in rng.sample(player.game.audit.suspects(), 2) {
    name = records.reference(file, at)
    screen = player.look_at(name)
    file[at].time = dealt.true_times[at]
    expect times_of(screen, name)
      == "{dealt.file[at].time_text()} as written, {file[at].time_text()} on camera"
    expect sums_on(screen).sorted() == model_sums(file, player.game.audit.pins, true).sorted()
    expect pin_names(screen) == on_board
  }

  for phrase in [" on camera", "--:-- ✓"] {
    styles = player.styles_of(phrase)
    for row in styles { expect row == styles[0] }
  }
}

test "no keys change a proof's pins, cost a star before the name or give a third look" (
  choices: List<u8>,
  columns: u8,
  rows: u8,
) {
  set_time_limit(120s)
  var player = with_every_witness(31, 2, (columns % 100, rows % 40))
  proof_pins = copy player.game.audit.pins
  var seen = Set<Size>()
  keys = game_keys + [down, "v", down, "v", "b"]
  for choice in choices {
    key = keys[choice % keys.size]
    was_asking = player.game.mode == :asking_to_name
    _ = player.press(key)
    audit = player.game.audit
    seen.extend(proof_pins.filter(at => audit.camera_time(at) is not none))
    expect audit.pins == proof_pins and audit.hinted == [] and seen.size <= 2
    expect audit.is_closed() == (was_asking and key == "y")
    if audit.is_closed() { break }
    expect audit.stars == 5
  }
}
