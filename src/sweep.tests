// The keys and the screens, for tests that try each key on each screen.
import ./app { App }
import ./player {
  Player, backspace, down, end, escape, home, left, page_down, page_up, pasted_y, right, shift_tab,
  up,
}

// The keys that a player uses in a case, for tests that press them at random.
pub const game_keys: List<Text> = [
  up,
  down,
  left,
  right,
  escape,
  "\r",
  "\t",
  end,
  " ",
  "1",
  "2",
  "3",
  "4",
  "5",
  "/",
  "s",
  "d",
  "u",
  "x",
  "t",
  "n",
  "b",
  "h",
  "?",
  "a",
  "c",
  "v",
  "y",
]

// All that can be typed, apart from what's for the terminal, and a y that's pasted.
pub fn every_key() -> List<Text> {
  typed = List.filled_by(95, at => "{Char(u8(' ' + at))}")
  others: List<Text> = [backspace, home, page_up, page_down, shift_tab, pasted_y]
  Set.of(typed + game_keys + others).keys()
}

// One visit to each screen of tour 11's last case: the keys that lead there from the one before,
// and some words that show that they did.
const visits: List<(Text, Text)> = [
  // The briefing.
  ("", "The shortest proof here"),
  // The records, with C1 pinned and put away.
  ("\r d", "1 put away"),
  // An open search.
  ("/", "Search:"),
  // The board, cleared of that pin.
  (escape + "bc", "╭ Pinboard"),
  // The office, by pinning the record that each of seven nudges shows.
  ("b" + "n ".repeat(7) + "a", "╭ The back office"),
  // The records, once the proof is accepted.
  (escape, "a or b back office"),
  // The naming question.
  ("b\r", "You only name once."),
  // The closing page.
  ("y", "╭ Case closed"),
  // The report.
  ("n", "╭ Report to head office"),
]

// The game at each of those visits, and also under each leaflet wherever one can be opened.
pub fn every_screen() -> List<App> {
  var player = Player.new(App.new(11, 6)), games = List<App>()
  for (keys, landmark) in visits {
    expect player.press(keys).contains(landmark)
    games.push(App { ..player.game, notice: "" })
  }

  for game in games.filter(takes_shortcuts) {
    games += [App { ..game, mode: :reading(:handbook) }, App { ..game, mode: :reading(:keys) }]
  }

  games
}

// Whether h, ? and q are keys here. A search takes them as text, and a question as its answer.
pub fn takes_shortcuts(game: App) -> Bool { game.mode is :on_page | :reading(_) }
