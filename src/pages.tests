import ./app { Page }
import ./player { Player }
import ./sweep { every_key, every_screen }

// A proof with one suspect, which an accusation takes straight to the closing page.
fn about_to_close(page: Page) -> App {
  var game = App { ..App.new(3, 2), page }
  for at in copy game.audit.dealt.solution { game.audit.toggle_pin(at) }
  game
}

fn screens_to_try() -> List<App> {
  var closed_early = about_to_close(:desk)
  closed_early.accuse()
  expect closed_early.page == :closed
  every_screen() + [about_to_close(:desk), about_to_close(:board), closed_early]
}

fn is_an_outcome(game: App) -> Bool { game.page is :closed | :report and game.leaflet is none }

test "a key that shows a closing page or the report never leaves it, however often it's repeated" {
  set_time_limit(120s)
  for game in screens_to_try() {
    for key in every_key() {
      var player = Player.new(game), shown: Page? = none
      for _ in 0..3 {
        before = (player.game.page, player.game.leaflet)
        _ = player.press(key)
        if shown is some(page) { expect player.game.page == page }
        if is_an_outcome(player.game) and before != (player.game.page, none) {
          shown = player.game.page
        }
      }
    }
  }
}

test "only n leaves a closing page, and only t leaves the report" {
  set_time_limit(120s)
  for game in screens_to_try().filter(is_an_outcome) {
    way_on = if game.page == :closed { "n" } else { "t" }
    for key in every_key() {
      var player = Player.new(game)
      _ = player.press(key)
      expect (player.game.page != game.page) == (key == way_on)
    }
  }
}
