// Plays the first case of README.md, so that its pictures stay true.
import ./app { App }
import ./player { Player, down }

const readme: [u8] = embed "../README.md"

// The keys that README.md has the player press before each picture.
const steps: List<Text> = ["", "\rt", " " + down + " b", "av", down + "\ry"]

test "each picture in README.md has rows of the screen that its keys lead to" {
  text = readme.utf8() else panic("it's text")
  pictures = text.split_text("```text\n").list()[1..].map(part => part.cut_text("```").0)
  expect pictures.size == steps.size

  var player = Player.new(App.new(3, 1))
  for at, keys in steps {
    screen = player.press(keys)
    pictured = pictures[at].lines()
    expect screen.lines().map(row => row.trim_end()).filter(row => pictured.has(row)) == pictured
  }
}
