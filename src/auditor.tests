// A slow model of a careful player. It knows only the words on the screen and in the handbook, and
// calls none of the game's rules.
import ./records { Record }

// `probe` is a freezer and its temperature.
pub data Reading {
  time: Int?,
  uses: List<Text>,
  readies: Text?,
  wait: Int,
  probe: (Text, Int)? = none,
}

const kinds: List<Text> = [
  "Crate", "Bin", "Tray", "Batch", "Freezer", "Till", "Fryer", "Grill", "Oven",
]

pub fn read_record(record: Record) -> Reading {
  text = record.text()
  words: List<Text> = text.replace(",", "").words().map(word => "{word}")
  var things = List<Text>()
  if not kinds.has(words[0]) { things.push(words[0]) }
  for at, word in words {
    if kinds.has(word) { things.push("{word} {words[at + 1]}") }
    if word == "by" { things.push(words[at + 1]) }
  }

  (hours, minutes) = record.time_text().cut(':')
  time = hours.to_int().map(hour => hour * 60 + (minutes?.to_int() else panic("it has minutes")))
  if text.contains("probe") {
    degrees = words[4].trim_suffix("°C").to_int() else panic("it has a temperature")
    readies: Text? = if degrees > -18 { things[0] } else { none }
    return Reading {
      time,
      uses: [],
      readies,
      wait: 2 * (degrees + 18),
      probe: (things[0], degrees),
    }
  }

  if wait_after(text, words) is some(wait) {
    return Reading { time, uses: things[1..], readies: things[0], wait }
  }

  Reading { time, uses: things, readies: none, wait: 0 }
}

// The number of the handbook's rule about a thing with this title.
pub fn rule_about(title: Str) -> Int {
  match title.cut(' ').0 {
    "Crate" => 2
    "Freezer" => 3
    "Bin" => 4
    "Tray" => 5
    "Fryer" | "Grill" | "Oven" => 6
    "Batch" => 7
    "Till" => 8
    else => 1
  }
}

fn wait_after(text: Str, words: [Text]) -> Int? {
  phrases: List<(Text, Int)> = [
    ("badge", 5),
    ("signed for", 6),
    ("filled", 10),
    ("thaw", 8),
    ("started up", 7),
    ("started in Fryer", 4),
    ("started in Grill", 6),
    ("started in Oven", 12),
  ]
  for (phrase, minutes) in phrases {
    if text.contains(phrase) { return minutes }
  }

  if not text.contains("switched on") { return none }
  if words[0] == "Fryer" { 15 } else if words[0] == "Grill" { 10 } else { 20 }
}

// Each (earlier, later, wait) that the handbook asks for.
fn waits(readings: [Reading]) -> List<(Int, Int, Int)> {
  var found = List<(Int, Int, Int)>()
  for earlier, first in readings {
    for later, second in readings {
      if first.readies is some(thing) and second.uses.has(thing) {
        found.push((earlier, later, first.wait))
      }

      (some((one, before)), some((other, after))) = (first.probe, second.probe) else continue
      if one == other and after < before { found.push((earlier, later, 2 * (before - after))) }
    }
  }

  found
}

pub fn waits_in(file: [Record]) -> List<(Int, Int, Int)> { waits(file.map(read_record)) }

// When the record at `at` happened: as it says, or else as soon as the others allow, if they say.
pub fn time_at_best(readings: [Reading], at: Int) -> Int? {
  if readings[at].time is some(time) { return time }

  incoming = waits(readings).filter(((_, later, _)) => later == at)
  incoming
    .filter_map(((earlier, _, wait)) => time_at_best(readings, earlier).map(time => time + wait))
    .max()
}

// The fewest records that can't all be true, or none if there's no contradiction.
pub fn smallest_contradiction(file: [Record]) -> Int? {
  readings = file.map(read_record)
  rules = waits(readings)

  // How late each record is forced to be by any `count` records.
  var forced = readings.map(reading => reading.time else 0)
  for count in 2..=file.size {
    var next = copy forced
    for (earlier, later, wait) in rules { next[later] = max(next[later], forced[earlier] + wait) }
    for at, reading in readings {
      if reading.time is some(time) and next[at] > time { return count }
    }

    if next == forced { break }
    forced = next
  }

  none
}

pub fn disagree(file: [Record]) -> Bool { smallest_contradiction(file) is not none }

// Drops every record that the contradiction can do without, trying them in the order given.
pub fn pared_down(file: [Record]) -> List<Record> {
  var kept = copy file
  for record in file {
    rest = kept.filter(other => other != record)
    if disagree(rest) { kept = rest }
  }

  kept
}

// The sums that the model would write on the board, each with the pin that it leads to.
pub fn model_sums(file: [Record], pins: [Size], marks_broken: Bool) -> List<Text> {
  pinned = pins.map(at => file[at])
  readings = pinned.map(read_record)
  waits_in(pinned).map(((earlier, later, wait)) => {
    thing =
      readings[earlier].readies else readings[earlier].probe?.0 else panic("it starts something")
    origin = records.reference(file, pins[earlier])
    var sum = "{thing} needs {wait} min after {origin} (rule {rule_about(thing)})"
    if time_at_best(readings, earlier) is some(time) {
      sum += ": {records.clock(time + wait)} at best"
      if marks_broken and readings[later].time is some(written) and written < time + wait {
        sum = "✗ {sum}, {time + wait - written} min short"
      }
    }

    "{sum} for {records.reference(file, pins[later])}"
  })
}
