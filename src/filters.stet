// Which records match a ledger, a link or a search, and in what order.
import ./handbook
import ./records { Ledger, Minute, Record, Thing }

// Something that the player can follow from one record to others.
pub type Link = thing(Thing) | around(Minute)

// A link to a time lists the records within this many minutes of it.
pub const nearby_minutes = 10

pub data Filter {
  ledger: Ledger? = none,
  link: Link? = none,
  search: Text = "",
  is_by_time: Bool = false,
}

pub fn links_of(record: Record) -> List<Link> {
  var links = record.things().map(thing => Link.thing(thing))
  if record.time is some(time) { links.push(:around(time)) }
  links
}

pub fn Link.title(self) -> Text {
  match self {
    :thing(thing) => thing.title()
    :around(time) => "Near {records.clock(time)}"
  }
}

pub fn Link.reaches(self, record: Record) -> Bool {
  match self {
    :thing(thing) => record.things().has(thing)
    :around(center) => record.time is some(time) and (time - center).abs() <= nearby_minutes
  }
}

pub fn Filter.admits(self, file: [Record], at: Size) -> Bool {
  // Clearing the filters leaves no record out.
  claim if self == Filter {} { result }

  record = file[at]
  if @ledger is some(ledger) and record.ledger() != ledger { return false }
  if @link is some(link) and not link.reaches(record) { return false }
  if @search.is_blank() { return true }

  row = "{records.reference(file, at)} {record.time_text()} {record.text()}".lower_ascii()
  search_terms(@search, record).all(term => row.contains(term))
}

// The words that the record's row must have. A label stays with its kind of thing, as in "fryer 1",
// so that a 1 elsewhere in the row won't do.
fn search_terms(search: Str, record: Record) -> List<Text> {
  titles = record.things().map(thing => thing.title().lower_ascii())
  var terms = List<Text>()
  for word in search.lower_ascii().words() {
    is_label = word.parse_digits(10) is not none and not word.starts_with("0")
    if is_label
        and terms.last() is some(kind)
        and titles.any(title => title.starts_with("{kind} ")) {
      terms[terms.size - 1] += " {word}"
    } else {
      terms.push(word)
    }
  }

  terms
}

// A thing's own origin comes before the records that use it. Records with no time come last.
fn Filter.rank(self, record: Record) -> Int {
  if @is_by_time or @link is some(:around(_)) { return record.time else records.last_minute + 1 }
  if @link is some(:thing(thing)) and handbook.needs(record, thing) { 1 } else { 0 }
}

// The positions in `file` of the records that it admits, in order, even those that are put away.
pub fn Filter.matches(self, file: [Record]) -> List<Size> {
  claim result.all_distinct(at => at)

  admitted = List.filled_by(file.size, at => Size(at)).filter(at => @admits(file, at))
  admitted.sorted_by(at => @rank(file[at]))
}
