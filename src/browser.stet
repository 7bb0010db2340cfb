// Which records are listed, where the cursor is among them, and the way back.
import ./filters { Filter, Link }
import ./records { Record }

// `row` is the cursor's place among the records that are listed.
pub data Place { filter: Filter = Filter {}, row: Size = 0 }

// A list that the player left. `selected` is the position in the file of the cursor's record.
pub data Bookmark { filter: Filter, selected: Size? }

pub type Browser {
  pub readonly place: Place = Place {},
  pub readonly trail: List<Bookmark> = [],
  // The positions in the file of the records that no filter lists, in the order that they were put
  // away.
  pub readonly away: List<Size> = [],
}

pub fn Browser.new() -> Browser { Browser {} }

// The positions in `file` of the records that are listed, in order.
pub fn Browser.rows(self, file: [Record]) -> List<Size> {
  claim if @place.filter == Filter {} {
    every at in 0..file.size { result.has(at) != @away.has(at) }
  }

  claim every at in 0..file.size {
    result.has(at) == (@place.filter.admits(file, at) and not @away.has(at))
  }

  @place.filter.matches(file).filter(at => not @away.has(at))
}

// The position in `file` of the record under the cursor, or none if nothing is listed.
pub fn Browser.selected(self, file: [Record]) -> Size? { @rows(file).get(@place.row) }

pub fn Browser.move_to(edit self, row: Size) { @place.row = row }

// Puts the cursor on this record if it's listed, or else at the top.
fn Browser.select(edit self, file: [Record], record: Size?) {
  @place.row = if record is some(at) and @rows(file).find(at) is some(row) { row } else { 0 }
}

// Puts the cursor on this record if it's listed, or else on the next that is, or else on the last.
fn Browser.select_from(edit self, file: [Record], record: Size) {
  matches = @place.filter.matches(file)
  above = matches[..matches.find(record) else panic("the cursor was on it, under this filter")]
  row = above.count(at => not @away.has(at))
  @place.row = if 0 < row == @rows(file).size { row - 1 } else { row }
}

// Whichever record is under the cursor goes, and the others keep their order. The cursor keeps its
// row, unless that was the last. This knows only what the player can see, and not the case's
// answer.
pub spec fn puts_away(file: [Record], before: Browser, after: Browser) -> Bool {
  rows = before.rows(file)
  gone = rows.get(before.place.row) else return after == before
  after.away == before.away + [gone]
    and after.rows(file) == rows.filter(at => at != gone)
    and after.place.row == max(min(before.place.row, rows.size - 2), 0)
    and after.place.filter == before.place.filter
    and after.trail == before.trail
}

// Takes the record under the cursor out of every list.
pub fn Browser.put_away(edit self, file: [Record]) {
  claim puts_away(file, old self, self)

  at = @selected(file) else return
  @away.push(at)
  @select_from(file, at)
  proof one_more_goes(@place.filter.matches(file), old @away, at)
  proof the_gap_is_its_row(@place.filter.matches(file), old @away, at, old @place.row)
}

// Putting one more away takes just that one out of the list.
proof fn one_more_goes(matches: [Size], away: [Size], gone: Size) {
  claim matches.filter(at => not (away + [gone]).has(at))
    == matches.filter(at => not away.has(at)).filter(at => at != gone)

  if matches.size > 0 { one_more_goes(matches[..matches.size - 1], away, gone) }
}

// It leaves the list one shorter, with as many records above the gap as were above it.
proof fn the_gap_is_its_row(matches: [Size], away: [Size], gone: Size, row: Size) {
  require matches.all_distinct(at => at)
  require matches.filter(at => not away.has(at)).get(row) == gone
  claim matches.find(gone) is some(found)
    and matches[..found].count(at => not (away + [gone]).has(at)) == row
  claim matches.filter(at => not (away + [gone]).has(at)).size
    == matches.filter(at => not away.has(at)).size - 1

  front = matches[..matches.size - 1]
  one_more_goes(front, away, gone)
  if matches[matches.size - 1] != gone { the_gap_is_its_row(front, away, gone, row) }
}

// Undoes putting these away. The cursor stays on its record.
pub fn Browser.bring_back(edit self, file: [Record], wanted: [Size]) {
  claim every at: Size {
    @away.has(at) == ((old @away).has(at) and not wanted.has(at))
  }

  before = @selected(file)
  @away.retain(at => not wanted.has(at))
  @select(file, before)
}

// The records that would be listed if they weren't put away, in the order that they went.
pub fn Browser.matches_away(self, file: [Record]) -> List<Size> {
  claim result == @away.filter(at => at < file.size and @place.filter.admits(file, at))

  matches = @place.filter.matches(file)
  prove every at: Size {
    matches.has(at) == (at < file.size and @place.filter.admits(file, at))
  }

  @away.filter(at => matches.has(at))
}

// The last of those comes back under the cursor, and the others keep their order. Like `puts_away`,
// this doesn't know the case's answer.
pub spec fn brings_back(file: [Record], before: Browser, after: Browser) -> Bool {
  back = before.matches_away(file).last() else return after == before
  after.away == before.away.filter(at => at != back)
    and after.selected(file) == back
    and after.rows(file).filter(at => at != back) == before.rows(file)
    and after.place.filter == before.place.filter
    and after.trail == before.trail
}

pub fn Browser.bring_back_last(edit self, file: [Record]) {
  claim brings_back(file, old self, self)

  // No record is hidden for good. With the filters cleared, fewer are away each time, until the
  // whole file is listed.
  claim if @place.filter == Filter {} {
    @away.size < (old @away).size or every at in 0..file.size { @rows(file).has(at) }
  }

  at = @matches_away(file).last() else return
  @away.retain(other => other != at)
  @select(file, at)
  proof one_comes_back(@place.filter.matches(file), old @away, at)
}

// Bringing one back adds just that one to the list.
proof fn one_comes_back(matches: [Size], away: [Size], back: Size) {
  require away.has(back)
  claim matches
      .filter(at => not away.filter(other => other != back).has(at))
      .filter(at => at != back)
    == matches.filter(at => not away.has(at))

  if matches.size > 0 { one_comes_back(matches[..matches.size - 1], away, back) }
}

// The cursor stays on its record if that's still listed.
pub fn Browser.refilter(edit self, file: [Record], take filter: Filter) {
  claim @away == old @away

  before = @selected(file)
  @place.filter = filter
  @select(file, before)
}

fn Browser.leave_bookmark(edit self, file: [Record]) {
  @trail.push(Bookmark { filter: @place.filter, selected: @selected(file) })
}

// Lists all that the link reaches, with the cursor on the first record but the one that it was on.
pub fn Browser.follow(edit self, file: [Record], link: Link) {
  claim @away == old @away

  before = @selected(file)
  @leave_bookmark(file)
  @place = Place { filter: Filter { link } }
  if @rows(file).find_where(at => at != before) is some(row) { @place.row = row }
}

// Drops the filters, and puts the cursor on the record at this position in the file, which comes
// back if it was put away.
pub fn Browser.go_to(edit self, file: [Record], at: Size) {
  claim if at < file.size { @selected(file) == at }

  @leave_bookmark(file)
  @bring_back(file, [at])
  @place = Place {}
  @select(file, at)
}

// A search covers the whole ledger, whatever link was being followed.
pub fn Browser.begin_search(edit self, file: [Record]) {
  claim @away == old @away

  @leave_bookmark(file)
  @refilter(file, Filter { ..@place.filter, link: none, search: "" })
}

// Goes back to where the last link was followed from, or the last search began.
pub fn Browser.back(edit self, file: [Record]) {
  claim @away == old @away

  bookmark = @trail.pop() else return
  @place = Place { filter: bookmark.filter }
  if bookmark.selected is some(at) { @select_from(file, at) }
}

// Forgets the way back, too.
pub fn Browser.clear_filters(edit self, file: [Record]) {
  claim @place.filter == Filter {} and @away == old @away

  before = @selected(file)
  self = Browser { away: @away }
  @select(file, before)
}
