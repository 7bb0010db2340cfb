// Which records are listed, where the cursor is among them, and the way back.
part browser_away, browser_proofs

import ./filters { Filter, Link }
import ./records { Record }

// `row` is the cursor's place among the records that are listed.
pub data Place { filter: Filter = Filter {}, row: Size = 0 }

// A list that the player left. `selected` is the position in the file of the cursor's record.
pub data Bookmark { filter: Filter, selected: Size? }

pub type Browser {
  pub readonly place: Place = Place {},
  pub readonly trail: List<Bookmark> = [],
  // The positions in the file of the records that no filter lists, in the order that they were put
  // away.
  pub readonly away: List<Size> = [],
}

pub fn Browser.new() -> Browser { Browser {} }

// The positions in `file` of the records that are listed, in order.
pub fn Browser.rows(self, file: [Record]) -> List<Size> {
  claim every at in 0..file.size {
    result.has(at) == (@place.filter.admits(file, at) and not @away.has(at))
  }

  @place.filter.matches(file).filter(at => not @away.has(at))
}

// The position in `file` of the record under the cursor, or none if nothing is listed.
pub fn Browser.selected(self, file: [Record]) -> Size? { @rows(file).get(@place.row) }

pub fn Browser.move_to(edit self, row: Size) { @place.row = row }

// Puts the cursor on this record if it's listed, or else at the top.
fn Browser.select_or_top(edit self, file: [Record], record: Size?) {
  @place.row = if record is some(at) and @rows(file).find(at) is some(row) { row } else { 0 }
}

// Puts the cursor on this record if it's listed, or else on the next that is, or else on the last.
fn Browser.select_or_next(edit self, file: [Record], record: Size) {
  matches = @place.filter.matches(file)
  above = matches[..matches.find(record) else panic("the cursor was on it, under this filter")]
  row = above.count(at => not @away.has(at))
  @place.row = if 0 < row == @rows(file).size { row - 1 } else { row }
}

// The cursor stays on its record if that's still listed.
pub fn Browser.refilter(edit self, file: [Record], take filter: Filter) {
  claim @away == old @away

  before = @selected(file)
  @place.filter = filter
  @select_or_top(file, before)
}

fn Browser.leave_bookmark(edit self, file: [Record]) {
  @trail.push(Bookmark { filter: @place.filter, selected: @selected(file) })
}

// Lists all that the link reaches, with the cursor on the first record but the one that it was on.
pub fn Browser.follow(edit self, file: [Record], link: Link) {
  claim @away == old @away

  before = @selected(file)
  @leave_bookmark(file)
  @place = Place { filter: Filter { link } }
  if @rows(file).find_where(at => at != before) is some(row) { @place.row = row }
}

// Drops the filters, and puts the cursor on the record at this position in the file, which comes
// back if it was put away.
pub fn Browser.go_to(edit self, file: [Record], at: Size) {
  claim if at < file.size { @selected(file) == at }

  @leave_bookmark(file)
  @list_again(file, [at])
  @place = Place {}
  @select_or_top(file, at)
}

// A search covers the whole ledger, whatever link was being followed.
pub fn Browser.begin_search(edit self, file: [Record]) {
  claim @away == old @away

  @leave_bookmark(file)
  @refilter(file, Filter { ..@place.filter, link: none, search: "" })
}

// Goes back to where the last link was followed from, or the last search began.
pub fn Browser.go_back(edit self, file: [Record]) {
  claim @away == old @away

  bookmark = @trail.pop() else return
  @place = Place { filter: bookmark.filter }
  if bookmark.selected is some(at) { @select_or_next(file, at) }
}

// Forgets the way back, too.
pub fn Browser.clear_filters(edit self, file: [Record]) {
  claim @place.filter == Filter {} and @away == old @away

  before = @selected(file)
  self = Browser { away: @away }
  @select_or_top(file, before)
}
