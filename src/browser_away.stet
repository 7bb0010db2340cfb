// Putting records away, and bringing them back.
part of browser

// Takes the record under the cursor out of every list.
pub fn Browser.put_away(edit self, file: [Record]) {
  claim keeps_put_away_rule(file, old self, self)

  at = @selected(file) else return
  @away.push(at)
  @select_or_next(file, at)
  proof one_more_goes(@place.filter.matches(file), old @away, at)
  proof the_gap_is_its_row(@place.filter.matches(file), old @away, at, old @place.row)
}

// The records that would be listed if they weren't put away, in the order that they went.
pub fn Browser.matches_away(self, file: [Record]) -> List<Size> {
  claim result == @away.filter(at => at < file.size and @place.filter.admits(file, at))

  matches = @place.filter.matches(file)
  prove every at: Size {
    matches.has(at) == (at < file.size and @place.filter.admits(file, at))
  }

  @away.filter(at => matches.has(at))
}

// Brings back the last of this list's matches to be put away, as the player asks with u.
pub fn Browser.undo_put_away(edit self, file: [Record]) {
  claim keeps_undo_rule(file, old self, self)

  // No record is hidden for good. With the filters cleared, fewer are away each time, until the
  // whole file is listed.
  claim if @place.filter == Filter {} {
    @away.size < (old @away).size or every at in 0..file.size { @rows(file).has(at) }
  }

  at = @matches_away(file).last() else return
  @away.retain(other => other != at)
  @select_or_top(file, at)
  proof one_comes_back(@place.filter.matches(file), old @away, at)
}

// Brings back just these records, as a nudge needs to. The cursor stays on its record.
pub fn Browser.list_again(edit self, file: [Record], wanted: [Size]) {
  claim every at: Size {
    @away.has(at) == ((old @away).has(at) and not wanted.has(at))
  }

  before = @selected(file)
  @away.retain(at => not wanted.has(at))
  @select_or_top(file, before)
}
