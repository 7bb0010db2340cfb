// Putting records away, and bringing them back.
part of browser

// Takes the record under the cursor out of every list.
pub fn Browser.put_away(edit self, file: [Record]) {
  claim puts_away(file, old self, self)

  at = @selected(file) else return
  @away.push(at)
  @select_from(file, at)
  proof one_more_goes(@place.filter.matches(file), old @away, at)
  proof the_gap_is_its_row(@place.filter.matches(file), old @away, at, old @place.row)
}

// The records that would be listed if they weren't put away, in the order that they went.
pub fn Browser.matches_away(self, file: [Record]) -> List<Size> {
  claim result == @away.filter(at => at < file.size and @place.filter.admits(file, at))

  matches = @place.filter.matches(file)
  prove every at: Size {
    matches.has(at) == (at < file.size and @place.filter.admits(file, at))
  }

  @away.filter(at => matches.has(at))
}

pub fn Browser.bring_back_last(edit self, file: [Record]) {
  claim brings_back(file, old self, self)

  // No record is hidden for good. With the filters cleared, fewer are away each time, until the
  // whole file is listed.
  claim if @place.filter == Filter {} {
    @away.size < (old @away).size or every at in 0..file.size { @rows(file).has(at) }
  }

  at = @matches_away(file).last() else return
  @away.retain(other => other != at)
  @select(file, at)
  proof one_comes_back(@place.filter.matches(file), old @away, at)
}

// Undoes putting these away. The cursor stays on its record.
pub fn Browser.bring_back(edit self, file: [Record], wanted: [Size]) {
  claim every at: Size {
    @away.has(at) == ((old @away).has(at) and not wanted.has(at))
  }

  before = @selected(file)
  @away.retain(at => not wanted.has(at))
  @select(file, before)
}
