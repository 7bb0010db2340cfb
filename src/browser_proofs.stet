// What it means to put a record away or bring one back rightly, and the lemmas that prove it.
part of browser

// Whichever record is under the cursor goes, and the others keep their order. The cursor keeps its
// row, unless that was the last. This knows only what the player can see, and not the case's
// answer.
pub spec fn keeps_put_away_rule(file: [Record], before: Browser, after: Browser) -> Bool {
  rows = before.rows(file)
  gone = rows.get(before.place.row) else return after == before
  after.away == before.away + [gone]
    and after.rows(file) == rows.filter(at => at != gone)
    and after.place.row == max(min(before.place.row, rows.size - 2), 0)
    and after.place.filter == before.place.filter
    and after.trail == before.trail
}

// Of the list's matches that are away, the last to go comes back under the cursor, and the others
// keep their order. Like `keeps_put_away_rule`, this doesn't know the case's answer.
pub spec fn keeps_undo_rule(file: [Record], before: Browser, after: Browser) -> Bool {
  back = before.matches_away(file).last() else return after == before
  after.away == before.away.filter(at => at != back)
    and after.selected(file) == back
    and after.rows(file).filter(at => at != back) == before.rows(file)
    and after.place.filter == before.place.filter
    and after.trail == before.trail
}

// Putting one more away takes just that one out of the list.
proof fn one_more_goes(matches: [Size], away: [Size], gone: Size) {
  claim matches.filter(at => not (away + [gone]).has(at))
    == matches.filter(at => not away.has(at)).filter(at => at != gone)

  if matches.size > 0 { one_more_goes(matches[..matches.size - 1], away, gone) }
}

// It leaves the list one shorter, with as many records above the gap as were above it.
proof fn the_gap_is_its_row(matches: [Size], away: [Size], gone: Size, row: Size) {
  require matches.all_distinct(at => at)
  require matches.filter(at => not away.has(at)).get(row) == gone
  claim matches.find(gone) is some(found)
    and matches[..found].count(at => not (away + [gone]).has(at)) == row
  claim matches.filter(at => not (away + [gone]).has(at)).size
    == matches.filter(at => not away.has(at)).size - 1

  front = matches[..matches.size - 1]
  one_more_goes(front, away, gone)
  if matches[matches.size - 1] != gone { the_gap_is_its_row(front, away, gone, row) }
}

// Bringing one back adds just that one to the list.
proof fn one_comes_back(matches: [Size], away: [Size], back: Size) {
  require away.has(back)
  claim matches
      .filter(at => not away.filter(other => other != back).has(at))
      .filter(at => at != back)
    == matches.filter(at => not away.has(at))

  if matches.size > 0 { one_comes_back(matches[..matches.size - 1], away, back) }
}
