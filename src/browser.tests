import ./filters { file }

test "links lead along a chain in both directions, and back again" {
  var browser = Browser.new()
  browser.follow(file, :thing(:appliance(:fries, 1)))
  expect browser.selected(file) == 1
  browser.follow(file, :thing(:person(:gus)))
  expect browser.selected(file) == 3
  browser.go_back(file)
  expect browser.selected(file) == 1
  browser.go_back(file)
  browser.go_back(file)
  expect browser == Browser.new()
}

test "the cursor stays on its record while that's listed" {
  var browser = Browser.new()
  browser.move_to(3)
  browser.refilter(file, Filter { ledger: :staff })
  expect browser.selected(file) == 3
  browser.refilter(file, Filter { ledger: :receipts })
  expect browser.selected(file) == 4
  browser.refilter(file, Filter { ledger: :freezers })
  expect browser.selected(file) is none
}

test "every record can be listed again" (place: Place, trail: List<Bookmark>, away: List<Size>) {
  var browser = Browser { place, trail, away }
  browser.clear_filters(file)
  for _ in away { browser.undo_put_away(file) }
  expect browser.rows(file) == [0, 1, 2, 3, 4]
}
