import /tests/helpers { area }

test "areas overlap only if they share a byte" {
  expect area(0, 10).overlaps(area(9, 20))
  expect not area(0, 10).overlaps(area(10, 20))
  expect not area(0, 10).overlaps(area(5, 5))
}

test "a partial page at either end isn't a whole page" {
  expect area(1, 200).whole_pages(64) == area(64, 192)
  expect area(64, 128).whole_pages(64) == area(64, 128)
  expect area(65, 191).whole_pages(64) is none
}

test "a block goes to the end of the gap that it asks for" {
  expect Request { size: 10, align: 8, side: :bottom }.fit(area(3, 100)) == area(8, 18)
  expect Request { size: 10, align: 8, side: :top }.fit(area(3, 100)) == area(88, 98)
}

test "a block stays inside its bounds" {
  request = Request { size: 10, align: 1, side: :top, bounds: area(0, 50) }
  expect request.fit(area(3, 100)) == area(40, 50)
  expect request.fit(area(41, 100)) is none
}

test "a gap that's large enough may still have no aligned place" {
  request = Request { size: 10, align: 16, side: each(Side.all) }
  expect request.fit(area(1, 25)) is none
  expect request.fit(area(1, 26)) == area(16, 26)
}

test "a block goes around an area that it has to avoid" {
  low = Request { size: 10, align: 1, side: :bottom }
  high = Request { ..low, side: :top }
  expect low.fit_around(area(0, 100), area(9, 20)) == area(20, 30)
  expect high.fit_around(area(0, 100), area(80, 91)) == area(70, 80)
  expect high.fit_around(area(0, 100), area(9, 91)) is none
}
