// A floor keeps some of a zone's pages for the requests that can use no higher ones.
import ./helpers { area, entry, free_by_zone, panics, start_board }

test "a floor holds back pages from requests that reach above its zone" {
  var pages = start_board().hand_over()
  pages.set_floor(0, 4)
  for _ in 0..59 { _ = pages.allocate() }
  expect pages.allocate() fails :out_of_memory
  expect pages.free_pages() == 4

  expect pages.allocate(within: area(0, 0x1_0001)) fails :out_of_memory
  expect pages.allocate(within: area(0, 0x1_0000)) succeeds

  pages.set_floor(0, 0)
  for _ in 0..3 { _ = pages.allocate() }
  expect pages.allocate() fails :out_of_memory
}

test "lower zones are still tried, each with its own floor" {
  var pages = start_board([0x8000, 0x2_0000]).hand_over()
  pages.set_floor(0, 4)
  pages.set_floor(1, 21)
  expect pages.allocate(2, area(0, 0x2_0001)).area.end <= 0x8000
  expect pages.allocate(2, area(0, 0x2_0001)) fails :out_of_memory

  // These bounds ignore zone 1's floor, but not zone 0's.
  for _ in 0..6 {
    expect pages.allocate(2, area(0, 0x2_0000)).area.start >= 0x8000
  }

  expect pages.allocate(2, area(0, 0x2_0000)) fails :out_of_memory
  expect free_by_zone(pages, 3) == [4, 0, 31]
}

test "a floor may exceed what's free, takes no page back and outlasts reclaiming" {
  var pages = start_board(entries: [entry(0, 0x2000, :temporary)]).hand_over()
  low = pages.allocate(within: area(0, 0x1_0000))
  pages.set_floor(0, each(15, Int.max_value()))
  expect pages.is_live(low) and free_by_zone(pages, 2) == [13, 47]

  expect pages.reclaim() == 2
  for _ in 0..47 { _ = pages.allocate() }
  expect pages.allocate() fails :out_of_memory
  expect free_by_zone(pages, 2) == [15, 0]
}

test "reserving a page may leave a floor in the way of a run elsewhere" {
  var pages = start_board().hand_over()
  pages.set_floor(0, 8)
  within = area(0x8000, 0x1_1000)
  if each(false, true) {
    pages.reserve_page(0)
    expect pages.allocate(3, within) fails :out_of_memory
  } else {
    expect pages.allocate(3, within).area.start == 0x8000
  }
}

test "a negative floor panics, and so does one for the top zone or one that doesn't exist" {
  (zone, floor) = (each(-1..=4), each(-1, 0, 1))
  is_valid = zone == 0 and floor >= 0
  expect is_valid != panics(() => {
    var pages = start_board().hand_over()
    pages.set_floor(zone, floor)
  })
}
