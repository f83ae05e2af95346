// A page that goes bad after the handover can be reserved.
import bootmem { BootAllocator, PageAllocator }
import ./helpers {
  area, drain, entry, every_other_byte, find, free_by_zone, is_untouched, page, start, start_board,
}

test "a reserved page is never given out, even once its neighbors have been freed" {
  var pages = start_board().hand_over()
  pages.reserve_page(0x2_5123)
  expect free_by_zone(pages, 2) == [16, 46]

  taken = List.filled_by(62, _ => pages.allocate().area.start)
  expect not taken.has(0x2_5000)
  expect pages.allocate() fails :out_of_memory

  for address in taken { pages.free(address) }
  expect free_by_zone(pages, 2) == [16, 46]
  expect pages.allocate(within: area(0x2_5000, 0x2_6000)) fails :out_of_memory
  expect is_untouched(pages.peek(area(0x2_5000, 0x2_6000)))
}

test "every run beside a reserved page can still be taken" {
  var pages = start_board().hand_over()
  pages.reserve_page(0x2_5000)
  within = area(0x2_0000, 0x3_0000)
  expect pages.allocate(4, within) fails :out_of_memory
  for (order, address) in [(3, 0x2_8000), (2, 0x2_0000), (1, 0x2_6000), (0, 0x2_4000)] {
    expect pages.allocate(order, within).area.start == address
  }

  expect pages.allocate(0, within) fails :out_of_memory
}

test "a taken page can't be reserved until it's freed, and then isn't a block" {
  var pages = start_board().hand_over()
  block = pages.allocate(2, area(0x2_4000, 0x2_8000))
  expect pages.reserve_page(0x2_6000) fails :in_use
  expect free_by_zone(pages, 2) == [16, 43]

  pages.free(block.area.start)
  pages.reserve_page(0x2_6000)
  expect free_by_zone(pages, 2) == [16, 46]
  expect pages.free(0x2_6000) fails :not_allocated
  expect pages.block_at(0x2_6000) is none and not pages.is_live(block)
}

test "a permanent block's page and the directory's are in use for good" {
  var boot = start_board()
  _ = boot.allocate(8, :permanent, within: area(0x3000, 0x3008))
  var pages = boot.hand_over()
  for _ in 0..2 {
    expect pages.reserve_page(0x3800) fails :in_use
    expect pages.reserve_page(0x1_0fff) fails :in_use
    expect free_by_zone(pages, 2) == [15, 47]
    _ = pages.reclaim()
  }
}

test "a startup block's page is in use until it's reclaimed" {
  var boot = start_board()
  expect boot.allocate(4096, :startup).area.start == 0x3_f000
  var pages = boot.hand_over()
  expect free_by_zone(pages, 2) == [16, 46]
  expect pages.reserve_page(0x3_f000) fails :in_use

  expect pages.reclaim() == 1
  pages.reserve_page(0x3_f000)
  expect free_by_zone(pages, 2) == [16, 46]
}

test "a floor doesn't stop reserving, and a repeat or an address outside changes nothing" {
  var pages = start_board().hand_over()
  pages.set_floor(0, 16)
  for address in [0, 0xfff, 0x4_0000, 1 << 56] {
    pages.reserve_page(address)
    expect free_by_zone(pages, 2) == [15, 47]
  }
}

test "reserving a page that has a reserved byte changes no count" {
  var pages = start_board(entries: [entry(0x5000, 0x5001, :reserved)]).hand_over()
  expect free_by_zone(pages, 2) == [15, 47]
  pages.reserve_page(0x5800)
  expect free_by_zone(pages, 2) == [15, 47]
}

test "every free page can be reserved" {
  var pages = start_board().hand_over()
  for address in 0..0x4_0000 by 4096 {
    if address != 0x1_0000 { pages.reserve_page(address) }
  }

  expect free_by_zone(pages, 2) == [0, 0]
  expect pages.allocate() fails :out_of_memory
}

test "reclaiming neither writes nor frees a temporary page that has been reserved" {
  bad = each(2..7)  // The first and the last are only partly temporary.
  var pages = start(8 * page, [entry(2 * page + 9, 6 * page + 9, :temporary)]).hand_over()
  pages.reserve_page(bad * page)
  expect pages.free_pages() == 2

  expect pages.reclaim() == 4
  expect drain(edit pages) == [1, 2, 3, 4, 5, 6, 7].filter(number => number != bad)
  expect is_untouched(pages.peek(area(bad * page, (bad + 1) * page)))
}

test "the table's pages are in use for as long as it stays, and a startup block's no longer" {
  cells = each(32, 33)
  var boot = start(8 * page, every_other_byte(cells, from: 100))
  _ = boot.allocate(8, :permanent)
  _ = boot.allocate(page, :startup, within: area(page, 2 * page))
  home = find(boot, :span_table) else panic("the table is in the region")
  var pages = boot.hand_over()
  expect pages.reserve_page(home.start) fails :in_use

  _ = pages.reclaim()
  expect pages.reserve_page(page) succeeds
  if cells == 32 {
    expect pages.reserve_page(home.start) succeeds
  } else {
    expect pages.reserve_page(home.start) fails :in_use
  }
}

test "reserving in a hole writes nothing, whether or not the directory has a byte for it" {
  holes = List.filled_by(10, n => entry((2 * n + 1) * page, (2 * n + 2) * page, :reserved))
  var pages = start(21 * page, holes).hand_over()
  before = copy pages.peek(area(0, 21 * page))
  for hole in holes { pages.reserve_page(Int(hole.start)) }
  expect pages.peek(area(0, 21 * page)) == before and pages.free_pages() == 10
}

test "a page that's partly outside the region is judged by the part inside" {
  var map = [entry(0, 4 * page, :usable)]
  var pages = BootAllocator.new(List.filled(3 * page, u8(0)), 100, edit map, page).hand_over()
  expect pages.reserve_page(each(99, 200)) fails :in_use  // The directory is at 100.
  expect pages.reserve_page(3 * page + each(99, 100)) succeeds
  expect pages.reclaim() == 0 and drain(edit pages) == [1, 2]
}
