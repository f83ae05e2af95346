// The limits that README.md warns of.
import bootmem { Entry }
import ./helpers { area, entry, every_other_byte, find, is_untouched, spans, start, start_board }

// Returns reserved entries of one byte each, at `from`, `from + step` and so on.
fn bad_bytes(count: Size, from: Int, step: Int) -> List<Entry> {
  List.filled_by(count, n => entry(from + n * step, from + n * step + 1, :reserved))
}

test "the directory needs one gap that holds all of it" {
  expect start(512 << 20, bad_bytes(4096, 0, 128 << 10), 4096) fails :no_room_for_table
  expect start(512 << 20, bad_bytes(2048, 0, 256 << 10), 4096).hand_over().free_pages() == 128_975
}

test "a long map's table is written before anything can be reserved" {
  (count, is_intact) = each((15, true), (16, false))
  var boot = start(1 << 20, bad_bytes(count, 0x1000, 0x1000), 4096)
  top = area(0xf_0000, 0x10_0000)
  boot.reserve(top)
  expect is_untouched(boot.peek(top)) == is_intact
}

test "the table doesn't shrink when its spans merge" {
  var boot = start(1 << 20, every_other_byte(1000), 4096)
  home = area((1 << 20) - 32_096, 1 << 20)
  expect find(boot, :span_table) == home

  boot.reserve(area(0, 2000))
  expect spans(boot).size == 4 and find(boot, :span_table) == home
}

test "a freed block is live again once its page is retaken" {
  var pages = start_board(boundaries: []).hand_over()
  page = area(0x1000, 0x2000)
  first = pages.allocate(within: page)
  pages.free(page.start)
  expect not pages.is_live(first)

  second = pages.allocate(within: page)
  expect pages.is_live(second) and pages.is_live(first)
}
