import bootmem { BootAllocator }
import ./helpers { area, drain, entry, every_other_byte, find, is_untouched, page, spans, start }

test "only the pages that are wholly free are handed over" {
  var boot = start(8 * page, [
    entry(3 * page - 1, 3 * page + 1, :reserved),
    entry(5 * page, 6 * page, :temporary),
  ])
  _ = boot.allocate(1, :startup)
  var pages = boot.hand_over()
  expect drain(edit pages) == [1, 4, 6]  // The directory is in page 0.
  expect is_untouched(pages.peek(area(2 * page, 4 * page)))
  expect is_untouched(pages.peek(area(5 * page, 6 * page)))
}

test "a page that two usable entries share is handed over, once" {
  var map = [
    entry(0, page + 7, :usable),
    entry(page + 7, 3 * page, :usable),
    entry(2 * page, 3 * page, :usable),
  ]
  boot = BootAllocator.new(List.filled(4 * page, u8(0)), 0, edit map, page_size: page)
  var pages = boot.hand_over()
  expect drain(edit pages) == [1, 2]
}

test "the handover works when every byte has been carved" {
  var boot = start(4 * page)
  _ = boot.allocate(4 * page - 4, :permanent, align: 1)
  var pages = boot.hand_over()
  expect drain(edit pages) == []
}

test "a map with no free memory is refused" {
  expect start(0) fails :no_room_for_table
  expect start(page, [entry(0, page, each(:temporary, :reserved))]) fails :no_room_for_table
}

test "a long map is accepted whenever one gap holds the smallest table and the directory" {
  // There are 42 spans, so the table needs 384 bytes, and the directory needs 16.
  gap = each(400..800)
  var entries = every_other_byte(20, from: 1)
  entries.push(entry(0, 16 * page - gap, :temporary))
  expect start(16 * page, entries) succeeds
}

test "the table leaves the directory the only gap that's large enough for it" {
  // The directory needs 1,024 bytes. The table needs 704, so any of the 41 gaps would hold it.
  var entries = List.filled_by(40, n => entry((4 * n + 3) * page, (4 * n + 4) * page, :temporary))
  entries.push(entry(160 * page, 1000 * page, :temporary))
  entries.push(entry(1005 * page, 1024 * page, :temporary))
  expect find(start(1024 * page, entries), :directory) == area(1000 * page, 1004 * page)
}

test "a map that fits the built-in rows needs no gap for a table" {
  var map = List.filled_by(15, n => entry(2 * n * page, (2 * n + 1) * page, :usable))
  var boot = BootAllocator.new(List.filled(30 * page, u8(0)), 0, edit map, page)
  boot.reserve(area(0, 1))  // The directory has to move.
  expect spans(boot).size == 32
}

test "pages of any size work at either end of the address space" {
  (size, page_size) = (1 << 13, 1 << each(4, 12, 13, 14, 32, 56))
  var map = [entry(0, 1 << 56, :usable)]
  base = each(0, (1 << 56) - size)
  var pages = BootAllocator.new(List.filled(size, u8(0)), base, edit map, page_size).hand_over()
  count = (size - size.ceil_div(page_size)) / page_size  // The directory has the first.
  blocks = List.filled_by(count, _ => pages.allocate())
  expect pages.allocate() fails :out_of_memory
  for block in blocks { pages.free(block.area.start) }
  expect pages.reclaim() == 0 and pages.free_pages() == count
}

test "an early block keeps its contents, and can't be freed" {
  var boot = start(4 * page)
  block = boot.allocate(page, each(:permanent, :startup), align: page)
  boot.bytes(block).fill(7)
  var pages = boot.hand_over()
  expect pages.free(block.area.start) fails :not_allocated
  expect pages.bytes(block).all(byte => byte == 7)
}

test "pages can be found and freed by their address, once" {
  var pages = start(8 * page).hand_over()
  block = pages.allocate(order: 2)
  expect block.area == area(4 * page, 8 * page) and pages.free_pages() == 3
  expect pages.block_at(4 * page)?.area == block.area and pages.is_live(block)
  expect pages.free(5 * page) fails :not_allocated

  pages.free(4 * page)
  expect pages.block_at(4 * page) is none and not pages.is_live(block)
  expect pages.free(4 * page) fails :not_allocated
  expect pages.free_pages() == 7
}
